// Which night the menu offers, and the ways to start one.
import locale
import router
import widgets/dialog
import ./game
import ./rules/attempt { Attempt }
import ./rules/nights { Night, night_on, read_night }
import ./saves

pub var tonight = night_by_the_calendar()

// What the player has asked for, by a link or by typing. It needn't be a night.
var asked_for = router.query("night")

pub live entry = @asked_for else "{@tonight}"
pub live offered = read_night(@entry)
pub live is_chosen = @asked_for is not none and @offered is not none

fn night_by_the_calendar() -> Night { night_on(locale.local_date(Clock.now()) else return 1) }

pub fn check_the_date() { @tonight = night_by_the_calendar() }

pub fn ask_for(text: Str) { @asked_for = text }

// Starts a night or carries it on, unless the player would rather keep another that's unfinished.
pub action start(night: Night) {
  skip if running

  saves.read_again()
  while saves.unfinished is some(kept) and kept.night != night {
    if not await agrees_to_give_up(kept, night) { return }
    saves.give_up(kept)
  }

  game.start(:night(saves.attempt_at(night)))
}

fn agrees_to_give_up(kept: Attempt, night: Night) -> Bool {
  await dialog.confirm(
    "Give up night {kept.night}?",
    detail: "Only one unfinished night is kept, so night {night} would take its place.",
    accept: "Start night {night}",
    decline: "Keep night {kept.night}",
    is_destructive: true,
  )
}

// Goes to an attempt's next staircase, or to the menu if another tab has ended it.
pub fn carry_on(attempt: Attempt) {
  saves.read_again()
  if saves.unfinished is some(kept) and kept.number == attempt.number {
    game.start(:night(kept))
  } else {
    game.show_menu()
  }
}
