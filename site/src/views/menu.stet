// The first screen. The conductor plays beside the list of staircases, to show how it's done.
import widgets/shortcuts { KeyCaps }
import ../game
import ../night_service
import ../rules/attempt { Attempt }
import ../rules/nights { Leg, Night, last_night, riders_on }
import ../rules/outcome { in_seconds }
import ../rules/records { Record }
import ../rules/staircases { Classic }
import ../saves
import ./best { Best }
import ./picture { Picture }

// What the one button does. `back_to_tonight` only mends an entry that isn't a night.
type Suggestion = carry_on(Attempt) | night(Night) | classic(Classic) | back_to_tonight

fn suggest() -> Suggestion {
  if saves.unfinished is some(attempt) { return :carry_on(attempt) }
  if night_service.is_chosen and night_service.offered is some(night) { return :night(night) }
  imperfect = Classic.all.first_where(it => saves.best(it)?.home != it.staircase().riders())
  if imperfect is some(classic) { return :classic(classic) }
  if night_service.offered is some(tonight) { :night(tonight) } else { :back_to_tonight }
}

live suggested = suggest()

// Space presses whichever button has the focus, so that goes to the suggested one, but never while
// the player is typing.
var is_typing = false

pub fn follow_suggestion() {
  match @suggested {
    :carry_on(attempt) => night_service.carry_on(attempt)
    :night(night) => night_service.start(night)
    :classic(classic) => game.start(:classic(classic))
    :back_to_tonight => choose_tonight()
  }
}

fn choose_tonight() {
  night_service.ask_for("{night_service.tonight}")
  Window.focus("suggested")
}

pub view Menu() {
  <div class="menu">
    <section>
      <h1><span>"The"</span>" Jelly Castle "<span>"Express"</span></h1>
      <p>
        "One button squeezes the castle. " <strong>"Tap in time with one tower"</strong>
        " until it flings its riders home. Tap sloppily, and the brass band goes to the airport."
      </p>
      <ol>
        for classic in Classic.all { <li><ClassicDeparture classic={classic}/></li> }
      </ol>
      <NightService/>
      <p class="keys">
        <KeyCaps keys="space"/>" or a tap squeezes. "<KeyCaps keys="escape"/>" pauses. "
        <KeyCaps keys="m"/>" mutes."
      </p>
    </section>
    <div class="stage" role="presentation" on.click={follow_suggestion()}>
      <Picture subject={:stage}/>
    </div>
  </div>
}

view ClassicDeparture(classic: Classic) {
  <Departure
    class="departure"
    choice={:classic(classic)}
    title={classic.title}
    blurb={classic.blurb}
    record={saves.best(classic)}
    riders={classic.staircase().riders()}
    on.click={game.start(:classic(classic))}
  />
}

view NightService() {
  task follow_the_calendar {
    loop {
      night_service.check_the_date()
      await sleep(1s)
    }
  }

  // This runs as the menu opens, and again when the player has declined to give up a night.
  task show_the_way {
    run while not night_service.start.running

    @is_typing = false
    Window.focus("suggested")

    // In a small window, the answer to a bad link would be out of sight.
    await next_draw()
    if night_service.offered is none { Window.scroll_into_view("night-help") }
  }

  <div class="nights">
    <form on.submit={if night_service.offered is some(night) { night_service.start(night) }}>
      <h2>"Night Service"</h2>
      <button
        type="button"
        id={if @suggested == :back_to_tonight { "suggested" }}
        on.click={choose_tonight()}
      >
        "Tonight"
      </button>
      <NightField/>
    </form>
    if night_service.offered is some(night) {
      <Departure
        class="offered"
        choice={:night(night)}
        title="Night {night}"
        blurb={
          if night == night_service.tonight {
            "Tonight's three staircases"
          } else {
            "Three staircases"
          }
        }
        record={saves.best_on(night)}
        riders={riders_on(night)}
        on.click={night_service.start(night)}
      />
    } else {
      <p id="night-help" role="alert">
        "Choose a night by its whole number, from 1 to {last_night}."
      </p>
    }
    if saves.unfinished is some(attempt) { <CarryOn attempt={attempt}/> }
  </div>
}

view NightField() {
  fn press_space(event: KeyEvent) {
    if night_service.offered is none { return }
    event.prevent_default()
    event.stop_propagation()
    follow_suggestion()
  }

  <input
    aria-label="Night number"
    aria-invalid={night_service.offered is none}
    aria-describedby={if night_service.offered is none { "night-help" }}
    inputmode="numeric"
    autocomplete="off"
    value={night_service.entry}
    on.focus={@is_typing = true}
    on.input={night_service.ask_for(value)}
    on.keydown.space={press_space(event)}
  />
}

view CarryOn(attempt: Attempt) {
  live next = Leg.all[attempt.finishes.size]
  live so_far = attempt.total()

  <Departure
    class="unfinished"
    choice={:carry_on(attempt)}
    title="Carry on night {attempt.night}"
    blurb="{@next.title} staircase next. {@so_far.riders.home} home in {in_seconds(@so_far.ticks)} so far."
    on.click={night_service.carry_on(attempt)}
  />
}

view Departure(
  choice: Suggestion,
  title: Str,
  blurb: Str,
  record: Record? = none,
  riders: Int = 0,
  ...button,
) {
  live is_suggested = choice == @suggested

  <button
    class="plain ticket"
    class.suggested={@is_suggested}
    id={if @is_suggested { "suggested" }}
    autofocus={@is_suggested and not @is_typing}
    ...
  >
    <span><strong>{title}</strong>" "<small>{blurb}</small></span>
    " "
    <span class="best">
      if record is some(best) {
        <Best record={best} riders={riders}/>
      } else if @is_suggested {
        <strong>"All aboard!"</strong>
      }
    </span>
  </button>
}
