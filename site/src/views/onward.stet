// The closing screen's buttons.
import ../game
import ../night_service
import ../rules/attempt { Attempt }
import ../rules/ending { Ending }
import ../rules/nights { Night }
import ../rules/staircases { Classic }

type Way =
  | next_classic(Classic)
  | classic_again(Classic)
  | next_of_night(Attempt)
  | night_again(Night)
  | menu

table label(way: Way) -> Str {
  :next_classic(_) or :next_of_night(_) => "Next staircase"
  :classic_again(_) or :night_again(_)  => "Ride again"
  :menu                                 => "All staircases"
}

// The one button takes the first of these. A night is ridden again only as a whole.
fn ways_from(ending: Ending) -> List<Way> {
  if ending.entry is :classic(classic, _) {
    next = classic.next() else return [:classic_again(classic), :menu]
    return [:next_classic(next), :classic_again(classic), :menu]
  }

  attempt = ending.night() else return [:menu]
  [if attempt.is_finished() { :night_again(attempt.night) } else { :next_of_night(attempt) }, :menu]
}

fn go(way: Way) {
  match way {
    :next_classic(classic) | :classic_again(classic) => game.start(:classic(classic))
    :next_of_night(attempt) => night_service.carry_on(attempt)
    :night_again(night) => night_service.start(night)
    :menu => game.show_menu()
  }
}

pub view Onward(ending: Ending) {
  // The buttons wake late, so that a player who's still tapping doesn't skip the map.
  var is_ready = false

  task get_ready {
    await sleep(2s)
    @is_ready = true
  }

  <div class="row">
    for i, way in ways_from(ending) key i {
      <button
        class.primary={i == 0}
        disabled={not @is_ready}
        autofocus={@is_ready and i == 0}
        on.click={go(way)}
      >
        {label(way)}
      </button>
    }
  </div>
}
