// The closing screen's buttons.
import ../game
import ../night_service

table Way | label: Str {
  next    | "Next staircase"
  again   | "Ride again"
  menu    | "All staircases"
}

// The one button takes the first of these. A night is ridden again only as a whole.
live ways: List<Way> = match (game.service, game.standing) {
  (:classic(classic), _) if classic.next() is none => [:again, :menu]
  (:classic(_), _) => [:next, :again, :menu]
  (:night(_), some(attempt)) if attempt.is_finished() => [:again, :menu]
  (:night(_), some(_)) => [:next, :menu]
  (:night(_), none) => [:menu]
}

fn go(way: Way) {
  match (way, game.service) {
    (:next, :classic(classic)) => game.start(:classic(classic.next() else panic("it's the last")))
    (:next, :night(_)) => night_service.carry_on(game.standing else panic("the night has gone"))
    (:again, :classic(_)) => game.start(game.service)
    (:again, :night(attempt)) => night_service.start(attempt.night)
    (:menu, _) => game.show_menu()
  }
}

pub view Onward() {
  // The buttons wake late, so that a player who's still tapping doesn't skip the map.
  var is_ready = false

  task get_ready {
    await sleep(2s)
    @is_ready = true
  }

  <div class="row">
    for i, way in @ways key i {
      <button
        class.primary={i == 0}
        disabled={not @is_ready}
        autofocus={@is_ready and i == 0}
        on.click={go(way)}
      >
        {way.label}
      </button>
    }
  </div>
}
