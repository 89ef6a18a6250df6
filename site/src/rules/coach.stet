// What the game tells the player. It only reads the ride, and has no say in how it goes.
import math { tau }
import ./castle { Tower }
import ./lines { Line }
import ./ride { Ride }
import ./staircases { depot }
import ./sway { ticks_per_second }

// A tap is on the beat if it does at least this share of the good that it could.
const good_timing = 0.8
const alarming_swing = 0.72
const news_ticks = 250

pub table Verdict | words: Str {
  on_beat         | "On the beat!"
  early           | "Early"
  late            | "Late"
  against         | "Wrong way"
}

// How a tap would go just now, for whichever wanted tower it suits best.
pub fn judge_tap(ride: Ride) -> (Line, Verdict)? {
  tower = try wanted_towers(ride).max_by(it => it.sway.timing())
  timing = tower.sway.timing()
  if timing >= good_timing { return (tower.line, :on_beat) }
  if timing < 0.0 { return (tower.line, :against) }
  (tower.line, if tower.sway.lean < 0 { :early } else { :late })
}

// The towers to tap for just now.
pub fn wanted_towers(ride: Ride) -> List<Tower> {
  if ride.phase != :calling { return [] }
  wanted = ride.wanted()
  ride.shown_towers().filter(tower => wanted.has(tower.line))
}

// How long it'll be until the tower next passes upright toward the platform, if it's left alone.
pub fn ticks_to_beat(tower: Tower) -> F64 {
  angle = tower.sway.tilt().atan2(tower.sway.rush())
  (-angle / tau).floor_mod(1.0) * F64(tower.line.period)
}

// Whether this tower is close to flinging somebody at the wrong station.
pub fn is_waking(ride: Ride, tower: Tower) -> Bool {
  ride.phase == :calling
    and tower.sway.swing() > alarming_swing
    and not ride.wanted().has(tower.line)
    and not ride.riding(tower.line).is_empty()
}

// `quiet_ticks` have passed since the last squeeze.
pub fn announcement(ride: Ride, quiet_ticks: Int) -> Text {
  station = ride.station() else return "End of the line! The castle is off to the {depot}."
  if ride.phase == :flopping {
    return "Next stop {station.name}. Change for {flavors(station.lines)}."
  }

  missed = ride.wanted().sum(line => ride.riding(line).sum(it => it.party.riders))
  if ride.phase == :leaving and missed > 0 {
    return "Doors closing! {missed} riders missed their stop."
  }

  if latest_news(ride) is some(news) { return news }
  if ride.castle.towers.first_where(it => is_waking(ride, it)) is some(tower) {
    return "Careful, you're waking the {tower.line.flavor} tower!"
  }

  if ride.wanted().is_empty() { return "Nobody aboard wants {station.name}. On we go!" }
  if ride.is_in_run_up() { return "Get ready…" }

  // The towers go from the tallest down.
  stopped = wanted_towers(ride).first_where(it => it.sway.is_nearly_still())
  if stopped is some(tower) and quiet_ticks >= ticks_per_second {
    return "The {tower.line.flavor} tower is nearly still. Tap once to start it again."
  }

  match ride.wanted() {
    [line] => "Tap as the {line.flavor} lollipop swings through its hoop toward the bell."
    else => "Two rhythms at once! Tap for both {flavors(station.lines)}."
  }
}

fn flavors(lines: [Line]) -> Text { lines.map(line => "{line.flavor}").join(" and ") }

fn latest_news(ride: Ride) -> Text? {
  latest = try ride.passengers.max_by(it => it.exit?.tick else 0)
  exit = try latest.exit
  if ride.clock - exit.tick > news_ticks { return none }
  cry = if latest.fate() == :home { "Hooray!" } else { "Oh no!" }
  "{cry} You sent {latest.party.name} to the {exit.line.terminus}."
}
