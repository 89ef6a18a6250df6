// These read the closing map back from the page.
import test_tabs
import ../playing { Twin, play_midnight_with_mishaps, small_tab }
import ../reading { Reader, emblems, is_emblem, is_showing, map_pixel, words_on }
import ../rules/conductor { Conductor }
import ../rules/lines { Line }
import ../rules/staircases { Staircase }
import ./point { Point }
import ./words { Proofreader, Word }

with test_tabs, Proofreader = Reader {}

// Lemon is flung at Custard Cross and Raspberry at Wibbledon, and Blueberry stays aboard.
fn trifle_with_mishaps() -> Twin {
  var twin = Twin(small_tab(), :trifle)
  for stop, gap in [86, 132] {
    twin.wait_until(stop, 0)
    for _ in 0..6 {
      for _ in 0..gap { twin.tick() }
      twin.squeeze()
    }
  }

  twin.play_on(_ => false)
  twin
}

// Every other station goes well. At the rest, the taps are for a tower that isn't wanted there.
fn sloppy_ride(staircase: Staircase) -> Twin {
  var twin = Twin(small_tab(), staircase), conductor = Conductor()
  twin.play_on(ride => {
    is_on_beat = conductor.taps_now(ride)
    station = ride.station() else return false
    wrong = staircase.lines().first_where(it => not station.lines.has(it)) else panic("all call")
    if ride.stop % 2 == 0 { is_on_beat } else { ride.phase_ticks % wrong.period == 0 }
  })

  twin
}

fn distance_to(word: Word, pixel: Point) -> F64 {
  offset = pixel - word.center
  max(offset.x.abs() - word.size.x / 2.0, 0.0).hypot(offset.y)
}

// What's written beside each station and each destination, from the top down.
data MapWords { stations: List<Text>, places: List<Text> }

// Reads the map once its crowds have arrived. Every word counts, for whatever it's nearest to.
fn read_map(take twin: Twin) -> MapWords {
  twin.let_page_catch_up()
  twin.tab.resize(1280, 800)
  for _ in 0..400 { twin.tick() }
  words = words_on(edit twin, :closing_map).sorted_by(it => (is_emblem(it), it.center.y))
  for word in words {
    expect is_emblem(word) or is_showing(twin.tab, :closing_map, word)
  }

  ride = twin.ride
  spots = List.filled_by(ride.stations.size, i => station_spot(ride, i))
    + destinations(ride).map(place => destination_spot(ride, place))
  beside = spots.map(spot => {
    words
      .filter(word => spots.min_by(it => distance_to(word, map_pixel(it))) == spot)
      .map(word => word.text)
      .join(" / ")
  })

  MapWords { stations: beside[..ride.stations.size], places: beside[ride.stations.size..] }
}

test "after mishaps on Trifle Steps, the map names each station and counts each crowd" {
  set_time_limit(5m)
  map = read_map(trifle_with_mishaps())
  expect map.stations == ["Custard Cross", "Wibbledon", "Oompah Circus", "Spoon Lane"]
  expect map.places == [
    "Seaside / 10 home / 🏖️",
    "Airport / 11 astray / ✈️",
    "Bandstand / nobody / 🎺",
    "Fridge / 20 still aboard / 🧊",
  ]
}

test "after mishaps on The Midnight Mould, the map counts each crowd" {
  set_time_limit(5m)
  expect read_map(play_midnight_with_mishaps(small_tab())).places == [
    "Seaside / 10 home / 🏖️",
    "Airport / 20 home, 11 astray / ✈️",
    "Bandstand / 9 astray / 🎺",
    "Observatory / 20 home / 🔭",
    "Zoo / 9 home / 🦒",
    "Fridge / 21 still aboard / 🧊",
  ]
}

// Counts the riders who caught this line, or none, without the map's own lists and totals.
fn count_by_hand(ride: Ride, caught: Line?) -> Text {
  here = ride.passengers.filter(it => it.exit?.line == caught).map(it => it.party)
  home = here.filter(it => it.line == caught).sum(it => it.riders)
  others = here.sum(it => it.riders) - home
  match (home, others) {
    (0, 0) => "nobody"
    (0, _) => if caught is none { "{others} still aboard" } else { "{others} astray" }
    (_, 0) => "{home} home"
    else => "{home} home, {others} astray"
  }
}

test "after a sloppy ride on any staircase, every word on the map is true" {
  set_time_limit(5m)
  twin = sloppy_ride(Staircase.all[each(0..5)])
  (ride, map) = (twin.ride, read_map(twin))
  expect ride.passengers.any(it => it.fate() == :astray)
  expect map.stations == ride.stations.map(it => it.name)

  termini = ride.staircase.lines().map(line => {
    "{line.terminus} / {count_by_hand(ride, line)} / {emblems[Int(line)]}"
  })

  expect map.places == termini + ["Fridge / {count_by_hand(ride, none)} / 🧊"]
}
