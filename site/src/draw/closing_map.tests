// These read the closing map back from the page: its words, its lines, its crowds and their walk.
import test_tabs { BrowserTab, open_tab, wait }
import ../rules/lines { Line }
import ../rules/parties { Party }
import ../rules/staircases { Classic }
import ../testing/canvas {
  Reader, emblems, is_emblem, is_showing, letter_on_map, map_pixel, words_on,
}
import ../testing/mishaps { midnight_with_mishaps, sloppy_ride, trifle_with_mishaps }
import ../testing/rides { awkward_maps }
import ../testing/tabs { sit_out_the_ride, small_tab }
import ../testing/twin { Twin }
import ./point { Point }
import ./words { Proofreader, Word }

with test_tabs, Proofreader = Reader {}

fn distance_to(word: Word, pixel: Point) -> F64 {
  offset = pixel - word.center
  max(offset.x.abs() - word.size.x / 2.0, 0.0).hypot(offset.y)
}

// What's written beside each station and each destination, from the top down.
data MapWords { stations: List<Text>, places: List<Text> }

// Reads the map once its crowds have arrived. Every word counts, for whatever it's nearest to.
fn read_map(take twin: Twin) -> MapWords {
  twin.tab.resize(1280, 800)
  twin.wait_ticks(400)
  var words = words_on(edit twin, :closing_map).sorted_by(it => (is_emblem(it), it.center.y))
  for edit word in words {
    is_legible = is_emblem(word) or is_showing(twin.tab, :closing_map, word)
    if not is_legible { word.text += " (hidden)" }
  }

  ride = twin.ride
  spots = List.filled_by(ride.staircase.stations.size, i => station_spot(ride, i))
    + destinations(ride).map(place => destination_spot(ride, place))
  beside = spots.map(spot => {
    words
      .filter(word => spots.min_by(it => distance_to(word, map_pixel(it))) == spot)
      .map(word => word.text)
      .join(" / ")
  })

  MapWords {
    stations: beside[..ride.staircase.stations.size],
    places: beside[ride.staircase.stations.size..],
  }
}

// Counts the riders who caught this line, or none, without the map's own lists and totals.
fn count_by_hand(ride: Ride, caught: Line?) -> Text {
  here = ride.passengers.filter(it => it.exit?.line == caught).map(it => it.party)
  home = here.filter(it => it.line == caught).sum(it => it.riders)
  others = here.sum(it => it.riders) - home
  match (home, others) {
    (0, 0) => "nobody"
    (0, _) => if caught is none { "{others} still aboard" } else { "{others} astray" }
    (_, 0) => "{home} home"
    else => "{home} home, {others} astray"
  }
}

fn expect_true_words(twin: Twin) {
  (ride, map) = (twin.ride, read_map(twin))
  expect ride.passengers.any(it => it.fate() == :astray)
  expect map.stations == ride.staircase.stations.map(it => it.name)

  termini = ride.staircase.lines().map(line => {
    "{line.terminus} / {count_by_hand(ride, line)} / {emblems[Int(line)]}"
  })

  expect map.places == termini + ["Fridge / {count_by_hand(ride, none)} / 🧊"]
}

test "after mishaps on Trifle Steps, the map names each station and counts each crowd" {
  set_time_limit(5m)
  map = read_map(trifle_with_mishaps(small_tab()))
  expect map.stations == ["Custard Cross", "Wibbledon", "Oompah Circus", "Spoon Lane"]
  expect map.places == [
    "Seaside / 10 home / 🏖️",
    "Airport / 11 astray / ✈️",
    "Bandstand / nobody / 🎺",
    "Fridge / 20 still aboard / 🧊",
  ]
}

test "after mishaps on The Midnight Mould, the map counts each crowd" {
  set_time_limit(5m)
  expect read_map(midnight_with_mishaps(small_tab())).places == [
    "Seaside / 10 home / 🏖️",
    "Airport / 20 home, 11 astray / ✈️",
    "Bandstand / 9 astray / 🎺",
    "Observatory / 20 home / 🔭",
    "Zoo / 9 home / 🦒",
    "Fridge / 21 still aboard / 🧊",
  ]
}

test "after a sloppy ride on any staircase, every word on the map is true" {
  set_time_limit(5m)
  expect_true_words(sloppy_ride(Twin(small_tab(), Classic.all[each(0..5)])))
}

test "after a sloppy ride on a night's most awkward map, every word is true" {
  set_time_limit(5m)
  (night, leg) = awkward_maps[2]
  expect_true_words(sloppy_ride(Twin.on_night(small_tab(), night, leg)))
}

// Each line leaves each of its stations, and ends at a terminus, in its own color.
fn expect_network(tab: BrowserTab, ride: Ride) {
  for index, station in ride.staircase.stations {
    for line in station.lines {
      track = line_route(ride, index, line)[0] + at(18.0, 0.0)
      terminus = destination_spot(ride, :terminus(line)) - at(0.0, 25.0)
      expect letter_on_map(tab, track, :track) == line.letter()
      expect letter_on_map(tab, terminus, :terminus) == line.letter()
    }
  }
}

// Follows a straight stretch of a line a pixel at a time, with a "#" wherever it can be seen.
fn trace_stretch(tab: BrowserTab, line: Line, from: Point, to: Point) -> Text {
  steps = from.distance(to).to_int_clamped() + 1
  spots = List.filled_by(steps + 1, i => from.toward(to, F64(i) / F64(steps)))
  spots.map(it => if letter_on_map(tab, it, :track) == line.letter() { "#" } else { " " }).join("")
}

fn expect_traceable_lines(tab: BrowserTab, ride: Ride) {
  for index, station in ride.staircase.stations {
    for line in station.lines {
      // The ends are under the station's dot and the terminus's sign.
      var route = line_route(ride, index, line)
      route[0].x += 18.0
      route[route.size - 1].x -= 30.0
      for i in 1..route.size {
        seen = trace_stretch(tab, line, route[i - 1], route[i])
        if not seen.has(' ') { continue }

        // It shows well past each bend, in no scraps, and with no gap that's wider than a bridge.
        expect seen.starts_with("#") and seen.ends_with("#")
        for piece in seen.words() { expect piece.size >= 8 }
        expect not seen.contains(" ".repeat(18))
      }
    }
  }
}

fn after_an_idle_ride(classic: Classic) -> BrowserTab {
  tab = Twin(small_tab(), classic).tab
  sit_out_the_ride(tab)
  tab.resize(1280, 800)
  wait(4s)
  tab
}

test "on the last two staircases, the ways that cross the most lines show every bend" {
  set_time_limit(5m)
  (classic, ways) = each(
    (Classic.midnight, [(0, Line.blueberry), (4, :blueberry), (4, :raspberry)]),
    (Classic.bombe, [(3, Line.raspberry), (5, :blueberry), (5, :lemon)]),
  )
  tab = after_an_idle_ride(classic)
  for (station, line) in ways {
    bends = line_route(Ride(classic.staircase()), station, line)[1..5]
    seen = bends.map(bend => letter_on_map(tab, bend, :track))
    expect seen.join("") == line.letter().repeat(4)
  }
}

test "on every map, a line is hidden only where it goes straight under one other" {
  set_time_limit(5m)
  classic = Classic.all[each(0..5)]
  expect_traceable_lines(after_an_idle_ride(classic), Ride(classic.staircase()))
}

test "on a night's most awkward maps, too, a line is hidden only where it goes straight under" {
  set_time_limit(5m)
  (night, leg) = awkward_maps[each(0..3)]
  var twin = Twin.on_night(small_tab(), night, leg)
  twin.conduct()
  twin.tab.resize(1280, 800)
  wait(4s)
  expect_network(twin.tab, twin.ride)
  expect_traceable_lines(twin.tab, twin.ride)
  for line in twin.ride.staircase.lines() {
    riders = twin.ride.passengers.filter(it => it.party.line == line).sum(it => it.party.riders)
    expect_crowd(twin.tab, twin.ride, :terminus(line), [(riders, line)])
  }
}

// Reads back the shirt of each rider at a place, and each spot in its yard that they leave empty.
fn expect_crowd(tab: BrowserTab, ride: Ride, place: Destination, crowd: [(Int, Line)]) {
  expected = crowd.map(((riders, line)) => line.letter().repeat(riders)).join("")
  ground = yard(ride, place)
  scale = ground.scale(expected.size)
  spots = List
    .filled_by(100, i => ground.feet(i, scale))
    .filter(feet => feet.y <= ground.corner.y + ground.size.y)
  shirts = spots.map(feet => letter_on_map(tab, feet - at(0.0, 7.0) * scale, :shirt))
  expect shirts.join("") == expected + ".".repeat(spots.size - expected.size)
}

test "after mishaps on Trifle Steps, each crowd stands where it really ended up" {
  set_time_limit(3m)
  tab = trifle_with_mishaps(open_tab("/")).tab
  wait(4s)

  // Riders stand ten to a row. These are the first of each row at the Seaside, the Airport and the
  // Bandstand.
  firsts = [158.0, 200.0, 385.0, 427.0, 612.0].map(y => letter_on_map(tab, at(594.0, y), :shirt))
  expect firsts == ["R", ".", "L", "L", "."]
  expect letter_on_map(tab, at(617.0, 427.0), :shirt) == "."

  // The Fridge has room for eleven in a row, so its second row ends at the ninth.
  expect letter_on_map(tab, at(50.0, 704.0), :shirt) == "B"
  expect [234.0, 257.0].map(x => letter_on_map(tab, at(x, 751.0), :shirt)) == ["B", "."]
}

test "after mishaps at interchanges, the map has every rider at all five termini and the Fridge" {
  set_time_limit(5m)
  tab = open_tab("/")
  twin = midnight_with_mishaps(tab)
  wait(4s)
  ride = twin.ride
  expect_network(tab, ride)
  expect_crowd(tab, ride, :terminus(:raspberry), [(10, :raspberry)])
  expect_crowd(tab, ride, :terminus(:blueberry), [(20, :blueberry), (11, :lemon)])
  expect_crowd(tab, ride, :terminus(:lemon), [(9, :raspberry)])
  expect_crowd(tab, ride, :terminus(:grape), [(20, :grape)])
  expect_crowd(tab, ride, :terminus(:mint), [(9, :mint)])
  expect_crowd(tab, ride, :depot, [(12, :lemon), (9, :mint)])
}

test "on the middle three staircases, a perfect ride's map has every rider at home" {
  set_time_limit(5m)
  riders_by_line: List<(Classic, List<Int>)> = [
    (:sundae, [10, 10, 23, 20]),
    (:parfait, [10, 20, 23, 10, 18]),
    (:bombe, [10, 20, 23, 20, 18]),
  ]
  (classic, crowds) = riders_by_line[each(0..3)]
  tab = open_tab("/")
  Twin(tab, classic).conduct()
  wait(4s)
  ride = Ride(classic.staircase())
  expect_network(tab, ride)
  expect_crowd(tab, ride, :depot, [])
  for i, riders in crowds {
    expect_crowd(tab, ride, :terminus(Line.all[i]), [(riders, Line.all[i])])
  }
}

data Walker { party: Party, feet: Point, scale: F64, is_on_track: Bool }

// Where every rider should be by now, going by their party's exit. A crowd sets off one by one in
// the map's first second, and each walk takes 1.8 seconds.
fn walkers(ride: Ride) -> List<Walker> {
  var found = List<Walker>()
  for index, passenger in ride.passengers {
    (way, place) = match passenger.exit {
      some(exit) => (line_route(ride, exit.station, exit.line), Destination.terminus(exit.line))
      none => (express_route(ride), Destination.depot)
    }

    companions = ride.passengers.map(it => {
      if it.exit?.line == passenger.exit?.line { it.party.riders } else { 0 }
    })

    (ahead, crowd) = (companions[..index].sum(), companions.sum())
    ground = yard(ride, place)
    scale = ground.scale(crowd)
    for rider in ahead..ahead + passenger.party.riders {
      progress = eased((F64(ride.phase_ticks) / 100.0 - F64(rider) / F64(crowd)) / 1.8)
      feet = along(copy way + [ground.feet(rider, scale)], progress)
      is_on_track = 0.05 < progress < 0.6
      found.push(Walker { party: passenger.party, feet, scale, is_on_track })
    }
  }

  found
}

// In a close file only a sliver of each shirt shows, so this looks right across it.
fn is_in_sight(tab: BrowserTab, walker: Walker) -> Bool {
  across = List.filled_by(7, i => walker.feet + at(5.0 - 1.5 * F64(i), -8.0) * walker.scale)
  across.any(it => letter_on_map(tab, it, :shirt) == walker.party.line.letter())
}

// Watches all the tracks as the map opens, and returns each shirt's letter, and where it was seen.
// Every party has to be seen on its own way, and no shirt anywhere that its riders shouldn't be.
fn watch_the_walk(take twin: Twin) -> List<(Text, Point)> {
  twin.tab.resize(1280, 800)
  tracks = line_routes(twin.ride).map(((_, route)) => route) + [express_route(twin.ride)]
  posts = tracks.flat_map(route => List.filled_by(30, i => along(route, F64(i) / 29.0)))
  var sightings = List<(Text, Point)>(), parties_seen = Set<Text>()
  for _ in 0..14 {
    twin.wait_ticks(18)
    expected = walkers(twin.ride)
    for walker in expected.filter(it => it.is_on_track) {
      if is_in_sight(twin.tab, walker) { parties_seen.add(walker.party.name) }
    }

    for post in posts {
      shirt = letter_on_map(twin.tab, post - at(0.0, 6.0), :shirt)
      if shirt is "." | "?" { continue }

      // A shirt takes three pixels, since an edge can blend to any color.
      others = [post - at(2.0, 6.0), post - at(0.0, 4.0)]
      if others.any(it => letter_on_map(twin.tab, it, :shirt) != shirt) { continue }
      expect expected.any(
        it => it.party.line.letter() == shirt and it.feet.distance(post) < 13.0 * it.scale
      )
      sightings.push((shirt, post))
    }
  }

  expect twin.ride.passengers.filter(it => not parties_seen.has(it.party.name)) == []
  sightings
}

fn seen_near(sightings: [(Text, Point)], spot: Point) -> List<Line> {
  Line.all.filter(
    line => sightings.any(((shirt, post)) => shirt == line.letter() and post.distance(spot) < 30.0)
  )
}

test "after mishaps on Trifle Steps, the band walks the Blueberry Line and not its own" {
  set_time_limit(5m)
  twin = trifle_with_mishaps(small_tab())
  (ride, sightings) = (twin.ride, watch_the_walk(twin))

  leaving = List.filled_by(4, i => seen_near(sightings, station_spot(ride, i) + at(60.0, 0.0)))
  expect leaving == [[:lemon], [:raspberry], [], []]

  // These are the ways into the Seaside, the Airport, the Bandstand and the Fridge.
  arriving = destinations(ride).map(place => seen_near(sightings, destination_spot(ride, place)))
  expect arriving == [[:raspberry], [:lemon], [], [:blueberry]]
}

test "after a sloppy ride on any staircase, every party walks the way that it really went" {
  set_time_limit(5m)
  twin = sloppy_ride(Twin(small_tab(), Classic.all[each(0..5)]))
  expect twin.ride.passengers.any(it => it.fate() == :astray)
  _ = watch_the_walk(twin)
}

test "after a sloppy ride on a night's most awkward map, every party walks the way that it went" {
  set_time_limit(5m)
  (night, leg) = awkward_maps[2]
  _ = watch_the_walk(sloppy_ride(Twin.on_night(small_tab(), night, leg)))
}
