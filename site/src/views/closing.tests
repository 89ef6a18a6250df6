import test_tabs { BrowserTab, css, open_tab, role, wait }
import ../draw/plan { destination_spot, line_route, yard }
import ../draw/point { Point, at }
import ../rules/lines { Line }
import ../rules/outcome { Destination }
import ../rules/ride { Ride }
import ../rules/staircases { Classic }
import ../testing/canvas { letter_on_map }
import ../testing/mishaps { midnight_with_mishaps, trifle_at_steady_gaps, trifle_with_mishaps }
import ../testing/rides { awkward_maps }
import ../testing/screen { figures, is_at_map, times }
import ../testing/tabs { sit_out_the_ride, small_tab }
import ../testing/twin { Twin }
import ../testing/windows { is_in_window, window_sizes }

with test_tabs

test "the closing map and its list show where each rider really ended up" {
  set_time_limit(3m)
  tab = trifle_with_mishaps(open_tab("/")).tab
  wait(4s)
  expect tab.texts(css("h1")) == ["A cold night in the Fridge"]
  expect tab.is_visible(role(:img, "0 of 3 stars"))
  expect figures(tab) == ["10 of 41", "11", "20"]
  expect tab.texts(css("tbody tr")) == [
    "the brass band 6 for the Bandstand Airport via Custard Cross",
    "the majorettes 3 for the Bandstand Airport via Custard Cross",
    "the tango club 2 for the Bandstand Airport via Custard Cross",
    "the cabin crew 4 for the Airport Fridge never got off",
    "the newlyweds 2 for the Airport Fridge never got off",
    "the hen party 4 for the Airport Fridge never got off",
    "the skydivers 3 for the Airport Fridge never got off",
    "the bumblebees 4 for the Airport Fridge never got off",
    "the tourists 3 for the Airport Fridge never got off",
    "the mermaids 3 for the Seaside Seaside via Wibbledon",
    "the lifeguards 4 for the Seaside Seaside via Wibbledon",
    "the beach donkeys 3 for the Seaside Seaside via Wibbledon",
  ]

  // Riders stand ten to a row. These are the first of each row at the Seaside, the Airport and the
  // Bandstand.
  firsts = [158.0, 200.0, 385.0, 427.0, 612.0].map(y => letter_on_map(tab, at(594.0, y), :shirt))
  expect firsts == ["R", ".", "L", "L", "."]
  expect letter_on_map(tab, at(617.0, 427.0), :shirt) == "."

  // The Fridge has room for eleven in a row, so its second row ends at the ninth.
  expect letter_on_map(tab, at(50.0, 704.0), :shirt) == "B"
  expect [234.0, 257.0].map(x => letter_on_map(tab, at(x, 751.0), :shirt)) == ["B", "."]

  tab.resize(390, 800)
  expect not tab.overflows_horizontally(css("html"))
  expect not tab.overflows_horizontally(css(".journeys"))
}

// Reads back the shirt of each rider at a place, and each spot in its yard that they leave empty.
fn expect_crowd(tab: BrowserTab, ride: Ride, place: Destination, crowd: [(Int, Line)]) {
  expected = crowd.map(((riders, line)) => line.letter().repeat(riders)).join("")
  ground = yard(ride, place)
  scale = ground.scale(expected.size)
  spots = List
    .filled_by(100, i => ground.feet(i, scale))
    .filter(feet => feet.y <= ground.corner.y + ground.size.y)
  shirts = spots.map(feet => letter_on_map(tab, feet - at(0.0, 7.0) * scale, :shirt))
  expect shirts.join("") == expected + ".".repeat(spots.size - expected.size)
}

// Each line leaves each of its stations, and ends at a terminus, in its own color.
fn expect_network(tab: BrowserTab, ride: Ride) {
  for index, station in ride.staircase.stations {
    for line in station.lines {
      track = line_route(ride, index, line)[0] + at(18.0, 0.0)
      terminus = destination_spot(ride, :terminus(line)) - at(0.0, 25.0)
      expect letter_on_map(tab, track, :track) == line.letter()
      expect letter_on_map(tab, terminus, :terminus) == line.letter()
    }
  }
}

test "after mishaps at interchanges, the map has every rider at all five termini and the Fridge" {
  set_time_limit(5m)
  tab = open_tab("/")
  twin = midnight_with_mishaps(tab)
  wait(4s)
  ride = twin.ride
  expect_network(tab, ride)
  expect_crowd(tab, ride, :terminus(:raspberry), [(10, :raspberry)])
  expect_crowd(tab, ride, :terminus(:blueberry), [(20, :blueberry), (11, :lemon)])
  expect_crowd(tab, ride, :terminus(:lemon), [(9, :raspberry)])
  expect_crowd(tab, ride, :terminus(:grape), [(20, :grape)])
  expect_crowd(tab, ride, :terminus(:mint), [(9, :mint)])
  expect_crowd(tab, ride, :depot, [(12, :lemon), (9, :mint)])
  expect figures(tab) == ["59 of 100", "20", "21"]

  // Parties went in threes, and these are the first of each. The cabin crew and the Martians missed
  // one station, and got home by the next.
  rows = tab.texts(css("tbody tr"))
  expect rows.size == 30
  expect List.filled_by(10, i => rows[3 * i]) == [
    "the pirates 4 for the Seaside Bandstand via Last Orders",
    "the brass band 6 for the Bandstand Airport via Lantern Junction",
    "the other brass band 5 for the Bandstand Fridge never got off",
    "the stick insects 4 for the Zoo Fridge never got off",
    "the mermaids 3 for the Seaside Seaside via Saint Pancake",
    "the cabin crew 4 for the Airport Airport via Grand Wobble",
    "the skydivers 3 for the Airport Airport via Grand Wobble",
    "the Martians 4 for the Observatory Observatory via Confetti Common",
    "the astronauts 3 for the Observatory Observatory via Confetti Common",
    "the penguins 4 for the Zoo Zoo via Confetti Common",
  ]
}

test "on the middle three staircases, a perfect ride's map has every rider at home" {
  set_time_limit(5m)
  riders_by_line: List<(Classic, List<Int>)> = [
    (:sundae, [10, 10, 23, 20]),
    (:parfait, [10, 20, 23, 10, 18]),
    (:bombe, [10, 20, 23, 20, 18]),
  ]
  (classic, crowds) = riders_by_line[each(0..3)]
  tab = open_tab("/")
  Twin(tab, classic).conduct()
  wait(4s)
  ride = Ride(classic.staircase())
  expect_network(tab, ride)
  expect_crowd(tab, ride, :depot, [])
  for i, riders in crowds {
    expect_crowd(tab, ride, :terminus(Line.all[i]), [(riders, Line.all[i])])
  }
}

fn after_an_idle_ride(classic: Classic) -> BrowserTab {
  tab = Twin(small_tab(), classic).tab
  sit_out_the_ride(tab)
  tab.resize(1280, 800)
  wait(4s)
  tab
}

test "with no taps, the time is the whole wait at every station, beside the conductor's" {
  set_time_limit(3m)
  expect times(after_an_idle_ride(:trifle)) == ["120.00 s", "27.31 s"]
}

test "the headline and the stars go by how many got home, and by where the rest went" {
  set_time_limit(5m)
  rides: List<(List<Int>, Text, Text, List<Text>, Text)> = [
    ([106, 132, 86], "A good service, mostly", "★★☆", ["31 of 41", "0", "10"], "49.91 s"),
    ([106, 132], "Minor wobbles on all lines", "★☆☆", ["20 of 41", "0", "21"], "74.62 s"),
    ([86, 106, 132], "A mystery tour", "☆☆☆", ["0 of 41", "31", "10"], "60.02 s"),
  ]
  (gaps, heading, rating, riders, time) = rides[each(0..3)]
  tab = small_tab()
  trifle_at_steady_gaps(tab, gaps)
  expect tab.texts(css("h1, .rating")) == [heading, rating]
  expect figures(tab) == riders and times(tab)[0] == time
}

test "on the last two staircases, the ways that cross the most lines show every bend" {
  set_time_limit(5m)
  (classic, ways) = each(
    (Classic.midnight, [(0, Line.blueberry), (4, :blueberry), (4, :raspberry)]),
    (Classic.bombe, [(3, Line.raspberry), (5, :blueberry), (5, :lemon)]),
  )
  tab = after_an_idle_ride(classic)
  for (station, line) in ways {
    bends = line_route(Ride(classic.staircase()), station, line)[1..5]
    seen = bends.map(bend => letter_on_map(tab, bend, :track))
    expect seen.join("") == line.letter().repeat(4)
  }
}

// Follows a straight stretch of a line a pixel at a time, with a "#" wherever it can be seen.
fn trace_stretch(tab: BrowserTab, line: Line, from: Point, to: Point) -> Text {
  steps = from.distance(to).to_int_clamped() + 1
  spots = List.filled_by(steps + 1, i => from.toward(to, F64(i) / F64(steps)))
  spots.map(it => if letter_on_map(tab, it, :track) == line.letter() { "#" } else { " " }).join("")
}

test "on every map, a line is hidden only where it goes straight under one other" {
  set_time_limit(5m)
  classic = Classic.all[each(0..5)]
  expect_traceable_lines(after_an_idle_ride(classic), Ride(classic.staircase()))
}

test "on a night's most awkward maps, too, a line is hidden only where it goes straight under" {
  set_time_limit(5m)
  (night, leg) = awkward_maps[each(0..3)]
  var twin = Twin.on_night(small_tab(), night, leg)
  twin.conduct()
  twin.tab.resize(1280, 800)
  wait(4s)
  expect_network(twin.tab, twin.ride)
  expect_traceable_lines(twin.tab, twin.ride)
  for line in twin.ride.staircase.lines() {
    riders = twin.ride.passengers.filter(it => it.party.line == line).sum(it => it.party.riders)
    expect_crowd(twin.tab, twin.ride, :terminus(line), [(riders, line)])
  }
}

fn expect_traceable_lines(tab: BrowserTab, ride: Ride) {
  for index, station in ride.staircase.stations {
    for line in station.lines {
      // The ends are under the station's dot and the terminus's sign.
      var route = line_route(ride, index, line)
      route[0].x += 18.0
      route[route.size - 1].x -= 30.0
      for i in 1..route.size {
        seen = trace_stretch(tab, line, route[i - 1], route[i])
        if not seen.has(' ') { continue }

        // It shows well past each bend, in no scraps, and with no gap that's wider than a bridge.
        expect seen.starts_with("#") and seen.ends_with("#")
        for piece in seen.words() { expect piece.size >= 8 }
        expect not seen.contains(" ".repeat(18))
      }
    }
  }
}

test "a stray tap doesn't skip the map, and a later one goes on to the next staircase" {
  set_time_limit(3m)
  tab = trifle_with_mishaps(open_tab("/")).tab
  tab.press("space")
  expect tab.is_visible("Ride again")
  wait(2s)
  tab.press("space")
  expect tab.texts(css(".stop")) == ["Stop 1 of 6 Sprinkle Hill Blueberry Line"]
  expect figures(tab) == ["–", "0 of 63", "0"]
}

fn after_a_perfect_ride(width: Int, height: Int) -> BrowserTab {
  tab = open_tab("/")
  tab.resize(width, height)
  Twin(tab, :trifle).conduct()
  tab
}

test "on a phone that's held sideways, the map doesn't scroll away by itself" {
  set_time_limit(3m)
  tab = after_a_perfect_ride(740, 360)
  wait(3s)
  expect tab.bounding_box(css(".map")).y == 0.0
}

test "in any window, the whole map can be seen along with the button that has the focus" {
  set_time_limit(3m)
  tab = after_a_perfect_ride(1280, 800)
  wait(3s)
  for (width, height) in window_sizes {
    tab.resize(width, height)
    for button in ["All staircases", "Next staircase"] {
      tab.focus(button)
      expect is_in_window(tab.bounding_box(button), width, height)
      expect is_in_window(tab.bounding_box(css(".map")), width, height)
    }

    expect not tab.overflows_horizontally(css("section"))
  }
}

fn touch(tab: BrowserTab, x: F64, y: F64) {
  tab.finger_down(css("main"), x, y)
  tab.finger_up()
}

test "a finger that's still tapping the stage doesn't skip the map" {
  set_time_limit(3m)
  tab = after_a_perfect_ride(740, 360)
  touch(tab, 440.0, 150.0)
  expect is_at_map(tab)
}

test "no press of any kind leaves the map in its first second and a half" {
  set_time_limit(3m)
  tab = open_tab("/")
  Twin(tab, :trifle).conduct()
  for _ in 0..2 {
    for box in tab.bounding_boxes(css("button")) {
      (x, y) = (box.x + box.width / 2.0, box.y + box.height / 2.0)
      tab.point_at(css("main"), x, y)
      tab.pointer_down()
      tab.pointer_up()
      touch(tab, x, y)
      for key in ["tab", "space", "enter"] { tab.press(key) }
      expect is_at_map(tab)
    }

    wait(1500ms)
  }

  tab.click("All staircases")
  expect tab.count(css(".departure")) == 5
}
