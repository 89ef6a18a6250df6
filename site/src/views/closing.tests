// The closing screen's text and buttons. draw/closing_map.tests reads its map.
import test_tabs { BrowserTab, css, open_tab, role, wait }
import ../testing/mishaps { midnight_with_mishaps, trifle_at_steady_gaps, trifle_with_mishaps }
import ../testing/screen { figures, is_at_map, times }
import ../testing/tabs { small_tab }
import ../testing/twin { Twin }
import ../testing/windows { is_in_window, window_sizes }

with test_tabs

test "after mishaps on Trifle Steps, the list shows where each rider really ended up" {
  set_time_limit(3m)
  tab = trifle_with_mishaps(open_tab("/")).tab
  wait(4s)
  expect tab.texts(css("h1")) == ["A cold night in the Fridge"]
  expect tab.is_visible(role(:img, "0 of 3 stars"))
  expect figures(tab) == ["10 of 41", "11", "20"]
  expect tab.texts(css("tbody tr")) == [
    "the brass band 6 for the Bandstand Airport via Custard Cross",
    "the majorettes 3 for the Bandstand Airport via Custard Cross",
    "the tango club 2 for the Bandstand Airport via Custard Cross",
    "the cabin crew 4 for the Airport Fridge never got off",
    "the newlyweds 2 for the Airport Fridge never got off",
    "the hen party 4 for the Airport Fridge never got off",
    "the skydivers 3 for the Airport Fridge never got off",
    "the bumblebees 4 for the Airport Fridge never got off",
    "the tourists 3 for the Airport Fridge never got off",
    "the mermaids 3 for the Seaside Seaside via Wibbledon",
    "the lifeguards 4 for the Seaside Seaside via Wibbledon",
    "the beach donkeys 3 for the Seaside Seaside via Wibbledon",
  ]

  tab.resize(390, 800)
  expect not tab.overflows_horizontally(css("html"))
  expect not tab.overflows_horizontally(css(".journeys"))
}

test "after mishaps at interchanges, the list has riders at all five termini and the Fridge" {
  set_time_limit(5m)
  tab = midnight_with_mishaps(small_tab()).tab
  expect figures(tab) == ["59 of 100", "20", "21"]

  // Parties went in threes, and these are the first of each. The cabin crew and the Martians missed
  // one station, and got home by the next.
  rows = tab.texts(css("tbody tr"))
  expect rows.size == 30
  expect List.filled_by(10, i => rows[3 * i]) == [
    "the pirates 4 for the Seaside Bandstand via Last Orders",
    "the brass band 6 for the Bandstand Airport via Lantern Junction",
    "the other brass band 5 for the Bandstand Fridge never got off",
    "the stick insects 4 for the Zoo Fridge never got off",
    "the mermaids 3 for the Seaside Seaside via Saint Pancake",
    "the cabin crew 4 for the Airport Airport via Grand Wobble",
    "the skydivers 3 for the Airport Airport via Grand Wobble",
    "the Martians 4 for the Observatory Observatory via Confetti Common",
    "the astronauts 3 for the Observatory Observatory via Confetti Common",
    "the penguins 4 for the Zoo Zoo via Confetti Common",
  ]
}

test "the headline and the stars go by how many got home, and by where the rest went" {
  set_time_limit(5m)
  rides: List<(List<Int>, Text, Text, List<Text>, Text)> = [
    ([106, 132, 86], "A good service, mostly", "★★☆", ["31 of 41", "0", "10"], "49.91 s"),
    ([106, 132], "Minor wobbles on all lines", "★☆☆", ["20 of 41", "0", "21"], "74.62 s"),
    ([86, 106, 132], "A mystery tour", "☆☆☆", ["0 of 41", "31", "10"], "60.02 s"),
  ]
  (gaps, heading, rating, riders, time) = rides[each(0..3)]
  tab = trifle_at_steady_gaps(small_tab(), gaps).tab
  expect tab.texts(css("h1, .rating")) == [heading, rating]
  expect figures(tab) == riders and times(tab)[0] == time
}

test "a stray tap doesn't skip the map, and a later one goes on to the next staircase" {
  set_time_limit(3m)
  tab = trifle_with_mishaps(open_tab("/")).tab
  tab.press("space")
  expect tab.is_visible("Ride again")
  wait(2s)
  tab.press("space")
  expect tab.texts(css(".stop")) == ["Stop 1 of 6 Sprinkle Hill Blueberry Line"]
  expect figures(tab) == ["–", "0 of 63", "0"]
}

fn after_a_perfect_ride(width: Int, height: Int) -> BrowserTab {
  tab = open_tab("/")
  tab.resize(width, height)
  Twin(tab, :trifle).conduct()
  tab
}

test "on a phone that's held sideways, the map doesn't scroll away by itself" {
  set_time_limit(3m)
  tab = after_a_perfect_ride(740, 360)
  wait(3s)
  expect tab.bounding_box(css(".map")).y == 0.0
}

test "in any window, the whole map can be seen along with the button that has the focus" {
  set_time_limit(3m)
  tab = after_a_perfect_ride(1280, 800)
  wait(3s)
  for (width, height) in window_sizes {
    tab.resize(width, height)
    for button in ["All staircases", "Next staircase"] {
      tab.focus(button)
      expect is_in_window(tab.bounding_box(button), width, height)
      expect is_in_window(tab.bounding_box(css(".map")), width, height)
    }

    expect not tab.overflows_horizontally(css("section"))
  }
}

fn touch(tab: BrowserTab, x: F64, y: F64) {
  tab.finger_down(css("main"), x, y)
  tab.finger_up()
}

test "a finger that's still tapping the stage doesn't skip the map" {
  set_time_limit(3m)
  tab = after_a_perfect_ride(740, 360)
  touch(tab, 440.0, 150.0)
  expect is_at_map(tab)
}

test "no press of any kind leaves the map in its first second and a half" {
  set_time_limit(3m)
  tab = open_tab("/")
  Twin(tab, :trifle).conduct()
  for _ in 0..2 {
    for box in tab.bounding_boxes(css("button")) {
      (x, y) = (box.x + box.width / 2.0, box.y + box.height / 2.0)
      tab.point_at(css("main"), x, y)
      tab.pointer_down()
      tab.pointer_up()
      touch(tab, x, y)
      for key in ["tab", "space", "enter"] { tab.press(key) }
      expect is_at_map(tab)
    }

    wait(1500ms)
  }

  tab.click("All staircases")
  expect tab.count(css(".departure")) == 5
}
