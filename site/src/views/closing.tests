import test_tabs { BrowserTab, TestColor, css, role, wait }
import ../playing { after_a_mixed_ride, figures }

with test_tabs

// Names the costume at a point of the map, which is 820 by 780, on a canvas of 800 by 800.
fn costume_at(tab: BrowserTab, x: F64, y: F64) -> Text {
  scale = 800.0 / 820.0
  TestColor { r, g, b, a } = tab.color_at(css(".map"), x * scale, 400.0 + (y - 390.0) * scale)
  if a < 100 { return "nobody" }
  if b > 200 and r < 120 { return "blueberry" }
  if r > 200 and g < 120 { return "raspberry" }
  if r > 200 and g > 180 and b < 120 { "lemon" } else { "something else" }
}

test "the closing map and its list show where each rider really ended up" {
  set_time_limit(3m)
  tab = after_a_mixed_ride()
  wait(4s)
  expect tab.texts(css("h1")) == ["A cold night in the Fridge"]
  expect tab.is_visible(role(:img, "0 of 3 stars"))
  expect figures(tab) == ["10 of 41", "11", "20"]
  expect tab.texts(css("tbody tr")) == [
    "the brass band 6 for the Bandstand Airport via Custard Cross",
    "the majorettes 3 for the Bandstand Airport via Custard Cross",
    "the tango club 2 for the Bandstand Airport via Custard Cross",
    "the cabin crew 4 for the Airport Fridge never got off",
    "the newlyweds 2 for the Airport Fridge never got off",
    "the hen party 4 for the Airport Fridge never got off",
    "the skydivers 3 for the Airport Fridge never got off",
    "the bumblebees 4 for the Airport Fridge never got off",
    "the tourists 3 for the Airport Fridge never got off",
    "the mermaids 3 for the Seaside Seaside via Wibbledon",
    "the lifeguards 4 for the Seaside Seaside via Wibbledon",
    "the beach donkeys 3 for the Seaside Seaside via Wibbledon",
  ]

  // Riders stand ten to a row. These are the first of each row at the Seaside, the Airport and the
  // Bandstand.
  expect [158.0, 200.0, 385.0, 427.0, 612.0].map(y => costume_at(tab, 594.0, y))
    == ["raspberry", "nobody", "lemon", "lemon", "nobody"]
  expect costume_at(tab, 617.0, 427.0) == "nobody"

  // The Fridge has room for eleven in a row, so its second row ends at the ninth.
  expect costume_at(tab, 50.0, 704.0) == "blueberry"
  expect [234.0, 257.0].map(x => costume_at(tab, x, 751.0)) == ["blueberry", "nobody"]

  tab.resize(390, 800)
  expect not tab.overflows_horizontally(css("html"))
  expect not tab.overflows_horizontally(css(".journeys"))
}

test "a stray tap doesn't skip the map, and a later one goes on to the next staircase" {
  set_time_limit(3m)
  tab = after_a_mixed_ride()
  tab.press("space")
  expect tab.is_visible("Ride again")
  wait(2s)
  tab.press("space")
  expect tab.texts(css(".stop")) == ["Stop 1 of 6 Sprinkle Hill Blueberry Line"]
  expect figures(tab) == ["–", "0 of 63", "0"]
}
