import test_tabs { css, open_tab, role, wait }
import ../testing/saved { opened_with }
import ../testing/screen { closing_buttons, figures, records_on_menu, times }
import ../testing/tabs { leave_map, sit_out_the_ride }
import ../testing/twin { Twin }

with test_tabs

test "the hardest staircase can be won, and its record outlasts a worse ride and a reload" {
  set_time_limit(5m)
  tab = open_tab("/")
  Twin(tab, :midnight).conduct()
  expect tab.is_visible("Everybody home!") and tab.is_visible(role(:img, "3 of 3 stars"))
  expect figures(tab) == ["100 of 100", "0", "0"]
  won_in = times(tab)[1]
  expect tab.count(css("tbody tr")) == 30
  expect closing_buttons(tab) == ["Ride again", "All staircases"]

  leave_map(tab, "Ride again")
  sit_out_the_ride(tab)
  expect figures(tab) == ["0 of 100", "0", "100"]
  tab.reload()
  expect tab.texts(css("li:last-child .best")) == ["★★★ 100 of 100 in {won_in}"]
}

test "the one button starts the first staircase that isn't yet perfect" {
  tab = opened_with([("records", `{"most_home": {"trifle": 41, "sundae": 42}}`)])
  expect records_on_menu(tab) == ["★★★ 41 of 41", "★★☆ 42 of 63"]
  tab.press("space")
  expect tab.texts(css("h1")) == ["Sprinkle Hill"]
}

test "records that can't be read don't stop the game" {
  tab = opened_with([("records", "wibble")])
  tab.click(css(".stage"))
  expect tab.texts(css("h1")) == ["Custard Cross"]
}

test "neither an abandoned ride nor the conductor's demonstration sets a record" {
  set_time_limit(3m)
  tab = open_tab("/")
  tab.set_frame_rate(4)
  tab.press("space")
  tab.press("escape")
  tab.click("All staircases")
  wait(75s)
  expect tab.count(css(".departure")) == 5
  expect tab.stored(:local, "records") is none and tab.stored(:local, "logbook") is none
}

test "the menu and the game fit a phone, held either way" {
  (width, height) = each((360, 740), (740, 360))
  tab = open_tab("/")
  tab.resize(width, height)
  expect not tab.overflows_horizontally(css("html"))
  tab.click(css(".departure", showing: "Bombe Cascade"))
  expect not tab.overflows_horizontally(css("html"))
  button = tab.bounding_box("Squeeze")
  expect button.y + button.height <= F64(height)
}

test "clicking about at random breaks nothing" {
  set_time_limit(5m)
  tab = open_tab("/")
  tab.set_frame_rate(4)
  tab.run_random_steps(40)
}

test "a saved record that's absurdly high doesn't break its staircase's button" {
  tab = opened_with([("records", `{"most_home": {"trifle": 4611686018427387904}}`)])
  tab.click(css(".departure", showing: "Trifle Steps"))
  expect tab.texts(css("h1")) == ["Custard Cross"]
}
