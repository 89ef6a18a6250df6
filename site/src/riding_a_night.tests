// These ride whole nights in the page. night_service.tests has the ways to choose one.
import clock { FakeClock }
import test_tabs { BrowserTab, css, wait }
import ./rules/nights { Night, staircases_of }
import ./rules/passengers { tally }
import ./testing/saved { save_idle_night }
import ./testing/screen {
  closing_buttons, figures, news, night_on_board, night_standing, records_on_menu, times,
}
import ./testing/tabs { go_on, leave_map, sit_out_the_ride, small_tab }
import ./testing/twin { Twin }
import ./testing/windows { is_in_window, window_sizes }

with test_tabs, Clock = FakeClock {}

const stops_of_night_42: List<List<Text>> = [
  [
    "Candy Wharf, Raspberry, Mint",
    "Glaze Inn, Grape",
    "Sorbet Sidings, Mint",
    "Fondant Fields, Lemon",
  ],
  [
    "Pavlova Park, Grape",
    "Marzipan Arch, Lemon",
    "Ripple Road, Blueberry, Mint",
    "Syllabub, Raspberry, Grape",
    "Pectin Rye, Blueberry",
  ],
  [
    "Praline Pier, Blueberry",
    "Vanilla Vale, Raspberry, Lemon",
    "Toffee Cross, Grape, Mint",
    "Nougat Hill, Raspberry, Blueberry",
    "Fizzbury Park, Lemon, Mint",
    "Battenberg, Grape",
  ],
]

// Rides a staircase of night 42, and expects the board to name each of its stations and lines.
fn ride_night_42(tab: BrowserTab, leg: Int, is_conducted: Bool) {
  expect night_on_board(tab) == "Night 42, staircase {leg + 1} of 3"
  var twin = Twin.joining(tab, staircases_of(42)[leg]), stops = List<Text>()
  for stop in 0..twin.ride.staircase.stations.size {
    twin.wait_until(stop, 0)
    stops.push(tab.texts(css(".stop h1, .line-tag")).join(", ").replace(" Line", ""))
    if is_conducted { twin.conduct_until(ride => ride.phase != :calling) }
  }

  expect stops == stops_of_night_42[leg]
  twin.sit_out()
}

test "night 42, opened by a link and ridden with no taps, takes 298 s and makes only its own record" {
  set_time_limit(15m)
  tab = small_tab(address: "/?night=42")
  tab.resize(740, 360)
  tab.press("space")
  ride_night_42(tab, 0, false)
  expect times(tab)[0] == "96.00 s" and news(tab) == ""
  expect closing_buttons(tab) == ["Next staircase", "All staircases"]
  tab.press("space")
  expect night_on_board(tab) == ""

  go_on(tab)
  ride_night_42(tab, 1, false)
  expect times(tab)[0] == "100.00 s" and news(tab) == ""
  expect night_standing(tab) == ["Night 42: third staircase next", "0 of 119", "196.00 s"]

  go_on(tab)
  ride_night_42(tab, 2, false)
  expect times(tab) == ["102.00 s", "47.95 s"] and figures(tab) == ["0 of 100", "0", "100"]
  expect night_standing(tab)
    == ["All of night 42", "☆☆☆", "0 of 219", "0", "219", "298.00 s", "111.32 s"]
  expect tab.texts(css(".legs tbody tr")) == [
    "First 0 of 49 0 astray, 49 in the Fridge 96.00 s conductor 27.51 s",
    "Second 0 of 70 0 astray, 70 in the Fridge 100.00 s conductor 35.86 s",
    "Third 0 of 100 0 astray, 100 in the Fridge 102.00 s conductor 47.95 s",
  ]
  expect news(tab) == "New record set!" and closing_buttons(tab) == ["Ride again", "All staircases"]

  leave_map(tab, "All staircases")
  expect records_on_menu(tab) == ["☆☆☆ 0 of 219 in 298.00 s"]
  expect tab.has_text(css(".offered"), "298.00 s") and tab.count(css(".unfinished")) == 0
  tab.type("Night number", "43")
  expect records_on_menu(tab) == []
}

test "night 42, typed on another day and played well, has the same stations, even with no room to save" {
  set_time_limit(15m)
  Clock.ms += 400 * 86_400_000
  tab = small_tab(browser: "another")
  tab.resize(740, 360)
  tab.set_storage_full(true)
  tab.type("Night number", "42")
  for leg in 0..3 {
    go_on(tab)
    ride_night_42(tab, leg, true)
  }

  expect night_standing(tab)
    == ["All of night 42", "★★★", "219 of 219", "0", "0", "111.32 s", "111.32 s"]
}

test "the conductor's play gets the conductor's time, and doing so again with a pause is only a tie" {
  set_time_limit(15m)
  tab = small_tab(address: "/?night=8")
  tab.press("space")
  for leg in 0..3 {
    if leg > 0 { go_on(tab) }
    Twin.joining(tab, staircases_of(8)[leg]).conduct()
    expect figures(tab)[1..] == ["0", "0"] and times(tab)[0] == times(tab)[1]
  }

  result = night_standing(tab)
  expect result[1] == "★★★" and result[5] == result[6] and news(tab) == "New record set!"

  go_on(tab)
  expect night_on_board(tab) == "Night 8, staircase 1 of 3"
  var twin = Twin.joining(tab, staircases_of(8)[0])
  twin.conduct_until(ride => ride.stop == 1 and ride.phase == :calling and ride.phase_ticks == 250)

  // The twin isn't told of the pause, so that its conductor goes on as if there had been none.
  tab.press("escape")
  wait(1m)
  tab.press("escape")
  wait(3s)
  twin.conduct()
  for leg in 1..3 {
    go_on(tab)
    Twin.joining(tab, staircases_of(8)[leg]).conduct()
  }

  expect night_standing(tab) == result and news(tab) == ""
}

test "a night outlasts a reload, a later day and a classic ride, but not its unfinished staircase" {
  set_time_limit(15m)
  tab = small_tab(address: "/?night=42")
  tab.press("space")
  sit_out_the_ride(tab)
  go_on(tab)
  Twin.joining(tab, staircases_of(42)[1]).conduct_until(ride => tally(ride.passengers).home > 0)
  expect figures(tab)[1] == "4 of 70"
  Clock.ms += 86_400_000
  tab.reload()
  offer: List<Text> = [
    "Carry on night 42 Second staircase next. 0 home in 96.00 s so far. All aboard!",
  ]
  expect tab.texts(css(".unfinished")) == offer
  expect tab.has_text(css(".offered"), "Night 42") and records_on_menu(tab) == []

  Twin(tab, :trifle).conduct()
  expect night_standing(tab) == []
  leave_map(tab, "All staircases")
  tab.type("Night number", "43")
  tab.click(css(".offered"))
  tab.click("Keep night 42")
  expect tab.texts(css(".unfinished")) == offer

  for leg in 1..3 {
    go_on(tab)
    expect night_on_board(tab) == "Night 42, staircase {leg + 1} of 3"
    sit_out_the_ride(tab)
  }

  expect night_standing(tab)[2..6] == ["0 of 219", "0", "219", "298.00 s"]
  leave_map(tab, "All staircases")
  expect tab.count(css(".unfinished")) == 0
}

test "when two tabs finish the same staircase, the first stands, and the other says so" {
  set_time_limit(15m)
  (first, other) = (small_tab(), small_tab())
  save_idle_night(first, 42, 1)
  for tab in [first, other] {
    tab.set_frame_rate(4)
    tab.reload()
    tab.click(css(".unfinished"))
  }

  other.hide()
  sit_out_the_ride(first)
  other.show()
  other.click("Carry on")
  Twin.joining(other, staircases_of(42)[1]).conduct()
  expect figures(other)[0] == "70 of 70"
  expect news(other) == "This ride didn't count. Another tab finished this staircase first."
  expect news(first) == ""
  for tab in [first, other] {
    expect night_standing(tab) == ["Night 42: third staircase next", "0 of 119", "196.00 s"]
    leave_map(tab, "Next staircase")
    expect night_on_board(tab) == "Night 42, staircase 3 of 3"
  }
}

test "a tab that's second to finish a night shows the first one's result, and makes no record" {
  set_time_limit(5m)
  var twin = Twin.on_night(small_tab(), 42, 2)
  save_idle_night(twin.tab, 42, 3)
  saved = twin.tab.stored(:local, "logbook")
  twin.conduct()
  expect news(twin.tab) == "This ride didn't count. Another tab finished this staircase first."
  expect night_standing(twin.tab)[2..6] == ["0 of 219", "0", "219", "298.00 s"]
  expect twin.tab.stored(:local, "logbook") == saved

  // Riding again would replace a night that has been begun since, so it asks.
  save_idle_night(twin.tab, 43, 1)
  go_on(twin.tab)
  twin.tab.click("Start night 42")
  expect night_on_board(twin.tab) == "Night 42, staircase 1 of 3"
}

test "if another tab ends the night while this one is at its map, going on leads to the menu" {
  set_time_limit(5m)
  var twin = Twin.on_night(small_tab(), 42, 0)
  twin.conduct()
  expect night_standing(twin.tab) == ["Night 42: second staircase next", "49 of 49", "27.51 s"]
  save_idle_night(twin.tab, 42, 3)
  go_on(twin.tab)
  expect twin.tab.count(css(".departure")) == 5 and twin.tab.count(css(".unfinished")) == 0
}

test "a ride doesn't replace a night that another tab has saved meanwhile" {
  set_time_limit(5m)
  tab = small_tab(address: "/?night=42")
  tab.press("space")
  save_idle_night(tab, 43, 1)
  Twin.joining(tab, staircases_of(42)[0]).conduct()
  expect news(tab) == "This ride didn't count. Another tab has started a night in this one's place."
  expect night_standing(tab) == [] and closing_buttons(tab) == ["All staircases"]
  go_on(tab)
  expect tab.has_text(css(".unfinished"), "Carry on night 43")
}

const displaced = "This ride didn't count. Another tab has started a night in this one's place."

// Leaving a tab pauses its ride.
fn paused_on_night_42() -> BrowserTab {
  var twin = Twin.on_night(small_tab(), 42, 0)
  twin.wait_until(0, 0)
  twin.tab.hide()
  twin.tab
}

// Another tab finishes night 42's first staircase, gives that night up, and pauses on night 43.
fn giving_up_42_for_43() -> BrowserTab {
  var twin = Twin.on_night(small_tab(), 42, 0)
  tab = twin.tab
  twin.conduct()
  leave_map(tab, "All staircases")
  tab.type("Night number", "43")
  tab.press("enter")
  tab.click("Start night 43")
  twin = Twin.joining(tab, staircases_of(43)[0])
  twin.wait_until(0, 0)
  tab.hide()
  tab
}

// Ends a pause by this button, and expects the ride to come to nothing.
fn expect_ride_not_to_count(tab: BrowserTab, button: Str) {
  saved = tab.stored(:local, "logbook")
  tab.show()
  tab.click(button)
  sit_out_the_ride(tab)
  expect news(tab) == displaced and night_standing(tab) == []
  expect tab.stored(:local, "logbook") == saved
  leave_map(tab, "All staircases")
}

test "a night that was given up doesn't come back from a tab that was on its first staircase" {
  set_time_limit(15m)
  (first, other) = (paused_on_night_42(), giving_up_42_for_43())
  expect_ride_not_to_count(first, each("Carry on", "Start again"))

  first.hide()
  other.show()
  other.click("Carry on")
  sit_out_the_ride(other)
  expect night_standing(other)[0] == "Night 43: second staircase next" and news(other) == ""
  leave_map(other, "All staircases")
  first.show()
  for tab in [first, other] { expect tab.has_text(css(".unfinished"), "Carry on night 43") }
}

test "it doesn't come back when no night has taken its place either, but can be started afresh" {
  set_time_limit(15m)
  (first, other) = (paused_on_night_42(), giving_up_42_for_43())
  other.show()
  other.click("All staircases")
  other.hide()
  expect_ride_not_to_count(first, "Carry on")
  for tab in [first, other] { expect tab.count(css(".unfinished")) == 0 }

  first.click(css(".offered"))
  Twin.joining(first, staircases_of(42)[0]).conduct()
  expect night_standing(first)[0] == "Night 42: second staircase next" and news(first) == ""
}

test "in any window, a night's closing screens fit, and keep the map in view" {
  set_time_limit(10m)
  tab = small_tab()
  save_idle_night(tab, 9999, 1)
  for leg in 1..3 {
    go_on(tab)
    Twin.joining(tab, staircases_of(9999)[leg]).conduct()
    wait(2s)
    for (width, height) in window_sizes {
      tab.resize(width, height)
      for button in closing_buttons(tab).reversed() {
        tab.focus(button)
        expect is_in_window(tab.bounding_box(button), width, height)
        expect is_in_window(tab.bounding_box(css(".map")), width, height)
      }

      expect not tab.overflows_horizontally(css("html, section, .standing, .standing > *"))
    }

    tab.resize(320, 200)
  }
}
