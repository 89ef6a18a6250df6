// These choose nights on the menu. riding_a_night.tests rides them.
import clock { FakeClock }
import test_tabs { BrowserTab, css, open_blank_tab, role, wait }
import time
import ./testing/saved { save_idle_night }
import ./testing/screen { night_on_board }
import ./testing/tabs { small_tab }
import ./testing/windows { is_in_window, window_sizes }

with test_tabs, Clock = FakeClock {}

const range_sentence = "Choose a night by its whole number, from 1 to 9999."

fn set_clock(moment: Str) {
  Clock.ms = (time.parse(moment) else panic("not a time")).ms()
}

fn on_offer(tab: BrowserTab) -> Text {
  tab.texts(css(".offered > span:first-child strong")).join("")
}

fn make_classics_perfect(tab: BrowserTab) {
  tab.store(
    :local,
    "records",
    `{"most_home": {"trifle": 41, "sundae": 63, "parfait": 81, "bombe": 91, "midnight": 100}}`,
  )
}

test "the menu offers tonight's night, by the player's own calendar" {
  set_time_limit(3m)
  (moment, zone, night) = each(
    ("2027-01-08T12:00:00Z", "UTC", 8),
    ("2027-03-01T12:00:00Z", "UTC", 60),
    ("2028-01-01T12:00:00Z", "UTC", 366),
    ("2026-12-31T12:00:00Z", "UTC", 1),
    ("2027-01-08T20:00:00Z", "Asia/Tokyo", 9),
    ("2027-01-08T02:00:00Z", "America/Los_Angeles", 7),
  )
  set_clock(moment)
  tab = open_blank_tab()
  tab.set_time_zone(zone)
  tab.visit("/")
  expect on_offer(tab) == "Night {night}" and tab.value("Night number") == "{night}"
}

test "a menu that's left open moves on at midnight, but not from a night that was chosen" {
  set_time_limit(3m)
  set_clock("2027-01-08T23:59:58Z")
  (tab, chooser) = (small_tab(), small_tab(address: "/?night=8"))
  for each_tab in [tab, chooser] { each_tab.set_frame_rate(4) }
  expect on_offer(tab) == "Night 8"
  wait(4s)
  expect on_offer(tab) == "Night 9" and on_offer(chooser) == "Night 8"
}

test "only tonight's night is called tonight's, and Tonight brings it back" {
  set_time_limit(3m)
  set_clock("2027-03-01T12:00:00Z")
  (tab, offer) = (small_tab(), css(".offered > span:first-child"))
  expect tab.texts(offer) == ["Night 60 Tonight's three staircases"]
  tab.type("Night number", "42")
  expect tab.texts(offer) == ["Night 42 Three staircases"]
  tab.click("Tonight")
  expect tab.texts(offer) == ["Night 60 Tonight's three staircases"]
}

test "a night that's typed is chosen, and any way of pressing then starts it" {
  set_time_limit(3m)
  (night, way) = each((1, "space"), (9999, "enter"), (42, "stage"), (42, "button"), (42, "away"))
  tab = small_tab()
  tab.resize(740, 360)
  tab.type("Night number", "{night}")
  expect on_offer(tab) == "Night {night}" and tab.is_focused("Night number")
  match way {
    "stage" => tab.click(css(".stage"))
    "button" => tab.click(css(".offered"))
    "away" => {
      tab.click(css("h2"))
      tab.press("space")
    }
    else => tab.press(way)
  }

  expect night_on_board(tab) == "Night {night}, staircase 1 of 3"
}

test "typing anything else gets a sentence with the range, and starts nothing" {
  set_time_limit(3m)
  tab = small_tab()
  for typed in ["0", "10000", "2.5", "jelly", ""] {
    tab.type("Night number", "42")
    expect not tab.is_visible(range_sentence)
    tab.type("Night number", typed)
    for key in ["enter", "space"] { tab.press(key) }
    expect tab.texts(role(:alert)) == [range_sentence] and tab.count(css(".offered")) == 0
  }

  tab.click("Tonight")
  tab.press("space")
  expect night_on_board(tab) == "Night 60, staircase 1 of 3"
}

test "a link to no night shows that sentence, and the one button doesn't start tonight instead" {
  set_time_limit(3m)
  tab = small_tab()
  tab.resize(320, 568)
  make_classics_perfect(tab)
  for address in ["/?night=", "/?night=jelly", "/?night=0"] {
    tab.visit(address)
    expect tab.texts(role(:alert)) == [range_sentence]
  }

  tab.press("space")
  expect on_offer(tab) == "Night 60"

  tab.store(:local, "records", none)
  tab.visit("/?night=0")
  expect is_in_window(tab.bounding_box(role(:alert)), 320, 568)
}

test "the one button goes to an unfinished night, a chosen one, an imperfect classic, or tonight" {
  set_time_limit(3m)
  (is_unfinished, address, is_perfect, started) = each(
    (true, "/?night=7", false, "Night 42, staircase 2 of 3"),
    (false, "/?night=7", false, "Night 7, staircase 1 of 3"),
    (false, "/", false, ""),
    (false, "/", true, "Night 60, staircase 1 of 3"),
  )
  tab = small_tab()
  if is_unfinished { save_idle_night(tab, 42, 1) }
  if is_perfect { make_classics_perfect(tab) }
  tab.visit(address)
  expect tab.count(css(".board")) == 0
  tab.press("space")
  expect tab.count(css(".board")) == 1 and night_on_board(tab) == started
}

test "another night takes an unfinished one's place only after a yes" {
  set_time_limit(3m)
  tab = small_tab()
  save_idle_night(tab, 42, 1)
  tab.type("Night number", "43")
  tab.press("enter")
  expect tab.is_visible("Give up night 42?")
  tab.click("Keep night 42")
  expect tab.is_focused(css(".unfinished"))

  tab.click(css(".offered"))
  tab.click("Start night 43")
  expect night_on_board(tab) == "Night 43, staircase 1 of 3"
  tab.reload()
  expect tab.count(css(".unfinished")) == 0
}

test "choosing the unfinished night carries it on, and so does starting its staircase again" {
  set_time_limit(3m)
  tab = small_tab(address: "/?night=42")
  save_idle_night(tab, 42, 2)
  tab.click(css(".offered"))
  expect night_on_board(tab) == "Night 42, staircase 3 of 3"
  tab.press("escape")
  tab.click("Start again")
  expect night_on_board(tab) == "Night 42, staircase 3 of 3"
}

test "a tab that missed another's save still asks before taking its night's place" {
  set_time_limit(3m)
  tab = small_tab()
  save_idle_night(tab, 42, 1)
  saved = tab.stored(:local, "logbook")
  tab.store(:local, "logbook", none)
  tab.store(:local, "logbook", saved, is_heard: false)
  tab.click(css(".offered"))
  expect tab.is_visible("Give up night 42?")
}

test "in any window, each part of the Night Service and its question can be seen whole" {
  set_time_limit(5m)
  tab = small_tab(address: "/?night=9998")
  save_idle_night(tab, 9999, 2)
  for (width, height) in window_sizes {
    tab.resize(width, height)
    for control in ["Tonight", "Night number", css(".offered"), css(".unfinished")] {
      tab.focus(control)
      expect is_in_window(tab.bounding_box(control), width, height)
    }

    expect not tab.overflows_horizontally(css("html, section, section button"))
    tab.click(css(".offered"))
    expect is_in_window(tab.bounding_box(css("dialog")), width, height)
    tab.click("Keep night 9999")
  }
}
