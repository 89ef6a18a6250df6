import test_tabs { BrowserTab, css, wait }
import ./rules/staircases { Classic }
import ./testing/mishaps { trifle_at_steady_gaps, trifle_with_mishaps }
import ./testing/saved { opened_with, save_idle_night }
import ./testing/screen { figures, news, night_on_board, records_on_menu, times, verdict_shown }
import ./testing/tabs { leave_map, sit_out_the_ride, small_tab }
import ./testing/twin { Twin }
import ./testing/windows { is_in_window, window_sizes }

with test_tabs

// Goes back to the menu, and reads its records.
fn records_after_leaving(tab: BrowserTab) -> List<Text> {
  leave_map(tab, "All staircases")
  records_on_menu(tab)
}

test "a record on Trifle Steps goes to more riders home, and then to less time" {
  set_time_limit(10m)
  tab = small_tab()
  sit_out_the_ride(Twin(tab, :trifle).tab)
  expect figures(tab)[0] == "0 of 41" and times(tab) == ["120.00 s", "27.31 s"]
  expect news(tab) == "New record set!"
  expect records_after_leaving(tab) == ["☆☆☆ 0 of 41 in 120.00 s"]

  _ = trifle_with_mishaps(tab)
  expect news(tab) == "Record beaten! It was 0 of 41 in 120.00 s."
  expect records_after_leaving(tab) == ["☆☆☆ 10 of 41 in 68.12 s"]

  for (watching_ticks, time, said, record) in [
    (300, "35.91 s", "Record beaten! It was 10 of 41 in 68.12 s.", "★★★ 41 of 41 in 35.91 s"),
    (100, "27.31 s", "Record beaten! It was 41 of 41 in 35.91 s.", "★★★ 41 of 41 in 27.31 s"),
    (300, "35.91 s", "", "★★★ 41 of 41 in 27.31 s"),
  ] {
    Twin(tab, :trifle, watching_ticks: watching_ticks).conduct()
    expect times(tab) == [time, "27.31 s"] and news(tab) == said
    expect records_after_leaving(tab) == [record]
  }
}

test "a record from before rides were timed stays, until a ride as good gives it a time" {
  set_time_limit(10m)
  tab = small_tab()
  tab.store(:local, "records", `{"most_home": {"sundae": 63}}`)
  tab.reload()
  expect records_on_menu(tab) == ["★★★ 63 of 63"]

  sit_out_the_ride(Twin(tab, :sundae).tab)
  expect news(tab) == ""
  expect records_after_leaving(tab) == ["★★★ 63 of 63"]
  expect tab.stored(:local, "logbook")
    == `{"classics":{"sundae":{"home":63}},"nights":[],"attempts":0}`

  Twin(tab, :sundae).conduct()
  expect news(tab) == "New record set!"
  expect records_after_leaving(tab) == ["★★★ 63 of 63 in 37.24 s"]

  // A tab that's still running the untimed game saves a ride of its own.
  tab.store(:local, "records", `{"most_home": {"sundae": 63, "trifle": 10}}`)
  tab.reload()
  expect records_on_menu(tab) == ["☆☆☆ 10 of 41", "★★★ 63 of 63 in 37.24 s"]
}

test "a ride on a classic is written under both keys, each in its own form" {
  set_time_limit(5m)
  tab = trifle_at_steady_gaps(small_tab(), [106, 132, 86]).tab
  expect tab.stored(:local, "records") == `{"most_home":{"trifle":31}}`
  expect tab.stored(:local, "logbook")
    == `{"classics":{"trifle":{"home":31,"ticks":4991}},"nights":[],"attempts":0}`
}

// The game wrote this in January 2027.
const two_thirds_of_night_42 = `{"classics":{},"nights":[[42,{"home":0,"ticks":29800}]],`
  + `"latest":{"number":2,"night":42,"finishes":[`
  + `{"riders":{"home":49,"astray":0,"aboard":0},"ticks":2751},`
  + `{"riders":{"home":0,"astray":0,"aboard":70},"ticks":10000}]},"attempts":2}`

test "a night that an earlier build saved is carried on, and beats the record saved with it" {
  set_time_limit(5m)
  tab = opened_with([("logbook", two_thirds_of_night_42)], address: "/?night=42")
  tab.resize(320, 200)
  expect tab.texts(css(".unfinished > span:first-child"))
    == ["Carry on night 42 Third staircase next. 49 home in 127.51 s so far."]
  tab.click(css(".unfinished"))
  sit_out_the_ride(tab)
  expect news(tab) == "Record beaten! It was 0 of 219 in 298.00 s."
  leave_map(tab, "All staircases")
  expect tab.texts(css(".offered")) == ["Night 42 Three staircases ☆☆☆ 49 of 219 in 229.51 s"]
}

test "an unreadable logbook loses no untimed record, and doesn't stop the next save" {
  set_time_limit(5m)
  tab = opened_with([("records", `{"most_home": {"trifle": 10}}`), ("logbook", "wibble")])
  tab.resize(320, 200)
  expect records_on_menu(tab) == ["☆☆☆ 10 of 41"]
  Twin(tab, :trifle).conduct()
  expect news(tab) == "Record beaten! It was 10 of 41." and said_of_saving(tab) == []
  tab.reload()
  expect records_on_menu(tab) == ["★★★ 41 of 41 in 27.31 s"]
}

const unsaved = "This ride couldn't be saved on this device."

// Every line of the page that speaks of saving.
fn said_of_saving(tab: BrowserTab) -> List<Text> {
  tab.screen().lines().filter(it => it.contains("save")).map(it => "{it}")
}

// Pointing at an element fails if another is in the way.
fn expect_uncovered(tab: BrowserTab, target: Str) {
  box = tab.bounding_box(target)
  for across in [0.2, 0.5, 0.8] {
    for down in [0.2, 0.5, 0.8] { tab.point_at(target, box.width * across, box.height * down) }
  }
}

test "a phone that can't save says so on each closing screen, and nothing gets in a ride's way" {
  set_time_limit(15m)
  (width, height) = each((360, 740), (568, 320))
  var twin = Twin(small_tab(), :trifle)
  tab = twin.tab
  tab.resize(width, height)
  tab.set_storage_full(true)
  twin.conduct()
  expect said_of_saving(tab) == [unsaved]

  leave_map(tab, "Next staircase")
  twin = Twin.joining(tab, Classic.sundae.staircase())
  tab.tap("Mute")
  twin.wait_until(0, 106)
  expect tab.is_visible("Unmute") and said_of_saving(tab) == []
  for part in [".board", ".stage", ".beats", ".squeeze"] { expect_uncovered(tab, css(part)) }
  tab.tap("Squeeze")
  expect verdict_shown(tab) == "On the beat!"
  sit_out_the_ride(tab)
  expect said_of_saving(tab) == [unsaved]

  leave_map(tab, "All staircases")
  Twin.on_night(tab, 42, 0).conduct()
  expect said_of_saving(tab) == [unsaved]

  tab.set_storage_full(false)
  leave_map(tab, "All staircases")
  Twin(tab, :parfait).conduct()
  expect said_of_saving(tab) == []
}

// Goes from a closing screen to the menu, and returns whether that screen had said that its ride
// couldn't be saved. It should have just if a fresh tab lacks what this one's menu has at `entry`.
fn was_reported_lost(tab: BrowserTab, entry: Str) -> Bool {
  said = said_of_saving(tab)
  leave_map(tab, "All staircases")
  expect said_of_saving(tab) == []
  fresh = small_tab(address: "/?night=42")
  is_lost = fresh.texts(entry) != tab.texts(entry)
  fresh.close()
  expect said == if is_lost { [unsaved] } else { [] }
  is_lost
}

test "a classic's closing screen reports a failed save just when a reload would lose its record" {
  set_time_limit(15m)
  tab = small_tab()
  for (is_full, classic, watching_ticks, is_lost) in [
    // A record is saved, and a tie then has nothing to save.
    (false, Classic.trifle, 300, false),
    (true, Classic.trifle, 300, false),
    // One staircase's lost record is reported each time, and isn't blamed on another.
    (true, Classic.sundae, 100, true),
    (true, Classic.trifle, 300, false),
    (true, Classic.sundae, 100, true),
    // Only the time is better, and it's saved once there's room.
    (true, Classic.trifle, 100, true),
    (false, Classic.trifle, 100, false),
  ] {
    tab.set_storage_full(is_full)
    Twin(tab, classic, watching_ticks: watching_ticks).conduct()
    expect was_reported_lost(
      tab,
      css(".departure .best:has(small)", showing: "of {classic.staircase().riders()}"),
    ) == is_lost
  }
}

test "a night's closing screen reports a failed save just when a reload would lose its staircase" {
  set_time_limit(15m)
  (leg, is_too_late) = each((1, false), (2, false), (1, true))
  var twin = Twin.on_night(small_tab(), 42, leg)
  if is_too_late { save_idle_night(twin.tab, 42, leg + 1) }
  twin.tab.set_storage_full(true)
  twin.conduct()
  expect was_reported_lost(twin.tab, css(".offered, .unfinished")) == not is_too_late
}

test "a tab that fell behind reports its night as unsaved, even if another has saved the very same" {
  set_time_limit(10m)
  var twin = Twin.on_night(small_tab(), 42, 0)
  twin.tab.set_storage_full(true)
  twin.sit_out()
  twin.tab.set_storage_full(false)
  save_idle_night(twin.tab, 42, 2)
  leave_map(twin.tab, "Next staircase")
  expect night_on_board(twin.tab) == "Night 42, staircase 2 of 3"
  sit_out_the_ride(twin.tab)
  expect said_of_saving(twin.tab) == [unsaved]
}

test "in any window, word of a failed save is in view and covers nothing, wherever the focus is" {
  set_time_limit(10m)
  var twin = Twin.on_night(small_tab(), 42, 2)
  tab = twin.tab
  tab.set_storage_full(true)
  twin.conduct()
  wait(2s)
  for (width, height) in window_sizes {
    tab.resize(width, height)
    for button in ["All staircases", "Ride again"] {
      tab.focus(button)
      boxes = [css("p", text: unsaved), css(".map"), css("section")].map(it => tab.bounding_box(it))
      for i, box in boxes {
        expect is_in_window(box, width, height) and not boxes[..i].any(it => it.overlaps(box))
      }

      expect is_in_window(tab.bounding_box(button), width, height)
      expect_uncovered(tab, css("p", text: unsaved))
    }
  }
}
