// What the page tests share.
import json
import test_tabs { BoundingBox, BrowserTab, TestColor, css, open_tab, role, wait }
import ./rules/attempt { Attempt, Finish }
import ./rules/conductor { Conductor }
import ./rules/lines { Line }
import ./rules/logbook { Logbook }
import ./rules/nights { Night, staircases_of }
import ./rules/passengers { Tally }
import ./rules/ride { Ride }
import ./rules/staircases { Classic, Staircase, Station }

// Opens the first staircase, and waits for the castle to land at Custard Cross.
pub fn at_first_station(frame_rate: Int = 10) -> BrowserTab {
  tab = open_tab("/")
  tab.press("space")
  wait(100ms)
  tab.set_frame_rate(frame_rate)
  wait(2320ms)
  tab
}

pub fn keep_tapping(tab: BrowserTab, taps: Int, gap: Duration) {
  for _ in 0..taps {
    wait(gap)
    tab.press("space")
  }
}

// Any way that isn't named here is a key.
pub fn press(tab: BrowserTab, way: Str) {
  match way {
    "stage" => tab.click(css(".stage"))
    "button" => tab.click("Squeeze")
    "finger" => tab.tap("Squeeze")
    else => tab.press(way)
  }
}

pub fn verdict_shown(tab: BrowserTab) -> Text { tab.texts(css(".squeeze")).join("") }

pub fn figures(tab: BrowserTab) -> List<Text> {
  tab.texts(css(".figures:not(.times, .standing *) dd"))
}

// The player's time, and then the conductor's.
pub fn times(tab: BrowserTab) -> List<Text> { tab.texts(css(".times:not(.standing *) dd")) }

// This is empty unless a run-up's count is showing.
pub fn count_shown(tab: BrowserTab) -> Text { tab.texts(role(:timer)).join("") }

pub fn announced(tab: BrowserTab) -> Text { tab.texts(role(:status)).join("") }

// Whether a pixel has this color, which is written as in CSS, give or take some rounding.
pub fn is_color(pixel: TestColor, color: Int) -> Bool {
  differences = [pixel.r - (color >> 16), pixel.g - ((color >> 8) & 0xff), pixel.b - (color & 0xff)]
  pixel.a == 255 and differences.all(it => it.abs() <= 8)
}

// A small stage is quicker to paint, so the window is enlarged only for the map.
pub fn small_tab(address: Str = "/", browser: Str = "tab") -> BrowserTab {
  tab = open_tab(address, browser: browser)
  tab.resize(320, 200)
  tab
}

pub fn sit_out_the_ride(tab: BrowserTab) {
  tab.set_frame_rate(4)
  while tab.count(css(".map")) == 0 { wait(1s) }
}

// Sends all of Lemon to the airport, and then gets Raspberry home, and leaves Blueberry aboard.
pub fn after_a_mixed_ride() -> BrowserTab {
  tab = at_first_station(frame_rate: 4)
  keep_tapping(tab, 6, 860ms)

  // The next landing comes 34.3 seconds after the first.
  wait(34300ms - 860ms * 6)
  keep_tapping(tab, 6, 1320ms)
  sit_out_the_ride(tab)
  tab
}

// A ride that a test plays in step with the page's, to know what the page should be showing.
pub type Twin { pub readonly tab: BrowserTab, pub readonly ride: Ride, page_clock: Int = 0 }

// Starts a staircase from the menu.
pub fn Twin.new(tab: BrowserTab, classic: Classic) -> Twin {
  tab.set_frame_rate(4)
  tab.click(css(".departure", showing: classic.title))
  Twin { tab, ride: Ride(classic.staircase()) }
}

// Follows a staircase that the page has just started.
pub fn Twin.joining(tab: BrowserTab, staircase: Staircase) -> Twin {
  tab.set_frame_rate(4)
  Twin { tab, ride: Ride(staircase) }
}

// The page falls behind, until the next `squeeze` or `let_page_catch_up`.
pub fn Twin.tick(edit self) { @ride.tick() }

pub fn Twin.let_page_catch_up(edit self) {
  wait(10ms * (@ride.clock - @page_clock))
  @page_clock = @ride.clock
}

pub fn Twin.squeeze(edit self) {
  @let_page_catch_up()
  @tab.press("space")
  @ride.squeeze()
}

pub fn Twin.pause(edit self) {
  @let_page_catch_up()
  @tab.press("escape")
}

pub fn Twin.carry_on(edit self) {
  @tab.click("Carry on")
  @ride.carry_on()
}

pub fn Twin.wait_ticks(edit self, ticks: Int) {
  for _ in 0..ticks { @tick() }
  @let_page_catch_up()
}

// Waits, with no taps, until the castle has been at this stop for this many ticks.
pub fn Twin.wait_until(edit self, stop: Int, ticks: Int) {
  while @ride.stop < stop or @ride.phase != :calling or @ride.phase_ticks < ticks { @tick() }
  @let_page_catch_up()
}

// Plays to the end of the ride, and taps whenever the doors are open and `taps_now` says so.
pub fn Twin.play_on(edit self, taps_now: fn(Ride) -> Bool) {
  while @ride.phase != :ended {
    if taps_now(@ride) and @ride.phase == :calling { @squeeze() }
    @tick()
  }
}

// Starts a staircase from the menu, and presses Space whenever the conductor would.
pub fn play_well(tab: BrowserTab, classic: Classic) {
  var twin = Twin(tab, classic), conductor = Conductor()
  twin.play_on(ride => conductor.taps_now(ride))
}

// Lemon is flung at Lantern Junction, and Raspberry at Last Orders. The other stops go well.
pub fn play_midnight_with_mishaps(tab: BrowserTab) -> Twin {
  var twin = Twin(tab, :midnight), conductor = Conductor()
  twin.play_on(ride => {
    is_on_beat = conductor.taps_now(ride)
    match ride.stop {
      0 => ride.phase_ticks % Line.lemon.period == 0
      3 => ride.phase_ticks % Line.raspberry.period == 0
      else => is_on_beat
    }
  })

  twin
}

// Phones and tablets held both ways, and windows on both sides of each change of layout.
pub const window_sizes: List<(Int, Int)> = [
  (320, 568),
  (360, 740),
  (500, 500),
  (568, 320),
  (640, 700),
  (660, 600),
  (667, 375),
  (740, 360),
  (768, 1024),
  (844, 390),
  (900, 700),
  (901, 700),
  (1280, 800),
]

pub fn is_in_window(box: BoundingBox, width: Int, height: Int) -> Bool {
  0.0 <= box.x <= F64(width) - box.width and 0.0 <= box.y <= F64(height) - box.height
}

// Taps as the conductor would, to the end of the ride, and waits for the map.
pub fn Twin.conduct(edit self, watching_ticks: Int = 100) {
  var conductor = Conductor(watching_ticks: watching_ticks)
  @play_on(ride => conductor.taps_now(ride))
  sit_out_the_ride(@tab)
}

// Presses one of the closing screen's buttons, once it has woken.
pub fn leave_map(tab: BrowserTab, button: Str) {
  wait(2s)
  tab.click(button)
}

// What the closing screen says of records, and of a ride that didn't count.
pub fn news(tab: BrowserTab) -> Text { tab.texts(css(".news")).join(" ") }

// A ride for each castle that a staircase can have, which is any three towers or more.
pub fn every_castle() -> List<Ride> {
  choices = List.filled_by(32, bits => Line.all.filter(line => (bits >> Int(line)) & 1 == 1))
  choices.filter(lines => lines.size >= 3).map(lines => {
    Ride(Staircase { title: "", seconds: 1, stations: [Station { name: "", lines }] })
  })
}

// What the board says of the night, which is nothing on a classic staircase or off a ride.
pub fn night_on_board(tab: BrowserTab) -> Text { tab.texts(css(".board .night")).join("") }

// Saves a night as if this many of its staircases had been ridden with no taps, as by another tab.
pub fn save_idle_night(tab: BrowserTab, night: Night, finished: Int) {
  finishes = staircases_of(night)[..finished].map(it => {
    Finish { riders: Tally { aboard: it.riders() }, ticks: 100 * it.seconds * it.stations.size }
  })

  logbook = Logbook { latest: Attempt { number: 1, night, finishes }, attempts: 1 }
  tab.store(:local, "logbook", json.encode(logbook))
}

// Starts one of a night's staircases, after no taps on those before it.
pub fn Twin.on_night(tab: BrowserTab, night: Night, leg: Int) -> Twin {
  if leg > 0 { save_idle_night(tab, night, leg) }
  tab.type("Night number", "{night}")
  tab.press("enter")
  Twin.joining(tab, staircases_of(night)[leg])
}

// Each of these maps has an interchange whose lines both climb. The first has three termini, and
// the others have theirs moved down as far as any such map does.
pub const awkward_maps: List<(Night, Int)> = [(6, 0), (23, 1), (67, 2)]
