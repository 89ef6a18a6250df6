// Playing a ride in the page, to the tick.
import test_tabs { BrowserTab, css, wait }
import ../rules/conductor { Conductor }
import ../rules/lines { Line }
import ../rules/nights { Night, staircases_of }
import ../rules/ride { Ride }
import ../rules/staircases { Classic, Staircase }
import ./rides { tick_until }
import ./saved { save_idle_night }
import ./screen { is_at_map }

// A ride that a test plays in step with the page's, to know what the page should be showing.
pub type Twin {
  pub readonly tab: BrowserTab,
  pub readonly ride: Ride,
  conductor: Conductor = Conductor(),
  page_clock: Int = 0,
}

// Starts a staircase from the menu. If it's conducted, that's after watching for `watching_ticks`.
pub fn Twin.new(tab: BrowserTab, classic: Classic, watching_ticks: Int = 100) -> Twin {
  tab.set_frame_rate(4)
  tab.click(css(".departure", showing: classic.title))
  Twin {
    tab,
    ride: Ride(classic.staircase()),
    conductor: Conductor(watching_ticks: watching_ticks),
  }
}

// Follows a staircase that the page has just started.
pub fn Twin.joining(tab: BrowserTab, staircase: Staircase) -> Twin {
  tab.set_frame_rate(4)
  Twin { tab, ride: Ride(staircase) }
}

// Starts one of a night's staircases, after no taps on those before it.
pub fn Twin.on_night(tab: BrowserTab, night: Night, leg: Int) -> Twin {
  if leg > 0 { save_idle_night(tab, night, leg) }
  tab.type("Night number", "{night}")
  tab.press("enter")
  Twin.joining(tab, staircases_of(night)[leg])
}

// The page falls behind, until the next `squeeze` or `let_page_catch_up`.
pub fn Twin.tick(edit self) { @ride.tick() }

pub fn Twin.let_page_catch_up(edit self) {
  wait(10ms * (@ride.clock - @page_clock))
  @page_clock = @ride.clock
}

pub fn Twin.squeeze(edit self) {
  @let_page_catch_up()
  @tab.press("space")
  @ride.squeeze()
}

pub fn Twin.pause(edit self) {
  @let_page_catch_up()
  @tab.press("escape")
}

pub fn Twin.carry_on(edit self) {
  @tab.click("Carry on")
  @ride.carry_on()
}

pub fn Twin.wait_ticks(edit self, ticks: Int) {
  for _ in 0..ticks { @tick() }
  @let_page_catch_up()
}

// Waits, with no taps, until the castle has been at this stop for this many ticks.
pub fn Twin.wait_until(edit self, stop: Int, ticks: Int) {
  tick_until(edit @ride, stop, ticks)
  @let_page_catch_up()
}

// Once the castle is at this stop, taps after each gap of this many ticks, until it has made this
// many taps or the doors have closed.
pub fn Twin.tap_steadily(edit self, stop: Int, gap: Int, taps: Int = Int.max_value()) {
  @wait_until(stop, 0)
  for _ in 0..taps {
    @wait_ticks(gap)
    if @ride.phase != :calling { return }
    @squeeze()
  }
}

// Presses Space whenever the conductor would, until `is_done`. At a stop that has a line in
// `mishaps`, it keeps that line's tempo instead.
pub fn Twin.conduct_until(edit self, is_done: fn(Ride) -> Bool, mishaps: [Line?] = []) {
  while not is_done(@ride) {
    var is_tapping = @conductor.taps_now(@ride)
    if mishaps.get(@ride.stop) is some(some(line)) {
      is_tapping = @ride.phase == :calling and @ride.phase_ticks % line.period == 0
    }

    if is_tapping { @squeeze() }
    @tick()
  }

  @let_page_catch_up()
}

// Conducts the rest of the ride, and leaves the page at the first moment of its closing screen.
pub fn Twin.conduct(edit self, mishaps: [Line?] = []) {
  @conduct_until(ride => ride.phase == :ended, mishaps: mishaps)
  expect is_at_map(@tab)
}

// Leaves the page at that moment too, with no more taps.
pub fn Twin.sit_out(edit self) {
  while @ride.phase != :ended { @tick() }
  @let_page_catch_up()
  expect is_at_map(@tab)
}
