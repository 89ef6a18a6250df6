// Playing a ride in the page, to the tick.
import test_tabs { BrowserTab, css, wait }
import ../rules/conductor { Conductor }
import ../rules/lines { Line }
import ../rules/nights { Night, staircases_of }
import ../rules/ride { Ride }
import ../rules/staircases { Classic, Staircase }
import ./saved { save_idle_night }
import ./tabs { at_first_station, keep_tapping, sit_out_the_ride }

// A ride that a test plays in step with the page's, to know what the page should be showing.
pub type Twin { pub readonly tab: BrowserTab, pub readonly ride: Ride, page_clock: Int = 0 }

// Starts a staircase from the menu.
pub fn Twin.new(tab: BrowserTab, classic: Classic) -> Twin {
  tab.set_frame_rate(4)
  tab.click(css(".departure", showing: classic.title))
  Twin { tab, ride: Ride(classic.staircase()) }
}

// Follows a staircase that the page has just started.
pub fn Twin.joining(tab: BrowserTab, staircase: Staircase) -> Twin {
  tab.set_frame_rate(4)
  Twin { tab, ride: Ride(staircase) }
}

// Starts one of a night's staircases, after no taps on those before it.
pub fn Twin.on_night(tab: BrowserTab, night: Night, leg: Int) -> Twin {
  if leg > 0 { save_idle_night(tab, night, leg) }
  tab.type("Night number", "{night}")
  tab.press("enter")
  Twin.joining(tab, staircases_of(night)[leg])
}

// The page falls behind, until the next `squeeze` or `let_page_catch_up`.
pub fn Twin.tick(edit self) { @ride.tick() }

pub fn Twin.let_page_catch_up(edit self) {
  wait(10ms * (@ride.clock - @page_clock))
  @page_clock = @ride.clock
}

pub fn Twin.squeeze(edit self) {
  @let_page_catch_up()
  @tab.press("space")
  @ride.squeeze()
}

pub fn Twin.pause(edit self) {
  @let_page_catch_up()
  @tab.press("escape")
}

pub fn Twin.carry_on(edit self) {
  @tab.click("Carry on")
  @ride.carry_on()
}

pub fn Twin.wait_ticks(edit self, ticks: Int) {
  for _ in 0..ticks { @tick() }
  @let_page_catch_up()
}

// Waits, with no taps, until the castle has been at this stop for this many ticks.
pub fn Twin.wait_until(edit self, stop: Int, ticks: Int) {
  while @ride.stop < stop or @ride.phase != :calling or @ride.phase_ticks < ticks { @tick() }
  @let_page_catch_up()
}

// Plays to the end of the ride, and taps whenever the doors are open and `taps_now` says so.
pub fn Twin.play_on(edit self, taps_now: fn(Ride) -> Bool) {
  while @ride.phase != :ended {
    if taps_now(@ride) and @ride.phase == :calling { @squeeze() }
    @tick()
  }
}

// Starts a staircase from the menu, and presses Space whenever the conductor would.
pub fn play_well(tab: BrowserTab, classic: Classic) {
  var twin = Twin(tab, classic), conductor = Conductor()
  twin.play_on(ride => conductor.taps_now(ride))
}

// Lemon is flung at Lantern Junction, and Raspberry at Last Orders. The other stops go well.
pub fn play_midnight_with_mishaps(tab: BrowserTab) -> Twin {
  var twin = Twin(tab, :midnight), conductor = Conductor()
  twin.play_on(ride => {
    is_on_beat = conductor.taps_now(ride)
    match ride.stop {
      0 => ride.phase_ticks % Line.lemon.period == 0
      3 => ride.phase_ticks % Line.raspberry.period == 0
      else => is_on_beat
    }
  })

  twin
}

// Taps as the conductor would, to the end of the ride, and waits for the map.
pub fn Twin.conduct(edit self, watching_ticks: Int = 100) {
  var conductor = Conductor(watching_ticks: watching_ticks)
  @play_on(ride => conductor.taps_now(ride))
  sit_out_the_ride(@tab)
}

// Sends all of Lemon to the airport, and then gets Raspberry home, and leaves Blueberry aboard.
pub fn after_a_mixed_ride() -> BrowserTab {
  tab = at_first_station(frame_rate: 4)
  keep_tapping(tab, 6, 860ms)

  // The next landing comes 34.3 seconds after the first.
  wait(34300ms - 860ms * 6)
  keep_tapping(tab, 6, 1320ms)
  sit_out_the_ride(tab)
  tab
}
