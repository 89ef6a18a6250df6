// Which screen is showing, and the ride that's on it.
import ./demonstration
import ./ride_clock
import ./rules/ending { Ending }
import ./rules/last_tap { LastTap }
import ./rules/passengers { tally }
import ./rules/ride { Ride }
import ./rules/service { Service }
import ./saves
import ./sound/band

pub type Screen = menu | riding | paused | closing(Ending)

pub var screen = Screen.menu

// What the player last started.
pub var service = Service.classic(:trifle)

// This goes on ticking once it has ended, which moves the riders on the closing map.
pub var current = Ride(demonstration.staircase)
pub live score = tally(@current.passengers)
pub var last_tap = LastTap {}

pub fn start(chosen: Service) {
  @service = chosen
  @current = Ride(chosen.staircase())
  @last_tap = LastTap {}
  ride_clock.begin_ride()
  resume()
}

pub fn show_menu() {
  @current = demonstration.restart()
  @screen = :menu
}

pub fn pause() {
  if @screen != :riding { return }
  @screen = :paused
  band.silence()
}

task pause_when_away {
  loop {
    await Window.wait_for(["blur", "visibilitychange"])
    pause()
  }
}

pub fn resume() {
  @current.carry_on()
  ride_clock.skip_pause()
  @screen = :riding
  band.wake()
}

// A squeeze lands when it was made, and not at the next frame.
pub fn squeeze(time_ms: F64) {
  if @screen != :riding { return }
  catch_up(time_ms)
  if @current.is_in_run_up() or ride_clock.is_before_run_up_ended(time_ms) { return }
  @last_tap = LastTap(@current)
  band.play_tap(@current)
  @current.squeeze()
}

// A picture calls this just before it paints, so that what it shows is never a frame old.
pub fn catch_up(now_ms: F64) {
  if @screen == :paused or ride_clock.is_past(now_ms) { return }
  ride_clock.advance_to(now_ms)
  while ride_clock.take_tick(@current.is_in_run_up()) { tick() }
  if @screen == :riding { band.hum_along(@current) }
}

fn tick() {
  if @screen == :menu and demonstration.taps_now(@current) { @current.squeeze() }

  // A run-up holds the call on a tick whose sounds have already been played.
  is_held = @current.is_in_run_up()
  @current.tick()
  if @screen == :riding and not is_held { band.play_tick(@current) }
  if @current.phase == :ended {
    if @screen == :riding { finish() }
    if @screen == :menu { show_menu() }
  }
}

fn finish() {
  band.stop_hums()
  @screen = :closing(saves.enter(@service, @current))
}
