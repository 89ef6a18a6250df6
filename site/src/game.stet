// The ride that's under way, and the clock that drives it.
import ./rules/coach { Verdict, judge_tap }
import ./rules/conductor { Conductor }
import ./rules/ending { Ending }
import ./rules/passengers { tally }
import ./rules/ride { Ride }
import ./rules/service { Service }
import ./rules/staircases { Classic }
import ./rules/sway { ticks_per_second }
import ./saves
import ./sound/band

const tick_ms = 1000.0 / F64(ticks_per_second)
const verdict_ticks = 45
const demonstration = Classic.parfait.staircase()

// After a stall the ride picks up where it was, so that a slow device costs no time at a station.
const longest_gap_ms = 300.0

pub type Screen = menu | riding | paused | closing(Ending)

pub var screen = Screen.menu

// What the player last started.
pub var service = Service.classic(:trifle)
pub var current = Ride(demonstration)
var conductor = Conductor()
pub live score = tally(@current.passengers)

// The part of a tick that has passed since the last whole one.
pub var spare = 0.0
var latest_ms: F64? = none

// The moment up to which the latest run-up has run.
var run_up_ms: F64? = none

// How the latest tap went, for a moment after it.
pub var verdict: Verdict? = none
var squeezed_at = 0

// The ticks since that tap. These go on through a run-up.
pub live quiet_ticks = @current.clock - @squeezed_at

pub fn start(chosen: Service) {
  @service = chosen
  @current = Ride(chosen.staircase())
  @spare = 0.0
  @verdict = none
  @squeezed_at = 0
  resume()
}

pub fn show_menu() {
  @current = Ride(demonstration)
  @conductor = Conductor()
  @screen = :menu
}

pub fn pause() {
  if @screen != :riding { return }
  @screen = :paused
  band.silence()
}

pub fn resume() {
  @current.carry_on()
  @latest_ms = none
  @screen = :riding
  band.wake()
}

// A squeeze lands when it was made, and not at the next frame.
pub fn squeeze(time_ms: F64) {
  if @screen != :riding { return }
  catch_up(time_ms)

  // A press from the end of a run-up may be heard only after the frame that ended it.
  if @current.is_in_run_up() or time_ms < (@run_up_ms else time_ms) { return }
  @verdict = judge_tap(@current).map(((_, judged)) => judged)
  @squeezed_at = @current.clock
  band.play_tap(@current)
  @current.squeeze()
}

task pause_when_away {
  loop {
    await Window.wait_for(["blur", "visibilitychange"])
    pause()
  }
}

// A picture calls this just before it paints, so that what it shows is never a frame old.
pub fn catch_up(now_ms: F64) {
  if @screen == :paused { return }
  gap_ms = now_ms - (@latest_ms else now_ms)
  if gap_ms < 0.0 { return }
  @latest_ms = now_ms
  @spare += min(gap_ms, longest_gap_ms) / tick_ms
  while @spare >= 1.0 {
    @spare -= 1.0
    if @current.is_in_run_up() { @run_up_ms = now_ms - @spare * tick_ms }
    tick()
  }

  if @screen == :riding { band.hum_along(@current) }
}

fn tick() {
  if @screen == :menu and @conductor.taps_now(@current) { @current.squeeze() }

  // A run-up holds the call on a tick whose sounds have already been played.
  is_held = @current.is_in_run_up()
  @current.tick()
  if @screen == :riding and not is_held { band.play_tick(@current) }
  if @current.clock - @squeezed_at > verdict_ticks { @verdict = none }
  if @current.phase == :ended {
    if @screen == :riding { finish() }
    if @screen == :menu { show_menu() }
  }
}

fn finish() {
  band.stop_hums()
  @screen = :closing(saves.enter(@service, @current))
}
