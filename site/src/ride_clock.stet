// Turns the browser's milliseconds into a ride's ticks.
import ./rules/sway { ticks_per_second }

const tick_ms = 1000.0 / F64(ticks_per_second)

// After a stall the ride picks up where it was, so that a slow device costs no time at a station.
const longest_gap_ms = 300.0

// The part of a tick that has passed since the last whole one.
pub var spare = 0.0
var latest_ms: F64? = none

// The moment up to which the latest run-up has run.
var run_up_ms: F64? = none

pub fn begin_ride() { @spare = 0.0 }

// No time counts until the next moment that it's advanced to.
pub fn skip_pause() { @latest_ms = none }

pub fn is_past(time_ms: F64) -> Bool { time_ms < (@latest_ms else time_ms) }

// A press from the end of a run-up may be heard only after the frame that ended it.
pub fn is_before_run_up_ended(time_ms: F64) -> Bool { time_ms < (@run_up_ms else time_ms) }

pub fn advance_to(now_ms: F64) {
  @spare += min(now_ms - (@latest_ms else now_ms), longest_gap_ms) / tick_ms
  @latest_ms = now_ms
}

// Uses up a tick of the time that has passed, or returns false if there isn't a whole one left.
pub fn take_tick(is_in_run_up: Bool) -> Bool {
  if @spare < 1.0 { return false }
  @spare -= 1.0
  if is_in_run_up and @latest_ms is some(now_ms) { @run_up_ms = now_ms - @spare * tick_ms }
  true
}
