// The ride that's under way, and the clock that drives it.
import ./rules/ride { Ride }
import ./rules/sway { ticks_per_second }

const tick_ms = 1000.0 / F64(ticks_per_second)

// After a stall the ride picks up where it was, so that a slow device costs no time at a station.
const longest_gap_ms = 250.0

pub var current = Ride(:trifle)

// The part of a tick that has passed since the last whole one.
pub var spare = 0.0
var latest_ms: F64? = none

task keep_time {
  loop { catch_up(await Window.next_frame()) }
}

fn catch_up(now_ms: F64) {
  gap_ms = now_ms - (@latest_ms else now_ms)
  if gap_ms < 0.0 { return }
  @latest_ms = now_ms
  @spare += min(gap_ms, longest_gap_ms) / tick_ms
  while @spare >= 1.0 {
    @spare -= 1.0
    @current.tick()
  }
}

// A squeeze lands when it was made, and not at the next frame.
pub fn squeeze(time_ms: F64) {
  catch_up(time_ms)
  @current.squeeze()
}
