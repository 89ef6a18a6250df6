// The player's latest tap, as the button and the line under the stage remember it.
import ./coach { Verdict, judge_tap }
import ./ride { Ride }

const verdict_ticks = 45

// `clock` is the ride's. Until there has been a tap, the ride's start stands in for one.
pub data LastTap { clock: Int = 0, verdict: Verdict? = none }

// Call this just before the ride is squeezed.
pub fn LastTap.new(ride: Ride) -> LastTap {
  LastTap { clock: ride.clock, verdict: judge_tap(ride).map(((_, verdict)) => verdict) }
}

// These go on through a run-up.
pub fn LastTap.ticks_ago(self, ride: Ride) -> Int { ride.clock - @clock }

// A verdict shows only for a moment.
pub fn LastTap.verdict_to_show(self, ride: Ride) -> Verdict? {
  if @ticks_ago(ride) <= verdict_ticks { @verdict } else { none }
}
