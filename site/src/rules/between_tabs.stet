// The proof of what becomes of a ride on a night, whatever other tabs do while it's under way. The
// page doesn't import this.
import ./attempt { Attempt, Finish }
import ./logbook { Logbook }
import ./nights { Night }
import ./records { Record }
import ./staircases { Classic }

// All that a tab can do to the logbook. A ride on a classic may make two notes.
pub type Deed = hand_in(Attempt, Finish) | give_up(Attempt) | note(Classic, Record)

type Effect = saved_a_staircase | gave_up_a_night | neither

pub proof fn only_an_undisturbed_ride_counts(
  logbook: Logbook,
  night: Night,
  meanwhile: [Deed],
  finish: Finish,
) {
  require can_start(logbook, night)

  spec story = story_of(logbook, night, meanwhile, finish)

  // A ride that began before a night was given up never brings that night back.
  claim if story.has_given_up_a_night { not story.does_ride_count }

  // Otherwise it counts just if no staircase of any night has been saved since it began.
  claim if not story.has_given_up_a_night {
    story.does_ride_count == not story.has_saved_a_staircase
  }
}

// Any other night has to be given up first.
fn can_start(logbook: Logbook, night: Night) -> Bool {
  is_in_order(logbook) and (logbook.unfinished()?.night else night) == night
}

// This is true of an empty logbook, and every deed keeps it so.
fn is_in_order(logbook: Logbook) -> Bool {
  kept = logbook.latest else return true
  not kept.finishes.is_empty() and kept.number <= logbook.attempts
}

fn carry_out(edit logbook: Logbook, deed: Deed) -> Effect {
  claim if is_in_order(old logbook) { is_in_order(logbook) }

  match deed {
    :hand_in(attempt, finish) => {
      if attempt.is_finished() { return :neither }
      if logbook.hand_in(attempt, finish) is :counted(_, _) { return :saved_a_staircase }
    }
    :give_up(attempt) => {
      was_unfinished = logbook.unfinished() is not none
      logbook.give_up(attempt)
      if was_unfinished and logbook.unfinished() is none { return :gave_up_a_night }
    }
    :note(classic, record) => _ = logbook.note(classic, record)
  }

  :neither
}

data Story { has_saved_a_staircase: Bool, has_given_up_a_night: Bool, does_ride_count: Bool }

// A ride is started, other tabs do these deeds, and the ride is handed in.
fn story_of(at_start: Logbook, night: Night, meanwhile: [Deed], finish: Finish) -> Story {
  require can_start(at_start, night)

  claim result.does_ride_count == not (result.has_saved_a_staircase or result.has_given_up_a_night)

  ride = at_start.attempt_at(night)
  var logbook = at_start, has_saved_a_staircase = false, has_given_up_a_night = false
  for deed in meanwhile {
    invariant if has_saved_a_staircase or has_given_up_a_night {
      has_moved_past(logbook, ride)
    } else {
      logbook.latest == at_start.latest and logbook.attempts == at_start.attempts
    }

    match carry_out(edit logbook, deed) {
      :saved_a_staircase => has_saved_a_staircase = true
      :gave_up_a_night => has_given_up_a_night = true
      :neither => {}
    }
  }

  does_ride_count = logbook.hand_in(ride, finish) is :counted(_, _)
  Story { has_saved_a_staircase, has_given_up_a_night, does_ride_count }
}

// Attempts are numbered in order and only grow, so a logbook never returns to where a ride began.
spec fn has_moved_past(logbook: Logbook, ride: Attempt) -> Bool {
  logbook.attempts >= ride.number
    and if logbook.latest is some(kept) {
      kept.number > ride.number
        or (kept.number == ride.number and kept.finishes.size > ride.finishes.size)
    }
}
