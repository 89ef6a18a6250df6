// What there is to hear. Pitches are in semitones above middle C.
import ../rules/castle { Tower }
import ../rules/lines { Line }
import ../rules/ride { Ride }
import ../rules/sway { ticks_per_second }

pub type Voice = chime | brass | squelch

// Its times are in seconds.
pub data Note { voice: Voice, pitch: Int, delay: F64 = 0.0, length: F64 = 0.3 }

// A taller tower hums lower, and together they make a chord.
pub table hum_pitch(line: Line) -> Int {
  :raspberry => -5
  :blueberry => 0
  :lemon     => 4
  :grape     => 7
  :mint      => 12
}

// From 0 to 1. A hum grows with the swing, and swells on each beat, so that it can be tapped to.
pub fn hum_level(tower: Tower) -> F64 {
  min(tower.sway.swing(), 1.0).pow(1.5) * (0.25 + 0.75 * max(tower.sway.timing(), 0.0).powi(3))
}

// In order, these begin "I Do Like to Be Beside the Seaside", "My Bonnie Lies over the Ocean",
// "When the Saints Go Marching In", "Twinkle, Twinkle, Little Star" and "Pop Goes the Weasel".
fn tune(line: Line) -> List<Int> {
  match line {
    :raspberry => [19, 21, 19, 16, 14, 12, 11, 12, 19, 19]
    :blueberry => [7, 16, 14, 12, 14, 12, 9, 7, 4]
    :lemon => [12, 16, 17, 19, 12, 16, 17, 19, 16, 12, 16, 14]
    :grape => [12, 12, 19, 19, 21, 21, 19, 17, 17, 16, 16, 14, 14, 12]
    :mint => [12, 12, 14, 14, 16, 19, 16, 12, 21, 14, 17, 16, 12]
  }
}

pub const squelch = Note { voice: :squelch, pitch: -3, length: 0.16 }

// Each tap on a tower's beat plays the next note of its tune.
pub fn tune_note(line: Line, notes_played: Int) -> Note {
  pitches = tune(line)
  Note { voice: :chime, pitch: pitches[notes_played % pitches.size], length: 0.55 }
}

// The sounds that begin on the ride's latest tick.
pub fn cues(ride: Ride) -> List<Note> {
  flung = ride.passengers.filter(it => it.exit?.tick == ride.clock)
  flung.flat_map(it => if it.fate() == :home { hooray() } else { sad_trombone() })
    + station_cues(ride)
}

fn hooray() -> List<Note> { phrase(:chime, [24, 28, 31, 36], 0.05) }

fn sad_trombone() -> List<Note> { phrase(:brass, [-2, -3, -4, -5], 0.2) }

fn station_cues(ride: Ride) -> List<Note> {
  if ride.phase == :calling and ride.ticks_left() == 4 * ticks_per_second {
    return phrase(:chime, [27, 27, 27], 0.09)
  }

  if ride.phase_ticks > 0 { return [] }
  match ride.phase {
    :flopping => phrase(:squelch, [2, -2, -6], 0.76)
    :calling => [Note { ..squelch, pitch: -8, length: 0.4 }] + phrase(:chime, [19, 16], 0.2)
    :leaving => []
    :ended if ride.passengers.all(it => it.fate() == :home) =>
      phrase(:brass, [0, 4, 7, 12, 7, 12, 16], 0.14)
    :ended => phrase(:chime, [19, 16, 14, 12], 0.22)
  }
}

fn phrase(voice: Voice, pitches: [Int], gap: F64) -> List<Note> {
  List.filled_by(pitches.size, i => Note { voice, pitch: pitches[i], delay: gap * F64(i) })
}
