// Plays along with a ride, unless the player has turned the sound off.
import storage
import ../rules/coach { judge_tap }
import ../rules/lines { Line }
import ../rules/ride { Ride }
import ./music { Note, cues, hum_level, squelch, tune_note }
import ./speaker { Speaker }

live saved =
  storage.slot("muted", false, shows_notice: false, on.outside_change: if @is_muted { silence() })

pub live is_muted: Bool = @saved.value

// How far each line's tune has got at this station.
var notes_played = Map<Line, Int>()

pub fn wake() { Speaker.wake() }

pub fn toggle_mute() {
  @saved.set(not @is_muted)
  silence()
}

pub fn silence() {
  stop_hums()
  Speaker.stop_notes()
}

pub fn stop_hums() {
  for line in Line.all { Speaker.hum(line, 0.0) }
}

pub fn hum_along(ride: Ride) {
  for tower in ride.shown_towers() {
    Speaker.hum(tower.line, if @is_muted { 0.0 } else { hum_level(tower) })
  }
}

pub fn play_tick(ride: Ride) {
  if ride.phase_ticks == 0 { @notes_played = Map() }
  for note in cues(ride) { play(note) }
}

// Call this just before the ride is squeezed.
pub fn play_tap(ride: Ride) {
  play(squelch)
  if judge_tap(ride) is some((line, :on_beat)) {
    played = @notes_played.get(line) else 0
    play(tune_note(line, played))
    @notes_played[line] = played + 1
  }
}

fn play(note: Note) {
  if not @is_muted { Speaker.play(note) }
}
