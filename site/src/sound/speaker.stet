// Makes the sounds, with the browser's Web Audio.
import browser
import ../rules/lines { Line }
import ./music { Note, hum_pitch }

pub port Speaker {
  // A browser allows sound only after a press, so call this from one.
  wake()
  play(note: Note)

  // Cuts off for good every note that's sounding, or is waiting out its delay.
  stop_notes()
  hum(line: Line, level: F64)
}

const hum_volume = 0.2

// Notes that are stopped fade for this many seconds, so that there's no click.
const fade = 0.02

var audio: AudioContext? = none
var hum_gains: List<GainNode> = []

// Every note since the last were stopped goes through this.
var notes_gain: GainNode? = none

pub data WebSpeaker {}

pub WebSpeaker is Speaker {
  fn wake(self) { wake_audio() }

  fn play(self, note: Note) { play_note(note) }

  fn stop_notes(self) { fade_notes() }

  fn hum(self, line: Line, level: F64) { set_hum(line, level) }
}

fn wake_audio() {
  if @audio is some(context) {
    if context.state != :running { resume(context) }
  } else if window.supports("AudioContext") {
    context = AudioContext()
    @audio = context
    @hum_gains = Line.all.map(line => start_hum(context, line))
  }
}

// A browser that refuses just leaves the game silent.
action resume(context: AudioContext) {
  restart if running

  await context.resume() catch _ {}
}

fn frequency(pitch: Int) -> F64 { 261.63 * (F64(pitch) / 12.0).exp2() }

fn start_hum(context: AudioContext, line: Line) -> GainNode {
  tone = OscillatorNode(context, frequency: frequency(hum_pitch(line)), type: :triangle)
  volume = GainNode(context, gain: 0.0)
  tone.connect(volume)
  volume.connect(context.destination)
  tone.start()
  volume
}

fn set_hum(line: Line, level: F64) {
  context = @audio else return
  @hum_gains[Int(line)].gain.set_target_at_time(hum_volume * level, context.current_time, 0.015)
}

fn play_note(note: Note) {
  context = @audio else return
  (shape, loudness) = match note.voice {
    :chime => (OscillatorType.triangle, 0.16)
    :brass => (OscillatorType.sawtooth, 0.11)
    :squelch => (OscillatorType.sine, 0.22)
  }

  start = context.current_time + note.delay
  end = start + note.length
  tone = OscillatorNode(context, type: shape)
  tone.frequency.set_value_at_time(frequency(note.pitch), start)
  if note.voice == :squelch {
    tone.frequency.exponential_ramp_to_value_at_time(frequency(note.pitch - 14), end)
  }

  volume = GainNode(context, gain: 0.0)
  volume.gain.set_value_at_time(0.0, start)
  volume.gain.linear_ramp_to_value_at_time(loudness, start + 0.01)
  volume.gain.exponential_ramp_to_value_at_time(0.004, end)
  tone.connect(volume)
  volume.connect(way_out_for_notes(context))
  tone.start(start)
  tone.stop(end)
}

fn way_out_for_notes(context: AudioContext) -> GainNode {
  if @notes_gain is some(volume) { return volume }
  volume = GainNode(context)
  volume.connect(context.destination)
  @notes_gain = volume
  volume
}

fn fade_notes() {
  volume = @notes_gain else return
  now = volume.context.current_time
  volume.gain.set_value_at_time(1.0, now)
  volume.gain.linear_ramp_to_value_at_time(0.0, now + fade)
  @notes_gain = none
}
