// Plays each move's tune, unless the sound has been turned off.
import browser
import storage
import ./tunes { Note }

live muted = storage.slot("muted", false)
pub live is_on = not @muted.value

var audio: AudioContext? = none

pub fn toggle() { @muted.set(@is_on) }

// A browser allows sound only after a click or a key press, so this is called for your own moves.
pub fn wake() {
  if @is_on and @audio is none and window.supports("AudioContext") { @audio = AudioContext() }
}

pub fn play(notes: [Note]) {
  if @is_on and @audio is some(context) {
    for note in notes { schedule(context, note) }
  }
}

fn schedule(context: AudioContext, note: Note) {
  start = context.current_time + note.start
  end = start + note.length
  tone = OscillatorNode(context, type: :triangle)
  tone.frequency.set_value_at_time(note.from, start)
  tone.frequency.exponential_ramp_to_value_at_time(note.to, end)
  volume = GainNode(context)
  volume.gain.set_value_at_time(0.16, start)
  volume.gain.linear_ramp_to_value_at_time(0.0, end)
  tone.connect(volume)
  volume.connect(context.destination)
  tone.start(start)
  tone.stop(end)
}
