// The sound of each move.
import ./plank { Outcome }
import ./scene { SeenMove }

// A note slides from one pitch to another. Times are in seconds, and pitches in hertz.
pub data Note { start: F64, length: F64, from: F64, to: F64 }

const slide_whistle = Note { start: 0.8, length: 0.7, from: 260.0, to: 1300.0 }

pub fn tune_for(move: SeenMove) -> List<Note> {
  // A heavier child lands with a lower thump, and a secret one sounds average.
  pitch = 440.0 - 30.0 * F64(move.rider.child?.weight else 5)
  var notes: List<Note> = [Note { start: 0.2, length: 0.18, from: pitch, to: pitch / 2.0 }]
  if not move.settles { return notes }
  if move.plank.outcome.has_risen() { notes.push(slide_whistle) }
  for beat, tone in jingle(move.plank.outcome) {
    notes.push(Note { start: 1.5 + 0.14 * F64(beat), length: 0.35, from: tone, to: tone })
  }

  notes
}

table jingle(outcome: Outcome) -> List<F64> {
  :won(:you)   => [523.0, 659.0, 784.0, 1047.0]
  :won(:rival) => [392.0, 330.0, 262.0]
  else         => [196.0, 196.0]
}
