// The sound of each move.
import ./family { Child }
import ./plank { Outcome }
import ./players { Players }
import ./sight { PlankSight, SeenMove, Spotted }

// A note slides from one pitch to another. Times are in seconds, and pitches in hertz.
pub data Note { start: F64, length: F64, from: F64, to: F64 }

const slide_whistle = Note { start: 0.8, length: 0.7, from: 260.0, to: 1300.0 }

pub fn tune_for(move: SeenMove, players: Players) -> List<Note> {
  // A heavier child lands with a lower thump, and a secret one sounds average. Two players
  // can both hear, whoever is looking.
  is_muffled = move.rider.is_hidden and players is :between(_)
  weight = if is_muffled { none } else { move.rider.child?.weight }
  pitch = 440.0 - 30.0 * F64(weight else 5)
  var notes: List<Note> = [Note { start: 0.2, length: 0.18, from: pitch, to: pitch / 2.0 }]
  if not move.settles { return notes }
  if move.plank.outcome.has_risen() { notes.push(slide_whistle) }
  for beat, tone in jingle(move.plank.outcome, players) {
    notes.push(Note { start: 1.5 + 0.14 * F64(beat), length: 0.35, from: tone, to: tone })
  }

  notes
}

// Between two players, a hidden child sounds the same whoever they are, and whoever can see them.
pub proof fn blankets_sound_alike(
  move: SeenMove,
  players: Players,
  other: Child?,
  riders: List<Spotted>,
) {
  require move.rider.is_hidden and players is :between(_)

  spec swapped = SeenMove {
    ..move,
    rider: Spotted { ..move.rider, child: other },
    plank: PlankSight { ..move.plank, riders },
  }

  claim identical(tune_for(move, players), tune_for(swapped, players))
}

fn jingle(outcome: Outcome, players: Players) -> List<F64> {
  :won(team) = outcome else return [196.0, 196.0]
  if players.cheer_for(team) { [523.0, 659.0, 784.0, 1047.0] } else { [392.0, 330.0, 262.0] }
}
