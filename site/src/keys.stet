// The keyboard shortcuts.
import widgets/shortcuts { Command }
import ./plank { Seat, seat_count }
import ./round { PlankIndex }

pub type Shortcut =
  | pick(weight: Int)
  | sit(plank: PlankIndex, seat: Seat)
  | face_down
  | put_back
  | help

pub fn commands() -> List<Command<Shortcut>> {
  var all = List<Command<Shortcut>>()
  for weight in 1..=9 {
    all.push(Command {
      id: :pick(weight),
      label: "Pick a child by weight, such as {weight}",
      keys: "{weight}",
    })
  }

  for plank, letter in ["a", "b", "c"] {
    for seat in 1..=seat_count {
      all.push(Command {
        id: :sit(plank, seat),
        label: "Choose plank A, B or C, and then a seat",
        keys: "{letter} {seat}",
      })
    }
  }

  all.push(Command { id: :face_down, label: "Play face down", keys: "f" })
  all.push(Command { id: :put_back, label: "Put the child back", keys: "escape" })
  all.push(Command { id: :help, label: "Show these rules", keys: "?" })
  all
}

// The help has room for just one weight and one seat.
pub fn examples() -> List<Command<Shortcut>> {
  commands().filter(command => command.id is :pick(7) | :sit(0, 5) | :face_down | :put_back | :help)
}
