// Who is playing: you and a rival, or two people who pass the device between them.
import json { Json }
import unicode { name_key }
import ./family { Team }
import ./rival { Captain }

pub type Players = against(Captain) | between(Pair)
pub Players is Json

// Whether a team's wins get the happy tune and the confetti.
pub fn Players.cheer_for(self, team: Team) -> Bool { team == :red or self is :between(_) }

const longest_name = 12

pub type Pair { pub readonly red: Text, pub readonly blue: Text }
  claim name_key(@red) != name_key(@blue)

pub Pair is Json

// Returns none if the names match, ignoring case.
pub fn Pair.from_typed(red: Str, blue: Str) -> Pair? {
  (red_name, blue_name) = (tidy(red, "Red"), tidy(blue, "Blue"))
  if name_key(red_name) == name_key(blue_name) { return none }
  Pair { red: red_name, blue: blue_name }
}

// What a name's field keeps of this. The spaces at a name's ends don't count toward its length.
pub fn cut_to_fit(typed: Str) -> Text {
  name = unicode.trim(typed)
  if unicode.grapheme_count(name) <= longest_name { return typed }
  unicode.first_graphemes(name, longest_name)
}

fn tidy(typed: Str, if_blank: Str) -> Text {
  kept = cut_to_fit(typed)
  name = unicode.trim(kept)
  if name.is_empty() { if_blank } else { name }
}

pub fn Pair.name_of(self, team: Team) -> Str {
  if team == :red { @red } else { @blue }
}

const red_key = name_key("Red")
const blue_key = name_key("Blue")

// What New game offers after this pair has played. Red leads, so they usually swap colors.
pub fn Pair.rematch(self) -> Pair {
  // Nobody is offered a color that their name contradicts.
  claim name_key(result.red) != blue_key and name_key(result.blue) != red_key

  // They're the same two names, which stay as they were only if a swap would have done that.
  spec would_clash = name_key(@blue) == blue_key or name_key(@red) == red_key
  claim if would_clash { result == self } else { result.red == @blue and result.blue == @red }

  if name_key(@blue) == blue_key or name_key(@red) == red_key { return self }
  Pair { red: @blue, blue: @red }
}

// `winner` is none for a draw.
pub data PairResult { pair: Pair, winner: Team? }
pub PairResult is Json

// A pair's record, by the colors that they have now.
pub data Tally { red_wins: Int, blue_wins: Int, draws: Int }

pub fn Pair.tally(self, results: [PairResult]) -> Tally {
  // A win goes to the one who had the winner's name, if the other had the loser's.
  claim result.red_wins == results.count(past => beat(past, @red, @blue))
  claim result.blue_wins == results.count(past => beat(past, @blue, @red))

  // Each picnic that these two played is counted once, and nobody else's is.
  claim result.red_wins + result.blue_wins + result.draws
    == results.count(past => took_part(past, @red) and took_part(past, @blue))

  var tally = Tally { red_wins: 0, blue_wins: 0, draws: 0 }
  for past in results {
    reds_team = @red_played_for(past.pair) else continue
    match past.winner {
      none => tally.draws += 1
      some(team) if team == reds_team => tally.red_wins += 1
      else => tally.blue_wins += 1
    }
  }

  tally
}

// The team that today's red had in an earlier pair, or none if that wasn't the same two people.
fn Pair.red_played_for(self, earlier: Pair) -> Team? {
  Team.all.first_where(
    team => name_key(earlier.name_of(team)) == name_key(@red)
      and name_key(earlier.name_of(team.other())) == name_key(@blue)
  )
}

spec fn beat(past: PairResult, winner: Str, loser: Str) -> Bool {
  (red, blue) = (name_key(past.pair.red), name_key(past.pair.blue))
  (past.winner == :red and red == name_key(winner) and blue == name_key(loser))
    or (past.winner == :blue and blue == name_key(winner) and red == name_key(loser))
}

spec fn took_part(past: PairResult, name: Str) -> Bool {
  name_key(past.pair.red) == name_key(name) or name_key(past.pair.blue) == name_key(name)
}
