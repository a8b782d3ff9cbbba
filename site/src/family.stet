// Everyone who came to the picnic.
import json { Json }

// Against a rival, you're red and the rival is blue.
pub type Team = red | blue

// Saves have these words from before two people could play.
pub Team is Json {
  red as "you"
  blue as "rival"
}

pub table Team.other(self) -> Team {
  :red  => :blue
  :blue => :red
}

claim every team: Team { team.other() != team }

pub type Weight = Int where 1 <= it <= 9

// The deck is nine pairs of twins, so there are two cards of each weight.
pub table Child | title: Str | weight: Weight {
  dot           | "Dot"      | 1
  dex           | "Dex"      | 1
  bea           | "Bea"      | 2
  bo            | "Bo"       | 2
  mina          | "Mina"     | 3
  milo          | "Milo"     | 3
  kay           | "Kay"      | 4
  kit           | "Kit"      | 4
  opal          | "Opal"     | 5
  otto          | "Otto"     | 5
  rosa          | "Rosa"     | 6
  remy          | "Remy"     | 6
  juno          | "Juno"     | 7
  jude          | "Jude"     | 7
  hana          | "Hana"     | 8
  hugo          | "Hugo"     | 8
  tess          | "Tess"     | 9
  theo          | "Theo"     | 9
}

pub Child is Json

// An uncle's load is the lift that raises him, and also what he scores.
pub table Uncle | title: Str | load: Int {
  ned           | "Ned"      | 40
  raj           | "Raj"      | 50
  gus           | "Gus"      | 60
  lou           | "Lou"      | 45
  kofi          | "Kofi"     | 55
  bruno         | "Bruno"    | 65
  wen           | "Wen"      | 48
  sal           | "Sal"      | 58
  magnus        | "Magnus"   | 70
}

test "the deck has two children of each weight" {
  weight = each(1..=9)
  expect Child.all.count(child => child.weight == weight) == 2
}
