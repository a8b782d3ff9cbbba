// The positions that several tests start from. Each is a list of moves at lunch, with this deal:
// - Red has Dot 1, Kay 4, Remy 6, Hana 8, Hugo 8 and Theo 9. That's you, or Ann.
// - Blue has Dex 1, Bea 2, Mina 3, Kit 4, Otto 5 and Tess 9. That's the rival, or Ben.
// Plank 0 is Ned's, whose load is 40. Plank 1 is Raj's, with 50, and plank 2 is Gus's, with 60.
import ./picnic { Picnic }
import ./round { Move, Round }
import ./rounds { after, hide, show }

pub const usual_seed = 3

pub fn lunch_after(moves: [Move]) -> Round { after(Picnic(usual_seed).round, moves) }

// Blue has lost Gus, and got Dex and Tess back. It's blue's turn.
pub fn gus_is_lost() -> List<Move> {
  [show(:dot, 2, 3), show(:dex, 2, 2), show(:kay, 2, 4), show(:tess, 2, 1), show(:remy, 2, 5)]
}

// Gus is still down, so red has got Dot, Kay and Remy back, and blue Dex and Bea.
pub fn gus_is_full() -> List<Move> {
  [show(:remy, 2, 1), show(:bea, 2, 2), show(:kay, 2, 3), show(:dex, 2, 4), show(:dot, 2, 5)]
}

// Kay and Otto have each lifted 20, and come back.
pub fn ned_is_tied() -> List<Move> { [show(:kay, 0, 5), show(:otto, 0, 4)] }

// Everyone is back in a hand, and only Raj's plank is open.
pub fn ned_is_tied_and_gus_is_full() -> List<Move> {
  ned_is_tied()
    + [show(:dot, 2, 5), show(:dex, 2, 4), show(:kay, 2, 3), show(:bea, 2, 2), show(:theo, 2, 1)]
}

// Bea is hidden in seat 5, so for all that red knows, Remy in seat 4 could end it in any way.
pub fn gus_has_one_seat_left() -> List<Move> {
  [show(:dot, 2, 1), show(:dex, 2, 3), show(:kay, 2, 2), hide(:bea, 2, 5)]
}

// Only Gus is still down, and Grandma would have red win him with Theo in seat 4.
pub fn theo_would_win_gus() -> List<Move> {
  [show(:hana, 0, 5), show(:tess, 1, 5), show(:kay, 1, 2), show(:otto, 2, 5)]
}

// Red's hand is empty, and blue has just Kit. Three blankets are down, and every plank is open.
pub fn all_but_kit() -> List<Move> {
  [
    show(:dot, 0, 4), show(:dex, 0, 3), show(:kay, 0, 2), hide(:tess, 0, 1), show(:theo, 1, 1),
    show(:bea, 1, 4), show(:remy, 1, 2), hide(:otto, 1, 3), show(:hana, 2, 1), show(:mina, 2, 4),
    hide(:hugo, 2, 2),
  ]
}

// Both hands are empty, and nobody has lifted an uncle.
pub fn everyone_is_seated() -> List<Move> { all_but_kit() + [show(:kit, 2, 3)] }

// The rest are moments of one round, in order.

// From seat 4, Hana would win Gus and send Dex and Bea back.
pub fn hana_would_win_gus() -> List<Move> {
  [show(:dot, 2, 1), show(:dex, 2, 2), show(:theo, 2, 3), show(:bea, 2, 5)]
}

pub fn dex_and_bea_are_back() -> List<Move> { hana_would_win_gus() + [show(:hana, 2, 4)] }

pub fn dex_is_seated_again() -> List<Move> { dex_and_bea_are_back() + [show(:dex, 0, 1)] }

// Red has won Ned too, so Dex and Bea have come back twice.
pub fn red_has_just_hugo() -> List<Move> {
  dex_is_seated_again() + [show(:kay, 0, 2), show(:bea, 0, 3), show(:remy, 0, 5), show(:mina, 1, 1)]
}

// Blue holds Dex, Bea, Kit, Otto and Tess.
pub fn red_has_run_out() -> List<Move> { red_has_just_hugo() + [show(:hugo, 1, 2)] }

// It's blue's turn again.
pub fn blue_has_played_on() -> List<Move> { red_has_run_out() + [show(:dex, 1, 3)] }

// Blue has won Raj, and sent Hugo back. That leaves red ahead, by 100 to 50.
pub fn lunch_is_over() -> List<Move> { blue_has_played_on() + [show(:tess, 1, 4)] }
