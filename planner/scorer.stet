// Weighs pieces and parties by a style. The highest score comes first.

import random { Rng }
import ./progress { Progress }
import ./network { Room }
import ./stocks { GroupPass, Stocks }
import ./style { Style }

// `rarity` has, for each piece, how many more times its copies have to double.
pub type Scorer { style: Style, rarity: List<F64> }

pub fn Scorer.new(style: Style, piece_count: Size) -> Scorer {
  Scorer { style, rarity: List.filled(piece_count, 0.0) }
}

// Call this before a piece is first scored, and whenever it's booked or canceled after that.
pub fn Scorer.update_rarity(edit self, progress: Progress, piece: Int) {
  copies = progress.copies_of_piece[piece]
  @rarity[piece] = (F64(copies + progress.needs_of_piece[piece]) / F64(copies)).log2()
}

pub inline fn Scorer.of_piece(self, piece: Int, urgency: Int, edit rng: Rng) -> F64 {
  @style.distance * F64(urgency) + @style.rarity * @rarity[piece] + @style.noise * rng.float()
}

// What the groups add to a piece's score for this receiver.
pub inline fn Scorer.group_bonus(
  self,
  stocks: Stocks,
  party: Int,
  piece: Int,
  pass: GroupPass?,
) -> F64 {
  among_groups = if pass is some(:due) { stocks.rarity_among_groups(piece) } else { 0.0 }
  @style.group_rarity * (stocks.rarity_near(party, piece) + among_groups)
}

// A party's priority, from the score of its best piece and the needs that it has left.
pub inline fn Scorer.of_party(self, best_score: F64, needs: Int, room: Room) -> F64 {
  backlog = F64(needs) / F64(room.receives)
  best_score + @style.backlog * backlog + @style.strength * F64(1 + room.sends).log2()
}
