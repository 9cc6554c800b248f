// Weighs pieces and parties by a style. The highest score comes first.

import random { Rng }
import ./budget { Budget }
import ./choices { Choices }
import ./network { Room }
import ./progress { Progress }
import ./routes { Routes }
import ./stocks { GroupPass, Stocks }
import ./style { Style }

pub data Choice { piece: Int, score: F64 }

// `rarity` has, for each piece, how many more times its copies have to double.
pub type Scorer { style: Style, rarity: List<F64> }

pub fn Scorer.new(style: Style, piece_count: Size) -> Scorer {
  Scorer { style, rarity: List.filled(piece_count, 0.0) }
}

// Call this before a piece is first scored, and whenever it's booked or canceled after that.
pub fn Scorer.update_rarity(edit self, progress: Progress, piece: Int) {
  copies = progress.copies_of_piece[piece]
  @rarity[piece] = (F64(copies + progress.needs_of_piece[piece]) / F64(copies)).log2()
}

// The best of a party's choices that are supplied, and urgent enough. `bonus` adds to a piece's
// score.
pub inline fn Scorer.best(
  self,
  choices: Choices,
  routes: Routes,
  party: Int,
  least_urgency: Int,
  edit rng: Rng,
  edit budget: Budget,
  bonus: fn(Int) -> F64,
) -> Choice? {
  var best: Choice? = none
  choices.each_supplied(edit budget, piece => {
    urgency = routes.urgency(party, piece)
    if urgency < least_urgency { return }
    score = @style.distance * F64(urgency)
      + @style.rarity * @rarity[piece]
      + @style.noise * rng.float()
      + bonus(piece)

    if best is some(other) and other.score >= score { return }
    best = Choice { piece, score }
  })

  best
}

// What the groups add to a piece's score for this receiver.
pub inline fn Scorer.group_bonus(
  self,
  stocks: Stocks,
  party: Int,
  piece: Int,
  pass: GroupPass?,
) -> F64 {
  among_groups = if pass is some(:due) { stocks.rarity_among_groups(piece) } else { 0.0 }
  @style.group_rarity * (stocks.rarity_near(party, piece) + among_groups)
}

// A party's priority, from the score of its best piece and the needs that it has left.
pub inline fn Scorer.of_party(self, best_score: F64, needs: Int, room: Room) -> F64 {
  backlog = F64(needs) / F64(room.receives)
  best_score + @style.backlog * backlog + @style.strength * F64(1 + room.sends).log2()
}
