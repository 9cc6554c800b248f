// Takes the moves that lead to no need out of a timing, which leaves only those along links that
// could help. Only proofs use this.

import ./network { Network }
import ./timing { Move, Timing, fits }

// The receiver needs the piece or passes it on.
pub spec fn has_use(network: Network, timing: Timing, move: Move) -> Bool {
  (network.pieces.get(move.piece) is some(piece)
      and any needer in piece.needers { needer.party == move.to })
    or any later in timing.moves { later.from == move.to and later.piece == move.piece }
}

pub spec fn solves_without_waste(network: Network, timing: Timing) -> Bool {
  timing.solves(network) and every move in timing.moves { has_use(network, timing, move) }
}

pub spec fn trimmed(network: Network, timing: Timing) -> Timing {
  decreases timing.moves.size
  claim result.length == timing.length

  at = timing.moves.find_where(move => not has_use(network, timing, move)) else return timing
  trimmed(network, without(timing, at))
}

spec fn without(timing: Timing, at: Int) -> Timing {
  if not 0 <= at < timing.moves.size { return timing }
  Timing { ..timing, moves: timing.moves[..at] + timing.moves[at + 1..] }
}

pub proof fn still_solves(network: Network, timing: Timing) {
  decreases timing.moves.size
  require timing.solves(network)
  claim solves_without_waste(network, trimmed(network, timing))

  if timing.moves.find_where(move => not has_use(network, timing, move)) is some(at) {
    can_spare(network, timing, at)
    still_solves(network, without(timing, at))
  }
}

proof fn can_spare(network: Network, timing: Timing, at: Int) {
  require timing.solves(network), 0 <= at < timing.moves.size
  require not has_use(network, timing, timing.moves[at])
  claim without(timing, at).solves(network)

  rest = without(timing, at)
  prove rest.keeps_limits(network.room)
  prove rest.follows_links(network)
}
