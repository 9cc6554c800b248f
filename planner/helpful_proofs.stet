// Why a schedule that wastes nothing only uses the ways that were found.

part of helpful

// A schedule that wastes nothing only passes the sources' copies along these ways.
pub spec fn are_enough(network: Network, sources: [Int], ways: [Way]) -> Bool {
  every timing: Timing {
    every move in timing.moves {
      if solves_without_waste(network, timing) and sources.has(timing.source_of(move)) {
        ways.has((move.from, move.to))
      }
    }
  }
}

spec fn may_cross(network: Network, gates: Gates, from: Int, to: Int) -> Bool {
  paths.leads(network.outgoing, from, to)
    and gates.is_onward(from, to)
    and network.pieces.get(0) is some(piece)
    and not piece.holders.has(to)
}

// Each needer is marked, and so is whoever could pass the piece to a party that's marked.
spec fn marks_ways_to_needs(network: Network, gates: Gates, is_marked: [Bool]) -> Bool {
  [piece] = network.pieces else return false
  is_marked.size == network.room.size
    and (every needer in piece.needers { is_marked.get(needer.party) == some(true) })
    and every from in 0..is_marked.size {
      every to in 0..is_marked.size {
        if is_marked[to] and may_cross(network, gates, from, to) { is_marked[from] }
      }
    }
}

// The copy goes on from move to move until it meets a need.
proof fn reaches_marked(
  network: Network,
  sources: [Int],
  gates: Gates,
  is_marked: [Bool],
  timing: Timing,
  move: Move,
) {
  decreases timing.start + timing.length - move.round
  require marks_ways_to_needs(network, gates, is_marked), gates.are_respected(network, 0, sources)
  require solves_without_waste(network, timing),
    timing.moves.has(move),
    sources.has(timing.source_of(move))
  claim may_cross(network, gates, move.from, move.to), is_marked[move.to]

  if timing.moves.first_where(later => later.from == move.to) is some(later) {
    // Nobody gets the piece twice, so the later move passes on this same copy.
    prove timing.supplies(later) and timing.supply_of(later) == move
    reaches_marked(network, sources, gates, is_marked, timing, later)
  }
}
