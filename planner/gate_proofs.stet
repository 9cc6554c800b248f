// Why gates that pass the check are respected by every schedule.

part of gates

spec fn Gates.are_sound(self, network: Network, is_holder: [Bool], sources: [Int]) -> Bool {
  @has_places(network, is_holder)
    and @firsts.size == @order.size
    and (every source in sources { @places.get(source) is some(some(_)) })
    and every gate in 0..@order.size { @is_sealed(network, is_holder, gate) }
}

spec fn Gates.has_places(self, network: Network, is_holder: [Bool]) -> Bool {
  @places.size == network.room.size
    and every party in 0..@places.size { @has_place(network, is_holder, party) }
}

spec fn Gates.has_place(self, network: Network, is_holder: [Bool], party: Int) -> Bool {
  at = (@places.get(party) else none) else return true
  @order.get(at) == some(party) and every to, place in @places {
    if paths.leads(network.outgoing, party, to) {
      place is not none or is_holder.get(to) == some(true)
    }
  }
}

// The only way in to the parties behind a gate is through it.
spec fn Gates.is_sealed(self, network: Network, is_holder: [Bool], gate: Int) -> Bool {
  @firsts.get(gate) is some(first)
    and every place in first..gate { @is_behind(network, is_holder, place, gate) }
}

spec fn Gates.is_behind(self, network: Network, is_holder: [Bool], place: Int, gate: Int) -> Bool {
  @order.get(place) is some(party)
    and @firsts.get(gate) is some(first)
    and is_holder.get(party) == some(false)
    and every from, other in @places {
      if paths.leads(network.outgoing, from, party) and other is some(at) { first <= at <= gate }
    }
}

// The gates are sound for the move's piece, and it passes on the copy of one of their sources.
spec fn Gates.apply_to(
  self,
  network: Network,
  is_holder: [Bool],
  sources: [Int],
  timing: Timing,
  move: Move,
) -> Bool {
  timing.solves(network)
    and timing.moves.has(move)
    and sources.has(timing.source_of(move))
    and @are_sound(network, is_holder, sources)
    and is_holder.size == network.room.size
    and every party, holds in is_holder { holds == network.pieces[move.piece].holders.has(party) }
}

proof fn Gates.moves_onward(
  self,
  network: Network,
  is_holder: [Bool],
  sources: [Int],
  timing: Timing,
  move: Move,
) {
  require @apply_to(network, is_holder, sources, timing, move)
  claim @is_onward(move.from, move.to)

  @stays_in_reach(network, is_holder, sources, timing, move)
  if @places[move.to] is some(gate)
      and @places[move.from] is some(place)
      and @firsts[gate] <= place < gate {
    @passes_gate(network, is_holder, sources, timing, timing.supply_of(move), gate)
  }
}

proof fn Gates.stays_in_reach(
  self,
  network: Network,
  is_holder: [Bool],
  sources: [Int],
  timing: Timing,
  move: Move,
) {
  decreases move.round - timing.start
  require @apply_to(network, is_holder, sources, timing, move)
  claim @places[move.from] is not none, @places[move.to] is not none

  if timing.supplies(move) {
    @stays_in_reach(network, is_holder, sources, timing, timing.supply_of(move))
  }
}

// A piece only gets behind a gate once the gate has it.
proof fn Gates.passes_gate(
  self,
  network: Network,
  is_holder: [Bool],
  sources: [Int],
  timing: Timing,
  move: Move,
  gate: Int,
) {
  decreases move.round - timing.start
  require @apply_to(network, is_holder, sources, timing, move), 0 <= gate < @order.size
  require @places[move.to] is some(place) and @firsts[gate] <= place < gate

  claim network.pieces[move.piece].holders.has(@order[gate]) or any earlier in timing.moves {
    earlier.to == @order[gate] and earlier.piece == move.piece and earlier.round < move.round
  }

  @stays_in_reach(network, is_holder, sources, timing, move)
  if @places[move.from] is some(from) and from != gate {
    @passes_gate(network, is_holder, sources, timing, timing.supply_of(move), gate)
  }
}
