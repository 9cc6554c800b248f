// Why gates that pass the check are respected by every schedule.

part of gates

spec fn Gates.are_sound(self, network: Network, holders: [Int]) -> Bool {
  @has_places(network)
    and @firsts.size == @order.size
    and (every holder in holders { @places.get(holder) is some(some(_)) })
    and every gate in 0..@order.size { @is_sealed(network, holders, gate) }
}

spec fn Gates.has_places(self, network: Network) -> Bool {
  @places.size == network.room.size
    and every party in 0..@places.size { @has_place(network, party) }
}

spec fn Gates.has_place(self, network: Network, party: Int) -> Bool {
  at = (@places.get(party) else none) else return true
  @order.get(at) == some(party) and every to, place in @places {
    if paths.leads(network.outgoing, party, to) { place is not none }
  }
}

// The only way in to the parties behind a gate is through it.
spec fn Gates.is_sealed(self, network: Network, holders: [Int], gate: Int) -> Bool {
  @firsts.get(gate) is some(first)
    and every place in first..gate { @is_behind(network, holders, place, gate) }
}

spec fn Gates.is_behind(self, network: Network, holders: [Int], place: Int, gate: Int) -> Bool {
  @order.get(place) is some(party)
    and @firsts.get(gate) is some(first)
    and not holders.has(party)
    and every from, other in @places {
      if paths.leads(network.outgoing, from, party) and other is some(at) { first <= at <= gate }
    }
}

proof fn Gates.moves_onward(self, network: Network, timing: Timing, move: Move) {
  require timing.solves(network), timing.moves.has(move)
  require @are_sound(network, network.pieces[move.piece].holders)
  claim @is_onward(move.from, move.to)

  @stays_in_reach(network, timing, move)
  if @places[move.to] is some(gate)
      and @places[move.from] is some(place)
      and @firsts[gate] <= place < gate {
    @passes_gate(network, timing, timing.supply_of(move), gate)
  }
}

proof fn Gates.stays_in_reach(self, network: Network, timing: Timing, move: Move) {
  decreases move.round - timing.start
  require timing.solves(network), timing.moves.has(move)
  require @are_sound(network, network.pieces[move.piece].holders)
  claim @places[move.from] is not none, @places[move.to] is not none

  if timing.supplies(move) { @stays_in_reach(network, timing, timing.supply_of(move)) }
}

// A piece only gets behind a gate once the gate has it.
proof fn Gates.passes_gate(self, network: Network, timing: Timing, move: Move, gate: Int) {
  decreases move.round - timing.start
  require timing.solves(network), timing.moves.has(move)

  spec holders = network.pieces[move.piece].holders

  require @are_sound(network, holders), 0 <= gate < @order.size
  require @places[move.to] is some(place) and @firsts[gate] <= place < gate

  claim holders.has(@order[gate]) or any earlier in timing.moves {
    earlier.to == @order[gate] and earlier.piece == move.piece and earlier.round < move.round
  }

  @stays_in_reach(network, timing, move)
  if @places[move.from] is some(from) and from != gate {
    @passes_gate(network, timing, timing.supply_of(move), gate)
  }
}
