// Finds the links that lead back to where a piece has to have been already. A party is another's
// gate if every path from a source to that other goes through it, so gates are dominators. The
// sources are some or all of the piece's holders, and no path leads to a holder.

part gate_proofs

import ./network { Network }
import ./paths
import ./timing { Move, Timing }

// `order` has the parties that the sources can reach, and `places` has each one's index there. The
// party at `place` is a gate to those in `order[firsts[place]..place]`.
pub type Gates { order: List<Int>, places: List<Int?>, firsts: List<Int> }

pub fn Gates.of(network: Network, piece: Size, sources: [Int]) -> Gates {
  require piece < network.pieces.size
  claim result.are_respected(network, piece, sources)

  is_holder = network.holder_flags(piece)
  gates = find(network, is_holder, sources)
  if not gates.check(network, is_holder, sources) {
    panic("a gate was found that a piece could get around")
  }

  prove every timing: Timing {
    every move in timing.moves {
      if timing.solves(network) and move.piece == piece and sources.has(timing.source_of(move)) {
        gates.is_onward(move.from, move.to)
      }
    }
  } by {
    gates.moves_onward(network, is_holder, sources, timing, move)
  }

  gates
}

// Whether a source's copy could reach `from` without going through `to`.
pub fn Gates.is_onward(self, from: Int, to: Int) -> Bool {
  place = (@places.get(from) else none) else return false
  not (@places.get(to) is some(some(gate))
    and @firsts.get(gate) is some(first)
    and first <= place <= gate)
}

// No schedule passes a source's copy along a link that isn't onward.
pub spec fn Gates.are_respected(self, network: Network, piece: Int, sources: [Int]) -> Bool {
  every timing: Timing {
    every move in timing.moves {
      if timing.solves(network) and move.piece == piece and sources.has(timing.source_of(move)) {
        @is_onward(move.from, move.to)
      }
    }
  }
}

fn find(network: Network, is_holder: [Bool], sources: [Int]) -> Gates {
  root = network.party_count()
  var links = network.outgoing.filter_edges((_, edge) => not is_holder[edge.target])
  links.add_all(sources)
  links.end_node()
  tree = links.dominators(root).tree

  var gates = Gates { order: [], places: List.filled(root, none), firsts: [] }
  for party in tree.postorder([root]) {
    if party == root { continue }

    // Each of its children in the tree comes straight after the parties behind that child.
    var first = Int(gates.order.size)
    for _ in tree.successors(party) { first = gates.firsts[first - 1] }
    gates.places[party] = gates.order.size
    gates.order.push(party)
    gates.firsts.push(first)
  }

  gates
}

// The library's dominators aren't proved, so they're checked.
fn Gates.check(self, network: Network, is_holder: [Bool], sources: [Int]) -> Bool {
  claim if result { @are_sound(network, is_holder, sources) }

  if @places.size != network.party_count() or @firsts.size != @order.size { return false }
  if not sources.all(source => @places.get(source) is some(some(_))) { return false }
  if not @check_places(network, is_holder) { return false }

  for gate in 0..@order.size {
    invariant every earlier in 0..gate { @is_sealed(network, is_holder, earlier) }

    var end = gate
    while end > @firsts[gate] {
      invariant every place in end..gate { @is_behind(network, is_holder, place, gate) }

      // This party is checked here, and those behind it were checked when it was the gate.
      party = @order[end - 1]
      if is_holder[party] or not @firsts[gate] <= @firsts[end - 1] < end { return false }
      if not @hears_only_from(network, party, @firsts[gate], gate) { return false }
      end = @firsts[end - 1]
    }
  }

  true
}

// Whether each party's place is its own, and no link leads to a party without one, except a holder.
fn Gates.check_places(self, network: Network, is_holder: [Bool]) -> Bool {
  proved require @places.size == network.room.size
  claim if result { @has_places(network, is_holder) }

  for party, place in @places {
    at = place else continue
    if @order.get(at) != party { return false }
    if network.outgoing.successors(party)
        .any(to => @places.get(to) == some(none) and not is_holder[to]) {
      return false
    }
  }

  true
}

// Whether each party that could send the piece to this one has a place from `first` to `last`.
fn Gates.hears_only_from(self, network: Network, party: Int, first: Int, last: Int) -> Bool {
  claim if result {
    every from, place in @places {
      if paths.leads(network.outgoing, from, party) and place is some(at) { first <= at <= last }
    }
  }

  network.incoming.successors(party).all(from => {
    not (@places.get(from) is some(some(at)) and not first <= at <= last)
  })
}
