// Says how urgent it is for each party to get each piece, by drawing shortest routes from those who
// hold the piece to those who still need it.

import random { Rng }
import ./network { Network }
import ./piece_table { PieceTable }
import ./progress { Progress }

pub type Routes {
  piece_count: Size,
  urgencies: List<u32>,
  // A row for each party, with the pieces whose urgency for it isn't 0.
  pub readonly on_route: PieceTable,
  // For each party, how many of those there are.
  pub readonly counts: List<Int>,
  // Whether routes should merge, which takes fewer transfers, or fan out, which takes fewer rounds.
  should_merge: Bool,
  // The pieces that have moved since their routes were drawn, oldest first.
  stale: Deque<Int> = Deque(),
  is_stale: List<Bool>,
}

// A party's place on one piece's routes. Holders, and parties that weren't reached, have no depth.
data Stop { depth: Int = 0, urgency: Int = 0, branches: Int = 0 }

pub fn Routes.new(network: Network, should_merge: Bool) -> Routes {
  Routes {
    piece_count: network.pieces.size,
    urgencies: List.filled(network.party_count() * network.pieces.size, u32(0)),
    on_route: PieceTable.new(network.party_count(), network.pieces.size),
    counts: List.filled(network.party_count(), 0),
    should_merge,
    is_stale: List.filled(network.pieces.size, false),
  }
}

// The rounds that it would take to meet every need by way of this party, counting the one in which
// the party gets the piece. It's 0 for a party that's on no route.
pub inline fn Routes.urgency(self, party: Int, piece: Int) -> Int {
  @urgencies[party * @piece_count + piece]
}

// Notes that a piece has moved, so its routes should be drawn again.
pub fn Routes.mark_stale(edit self, piece: Int) {
  if not replace(edit @is_stale[piece], true) { @stale.push_back(piece) }
}

// Takes the piece that has been stale for longest, for the caller to draw.
pub fn Routes.next_stale(edit self) -> Int? {
  piece = try @stale.pop_front()
  @is_stale[piece] = false
  piece
}

// Draws a piece's routes afresh, and returns the steps that it took. Call it between rounds.
// `on_change` is told of each party whose urgency changes.
pub fn Routes.draw(
  edit self,
  network: Network,
  progress: Progress,
  piece: Int,
  edit rng: Rng,
  on_change: fn(Int),
) -> Int {
  var stops = List.filled(network.party_count(), Stop {}), steps = Int(network.party_count())
  layers = find_layers(network, progress, piece, edit stops, edit steps)

  // The first layer is left out, since each round chooses among the holders for itself.
  for depth in reverse 1..layers.size {
    var busy = layers[depth].filter(party => stops[party].urgency > 0)
    busy.sort_by(party => -stops[party].urgency)
    for party in busy {
      supplier = @choose_supplier(network, stops, party, edit rng)
      stops[supplier].urgency = urgency_with(network, stops, supplier, party)
      stops[supplier].branches += 1
      steps += network.incoming.successors(party).size
    }
  }

  for party, stop in stops {
    if @urgency(party, piece) == stop.urgency { continue }
    @counts[party] += Int(stop.urgency > 0) - Int(@urgency(party, piece) > 0)
    @urgencies[party * @piece_count + piece] = u32(stop.urgency)
    if stop.urgency > 0 { @on_route.add(party, piece) } else { @on_route.remove(party, piece) }
    on_change(party)
  }

  steps
}

// Groups the parties by their distance from a holder, as far as the most distant need.
fn find_layers(
  network: Network,
  progress: Progress,
  piece: Int,
  edit stops: [Stop],
  edit steps: Int,
) -> List<List<Int>> {
  var layers = List<List<Int>>(), next = List<Int>(), unfound = progress.needs_of_piece[piece]
  for party in 0..stops.size {
    if progress.offered.has(party, piece) and not progress.held.has(party, piece) {
      stops[party].depth = 1
      next.push(party)
    }
  }

  while unfound > 0 {
    if next.is_empty() { panic("a network only has needs that can be met") }
    layer = replace(edit next, [])
    for party in layer {
      if progress.still_needs(party, piece) {
        stops[party].urgency = 1
        unfound -= 1
      }
    }

    if unfound > 0 {
      for party in layer {
        steps += network.outgoing.successors(party).size
        for target in network.outgoing.successors(party) {
          if stops[target].depth > 0 or progress.held.has(target, piece) { continue }
          stops[target].depth = stops[party].depth + 1
          next.push(target)
        }
      }
    }

    layers.push(layer)
  }

  layers
}

// Picks the neighbor in the layer before that would be done soonest, with ties settled by chance.
fn Routes.choose_supplier(self, network: Network, stops: [Stop], party: Int, edit rng: Rng) -> Int {
  var best: (Bool, Int, u64, Int)? = none
  for neighbor in network.incoming.successors(party) {
    if stops[neighbor].depth != stops[party].depth - 1 { continue }
    is_extra = @should_merge and stops[neighbor].urgency == 0
    choice = (is_extra, urgency_with(network, stops, neighbor, party), rng.next(), Int(neighbor))
    if best is some(other) and other < choice { continue }
    best = choice
  }

  (best else panic("a party is reached from the layer before")).3
}

// A supplier's urgency if it also served this party, after the more urgent ones that it has.
fn urgency_with(network: Network, stops: [Stop], supplier: Int, party: Int) -> Int {
  wait = stops[supplier].branches / network.room[supplier].sends
  max(stops[supplier].urgency, 1 + wait + stops[party].urgency)
}
