// Finds the shortest schedule for one piece on a tree or a forest, with any number of holders. It
// takes no account of a group's limits, except those of 0, whose links the network has left out.
//
// For a given last round, one pass from the leaves up settles whether that's enough time. A subtree
// that can serve itself always should, and then all that matters is how soon it could serve its
// parent too. For any other, all that matters is how late the piece may come from the parent.

part tree_proofs

import ../spread { Transfer }
import ./counting
import ./helpful { Way }
import ./network { Network, Piece }
import ./paths
import ./timing { Move, Timing, takes_at_least }
import ./trimming { solves_without_waste, trimmed }

// Returns none unless one piece has to move, and the links that could help it form no cycle.
pub fn solve(network: Network) -> List<List<Transfer>>? {
  claim if result is some(rounds) { takes_at_least(network, rounds.size) }

  [piece] = network.pieces else return none
  ways = try helpful.forest_ways(network, piece.holders)
  forest = Forest.of(network, piece, ways)
  if not forest.check(network, ways) { panic("the forest leaves out a link that could help") }

  // Every round of a shortest schedule reaches someone new, so a round for each party is enough.
  var best =
    forest.finish_by(network.party_count()) else panic("a network only has needs that can be met")

  // With one holder that's already the shortest, so the first try is just one round less.
  var too_few = 0, tried = best.size - 1
  while best.size - too_few > 1 {
    // No schedule at all ends by round `too_few`.
    invariant takes_at_least(network, too_few + 1)

    if forest.finish_by(tried) is some(shorter) { best = shorter } else { too_few = tried }
    tried = (too_few + best.size) / 2
  }

  best
}

// Returns a schedule that meets every need by `last_round`, if that's possible.
fn Forest.finish_by(self, last_round: Size) -> List<List<Transfer>>? {
  proved require @is_in_order()
  claim if result is none {
    every timing: Timing { not @is_served(timing, last_round) }
  }

  rounds = @schedule(try @assign(last_round))
  if rounds.size > last_round { panic("the duties were assigned so as to be done in time") }
  rounds
}

data Node {
  sends: Int,
  is_holder: Bool = false,
  is_needer: Bool = false,
  parent: Int? = none,
  can_send_to_parent: Bool = false,
  can_receive_from_parent: Bool = false,
}

// `order` has each parent before its children.
type Forest { nodes: List<Node>, order: List<Int> }

// A party has to send the piece to `to`, in round `by` or sooner.
data Duty { by: Int, to: Int }

// A child could send the piece up in this round, and no sooner, without failing its other duties.
data Offer { round: Int, from: Int }

// The ways form no cycle.
fn Forest.of(network: Network, piece: Piece, ways: [Way]) -> Forest {
  var nodes = network.room.map(room => Node { sends: room.sends })
  for holder in piece.holders { nodes[holder].is_holder = true }
  for needer in piece.needers { nodes[needer.party].is_needer = true }
  downstream = paths.graph_of(nodes.size, ways)
  upstream = downstream.reversed()

  var order = List<Int>(), is_placed = List.filled(nodes.size, false), at = 0
  for root in piece.holders {
    if not replace(edit is_placed[root], true) { order.push(root) }
    while at < order.size {
      party = order[at]
      at += 1
      for (links, is_down) in [
        (downstream.successors(party), true),
        (upstream.successors(party), false),
      ] {
        for child in links {
          if nodes[party].parent == Int(child) { continue }
          if not replace(edit is_placed[child], true) {
            nodes[child].parent = party
            order.push(child)
          }

          edit node = nodes[child]
          if is_down { node.can_receive_from_parent = true } else { node.can_send_to_parent = true }
        }
      }
    }
  }

  Forest { nodes, order }
}

// Whether the forest has the network's limits and holders, no other needs, and each of the ways.
fn Forest.check(self, network: Network, ways: [Way]) -> Bool {
  proved require network.pieces.size == 1,
    helpful.are_enough(network, network.pieces[0].holders, ways)
  claim if result { @stands_for(network) }

  piece = network.pieces[0]
  is_holder = Set.of(piece.holders)
  var is_needer = List.filled(@nodes.size, false), places = List<Int?>.filled(@nodes.size, none)
  for needer in piece.needers {
    invariant every party, needs in is_needer {
      if needs { piece.needers.any(each => each.party == party) }
    }

    is_needer[needer.party] = true
  }

  for place, party in @order {
    invariant every at, other in @order[..place] { places.get(other) == some(some(at)) }

    if replace(edit places[party], place) is not none { return false }
  }

  for place, party in @order {
    node = @nodes[party]
    if node.sends != network.room[party].sends or node.is_holder != is_holder.has(party) {
      return false
    }

    if node.is_needer and not is_needer[party] { return false }
  }

  if not ways.all(way => @has_way(places, way)) { return false }

  proof @serves_as(network, ways)
  true
}

// Whether the way is to one of the forest's parties, from its parent or one of its children.
fn Forest.has_way(self, places: [Int?], way: Way) -> Bool {
  proved require every party, known in places {
    if known is some(at) { @order.get(at) == party }
  }

  claim if result { @includes(way) }

  (from, to) = way
  place = places[to] else return false
  is_down = @nodes[to].parent == from and @nodes[to].can_receive_from_parent
  is_up = @nodes[from].parent == to and @nodes[from].can_send_to_parent
  is_down or (is_up and places[from] is some(later) and later > place)
}

// Gives each party its duties, so that every need is met by `last_round`, if that's possible.
fn Forest.assign(self, last_round: Size) -> List<List<Duty>>? {
  proved require @is_in_order()
  claim if result is none {
    every timing: Timing { not @is_served(timing, last_round) }
  }

  var duties = List.filled(@nodes.size, List<Duty>())
  var best_offer = List<Offer?>.filled(@nodes.size, none)
  for place, party in reverse @order {
    invariant @are_settled(duties, place), best_offer.size == @nodes.size
    invariant every timing: Timing {
      if @is_served(timing, last_round) {
        does_all(timing, duties) and @beats_no_offer(timing, best_offer, place)
      }
    }

    node = @nodes[party]
    duties[party].sort_by(duty => duty.by)
    due = latest_arrival(node, duties[party], last_round)
    from_below = if node.is_holder { some(0) } else { best_offer[party]?.round }
    prove every timing: Timing {
      if @is_served(timing, last_round) {
        @follows_from(timing, place, duties[party], due, from_below)
      }
    } by {
      @settles(timing, last_round, place, duties[party], best_offer, due, from_below)
    }

    if due is some(by) and (from_below else Int.max_value()) > by {
      if node.is_holder or not node.can_receive_from_parent { return none }
      duties[try node.parent].push(Duty { by, to: party })
      best_offer[party] = none
    } else if from_below is some(arrival)
        and node.can_send_to_parent
        and node.parent is some(parent) {
      round = first_spare_round(node, duties[party], arrival)
      if round < (best_offer[parent]?.round else Int.max_value()) {
        best_offer[parent] = Offer { round, from: party }
      }
    }
  }

  // An offer is only taken up by a party that has a use for the piece.
  for party in @order {
    if best_offer[party] is some(offer)
        and (@nodes[party].is_needer or not duties[party].is_empty()) {
      duties[offer.from].push(Duty { by: offer.round, to: party })
    }
  }

  duties
}

// The last round in which a party can get the piece, or none if it can do without. The duties are
// in order of their deadlines.
fn latest_arrival(node: Node, duties: [Duty], last_round: Int) -> Int? {
  claim if result is some(by) { is_due(node, duties, last_round, by) }

  if duties.is_empty() and not node.is_needer { return none }
  var latest = last_round
  for ahead, duty in duties { latest = min(latest, duty.by - 1 - ahead / node.sends) }

  latest
}

// The first round with room for one more transfer: the one after the last deadline that takes all
// of the party's room up to then.
fn first_spare_round(node: Node, duties: [Duty], arrival: Int) -> Int {
  claim is_full_until(node, duties, arrival, result - 1)

  var full_until = arrival
  for ahead, duty in duties {
    if arrival + 1 + (ahead + 1) / node.sends > duty.by { full_until = duty.by }
  }

  full_until + 1
}

// Each party does its duties as soon as it has the piece, the most pressing first.
fn Forest.schedule(self, take duties: List<List<Duty>>) -> List<List<Transfer>> {
  var rounds = List<List<Transfer>>()
  var arrivals = @order.filter(party => @nodes[party].is_holder).map(party => (party, 0))
  while arrivals.pop() is some((from, arrival)) {
    duties[from].sort_by(duty => duty.by)
    for ahead, duty in duties[from] {
      round = arrival + 1 + ahead / @nodes[from].sends
      rounds.grow_to(round, [])
      rounds[round - 1].push(Transfer { from, to: duty.to, piece: 0 })
      arrivals.push((duty.to, round))
    }
  }

  rounds
}
