// Distances and directions in a graph of links.

import graph { Graph }

pub spec fn leads(links: Graph, from: Int, to: Int) -> Bool {
  0 <= from < links.node_count
    and 0 <= to < links.node_count
    and any target in links.successors(from) { target == to }
}

// Whether a path of at most `most` links leads from a holder to this party.
pub spec fn is_within(links: Graph, holders: [Int], party: Int, most: Int) -> Bool {
  decreases most

  if most < 0 { return false }
  holders.has(party) or any from in 0..links.node_count {
    leads(links, from, party) and is_within(links, holders, from, most - 1)
  }
}

pub proof fn stays_within(links: Graph, holders: [Int], party: Int, most: Int, more: Int) {
  decreases most
  require is_within(links, holders, party, most), most <= more
  claim is_within(links, holders, party, more)

  prove every from in 0..links.node_count {
    if is_within(links, holders, from, most - 1) { is_within(links, holders, from, more - 1) }
  } by {
    stays_within(links, holders, from, most - 1, more - 1)
  }
}

// Each party's links stay in the order that they're given.
pub fn graph_of(party_count: Size, ways: [(Int, Int)]) -> Graph {
  claim result.node_count == party_count
  claim every from: Int, to: Int { leads(result, from, to) == ways.has((from, to)) }

  Graph.from_edges(party_count, ways) else panic("a graph holds at most 2^30 parties and links")
}

// The fewest links from a holder to each party. It stops once it has found every needer.
pub fn distances(links: Graph, holders: [Int], needers: [Int]) -> List<Int?> {
  claim is_never_too_far(links, holders, result)

  var distance = List<Int?>.filled(links.node_count, none), queue = Deque<(Int, Int)>()
  for at, holder in holders {
    invariant every party in holders[..at] {
      0 <= party < distance.size and distance[party] is not none
    }

    invariant every entry in queue.items() { entry.1 == 0 }

    distance[holder] = 0
    queue.push_back((holder, 0))
  }

  var found = 0
  while found < needers.size and queue.pop_front() is some((party, links_so_far)) {
    invariant every other, known in distance {
      if known is some(count) {
        queue.items().has((other, count)) or is_explored(links, distance, other)
      }
    }

    invariant every later in 0..queue.items().size {
      every earlier in 0..later { 0 <= queue.items()[later].1 - queue.items()[earlier].1 <= 1 }
    }

    proof has_found_all_within(links, holders, distance, links_so_far)
    explore(links, party, links_so_far + 1, edit distance, edit queue)
    while found < needers.size and distance[needers[found]] is not none { found += 1 }
  }

  distance
}

// Gives this distance to each of a party's neighbors that has none yet, and queues them.
fn explore(
  links: Graph,
  party: Int,
  count: Int,
  edit distance: [Int?],
  edit queue: Deque<(Int, Int)>,
) {
  claim is_explored(links, distance, party)
  claim every other, known in distance {
    known == (old distance)[other]
      or ((old distance)[other] is none and known == count and queue.items().has((other, count)))
  }

  claim (old queue).items().is_prefix_of(queue.items())
  claim every at in (old queue).size..queue.size { queue.items()[at].1 == count }

  for next in links.successors(party) {
    if distance[next] is not none { continue }
    distance[next] = count
    queue.push_back((Int(next), count))
  }
}

// No party has a shorter path than its distance says.
pub spec fn is_never_too_far(links: Graph, holders: [Int], distance: [Int?]) -> Bool {
  distance.size == links.node_count and every party, known in distance {
    if known is some(count) { not is_within(links, holders, party, count - 1) }
  }
}

spec fn is_explored(links: Graph, distance: [Int?], party: Int) -> Bool {
  every next, known in distance {
    if leads(links, party, next) { known is not none }
  }
}

proof fn has_found_all_within(links: Graph, holders: [Int], distance: [Int?], most: Int) {
  decreases most
  require is_never_too_far(links, holders, distance)
  require every holder in holders { 0 <= holder < distance.size and distance[holder] is not none }
  require every party, known in distance {
    if known is some(count) and count < most { is_explored(links, distance, party) }
  }

  claim every party, known in distance {
    if is_within(links, holders, party, most) { known is not none }
  }

  if most > 0 {
    has_found_all_within(links, holders, distance, most - 1)
    prove every party, known in distance {
      if is_within(links, holders, party, most - 1) { known is some(count) and count < most }
    } by {
      if known is some(count) and count >= most {
        stays_within(links, holders, party, most - 1, count - 1)
      }
    }
  }
}
