// A problem in the form that the planners use: the links that can carry something, and the needs
// that can be met.

import graph { Graph }
import ../spread { Limits, Need, Problem, UnknownParty }

// A party that lacks a piece that it needs, and the fewest links from there to a holder.
pub data Needer { party: Int, distance: Int }

// `id` is the caller's number for the piece.
pub data Piece { id: Int, holders: List<Int> = [], needers: List<Needer> = [] }

// The transfers that a party has room for in a round.
pub data Room { sends: Int, receives: Int, total: Int }

// `pieces` has only those that have to move. The planners know a piece by its index there.
pub data Network {
  outgoing: Graph,
  incoming: Graph,
  room: List<Room>,
  pieces: List<Piece>,
  unreachable: List<Need>,
}

pub fn Network.party_count(self) -> Size { @room.size }

pub fn Network.of(problem: Problem) -> Network fails UnknownParty {
  outgoing = usable_links(problem)
  var pieces = List<Piece>(), unreachable = List<Need>()
  for wanted in wanted_pieces(problem) {
    distance = distances(outgoing, wanted)
    var needers = List<Needer>()
    for party in wanted.needers {
      if distance[party] is some(links) {
        needers.push(Needer { party, distance: links })
      } else {
        unreachable.push(Need { party, piece: wanted.id })
      }
    }

    if not needers.is_empty() {
      pieces.push(Piece { id: wanted.id, holders: wanted.holders, needers })
    }
  }

  unreachable.sort_by(need => (need.party, need.piece))
  room = List.filled_by(problem.parties.size, party => {
    usable_room(problem.parties[party].limits, outgoing.successors(party).size, pieces.size)
  })

  Network { incoming: outgoing.reversed(), outgoing, room, pieces, unreachable }
}

// Each direction of each link, once, unless a limit of 0 at either end rules it out.
fn usable_links(problem: Problem) -> Graph fails UnknownParty {
  var targets = List.filled(problem.parties.size, List<Int>())
  for index, link in problem.links {
    for party in [link.from, link.to] {
      if not 0 <= party < problem.parties.size { fail UnknownParty { link: index, party } }
    }

    if can_pass(problem, link.from, link.to) { targets[link.from].push(link.to) }
    if not link.is_one_way and can_pass(problem, link.to, link.from) {
      targets[link.to].push(link.from)
    }
  }

  for edit list in targets {
    list.sort()
    list.dedup()
  }

  Graph.of_lists(targets)
}

fn can_pass(problem: Problem, from: Int, to: Int) -> Bool {
  sender = problem.parties[from].limits
  receiver = problem.parties[to].limits
  from != to
    and sender.sends > 0
    and sender.total != 0
    and receiver.receives > 0
    and receiver.total != 0
}

// Lowers each limit to what the party could ever use, so that sums of limits stay small.
fn usable_room(limits: Limits, link_count: Size, piece_count: Size) -> Room {
  total = limits.total else limits.sends + limits.receives
  sends = min(min(limits.sends, total), link_count * piece_count)
  receives = min(min(limits.receives, total), piece_count)
  Room { sends, receives, total: min(total, sends + receives) }
}

// A piece, and the parties that need it and don't hold it. Both lists are in ascending order.
data Wanted { id: Int, holders: List<Int> = [], needers: List<Int> = [] }

fn wanted_pieces(problem: Problem) -> List<Wanted> {
  var pieces = Map<Int, Wanted>()
  for index, party in problem.parties {
    for id in party.holds {
      edit piece = pieces.get_or_insert(id, Wanted { id })
      if piece.holders.last() != index { piece.holders.push(index) }
    }

    for id in party.needs {
      edit piece = pieces.get_or_insert(id, Wanted { id })
      if piece.holders.last() != index and piece.needers.last() != index {
        piece.needers.push(index)
      }
    }
  }

  pieces.values().filter(piece => not piece.needers.is_empty()).sorted_by(piece => piece.id)
}

// The fewest links from a holder to each party. It stops once it has found every needer.
fn distances(links: Graph, piece: Wanted) -> List<Int?> {
  var distance = List<Int?>.filled(links.node_count, none), queue = Deque<(Int, Int)>()
  for holder in piece.holders {
    distance[holder] = 0
    queue.push_back((holder, 0))
  }

  var found = 0
  while found < piece.needers.size and queue.pop_front() is some((party, links_so_far)) {
    for next in links.successors(party) {
      if distance[next] is not none { continue }
      distance[next] = links_so_far + 1
      queue.push_back((Int(next), links_so_far + 1))
    }

    while found < piece.needers.size and distance[piece.needers[found]] is not none { found += 1 }
  }

  distance
}
