// A problem in the form that the planners use: the links that can carry something, and the needs
// that can be met.

import graph { Graph }
import ../spread { Limits, Need, Problem, UnknownParty }
import ./groups { Groups, can_receive, can_send }
import ./paths
import ./rules

// A party that lacks a piece that it needs, and the fewest links from there to a holder.
pub data Needer { party: Int, distance: Int }

// `id` is the caller's number for the piece.
pub data Piece { id: Int, holders: List<Int> = [], needers: List<Needer> = [] }

// The transfers that a party has room for in a round.
pub data Room { sends: Int, receives: Int, total: Int }

// `pieces` has only those that have to move. The planners know a piece by its index there.
pub type Network {
  pub readonly outgoing: Graph,
  pub readonly incoming: Graph,
  pub readonly room: List<Room>,
  pub readonly groups: Groups,
  pub readonly pieces: List<Piece>,
  pub readonly unreachable: List<Need>,
}
  claim @outgoing.node_count == @room.size and @incoming.node_count == @room.size
  claim every from: Int, to: Int {
    if paths.leads(@outgoing, from, to) { paths.leads(@incoming, to, from) }
  }
  claim every room in @room { room.sends >= 0 and room.receives >= 0 and room.total >= 0 }
  claim every piece in @pieces { piece.has_to_move(@outgoing) }

// Somebody needs the piece, nobody is listed twice, and none is nearer than their distance.
pub spec fn Piece.has_to_move(self, links: Graph) -> Bool {
  @needers.size > 0
    and @holders.all(holder => 0 <= holder < links.node_count)
    and @needers.all_distinct(needer => needer.party)
    and every needer in @needers {
      0 <= needer.party < links.node_count
        and not paths.is_within(links, @holders, needer.party, needer.distance - 1)
    }
}

pub fn Network.party_count(self) -> Size { @room.size }

// Whether a link can carry a piece from one party to the other. Each party's links are in order.
pub fn Network.has_way(self, from: Int, to: Int) -> Bool {
  targets = @outgoing.successors(from)
  targets.get(targets.partition_point(target => target < to)) == u32(to)
}

// Whether each party starts with a piece.
pub fn Network.holder_flags(self, piece: Size) -> List<Bool> {
  require piece < @pieces.size
  claim result.size == @room.size
  claim every party, is_holder in result { is_holder == @pieces[piece].holders.has(party) }

  var flags = List.filled(@party_count(), false)
  for holder in @pieces[piece].holders { flags[holder] = true }
  flags
}

// The network asks for nothing that the problem doesn't, and rules out no transfer that could help.
pub spec fn Network.is_fair_to(self, problem: Problem) -> Bool {
  @room.size == problem.parties.size
    and has_usable_links(problem, @outgoing)
    and @groups.are_from(problem)
    and (every party, room in @room {
      room.is_all_usable(
        problem.parties[party].limits,
        @outgoing.successors(party).size,
        @pieces.size,
      )
    })
    and @pieces.all_distinct(piece => piece.id)
    and every piece in @pieces { piece.is_wanted(problem, @unreachable) }
}

pub spec fn has_usable_links(problem: Problem, links: Graph) -> Bool {
  every from in 0..problem.parties.size {
    every to in 0..problem.parties.size {
      if from != to and rules.can_pass(problem, from, to) { paths.leads(links, from, to) }
    }
  }
}

// There's room for whatever the limits allow, if no piece goes to the same party twice.
pub spec fn Room.is_all_usable(self, limits: Limits, link_count: Int, piece_count: Int) -> Bool {
  total = limits.total else limits.sends + limits.receives
  @sends >= min(min(limits.sends, total), link_count * piece_count)
    and @receives >= min(min(limits.receives, total), piece_count)
    and @total >= min(total, @sends + @receives)
}

pub spec fn Piece.is_wanted(self, problem: Problem, unreachable: [Need]) -> Bool {
  (every party: Int {
    @holders.has(party) == rules.starts_with(problem, party, @id)
  })
    and every needer in @needers {
      rules.needs(problem, needer.party, @id)
        and not @holders.has(needer.party)
        and not unreachable.has(Need { party: needer.party, piece: @id })
    }
}

pub fn Network.of(problem: Problem) -> Network fails UnknownParty {
  claim fails == (rules.has_unknown_link_end(problem) or rules.has_unknown_member(problem))
  claim if succeeds { result.is_fair_to(problem) }

  linked = usable_ways(problem)
  groups = Groups.of(problem)
  ways = groups.open_ways(linked)
  outgoing = paths.graph_of(problem.parties.size, ways)
  incoming = paths.graph_of(problem.parties.size, ways.map(((from, to)) => (to, from)))
  all_wanted = wanted_pieces(problem)
  var pieces = List<Piece>(), unreachable = List<Need>()
  for at, wanted in all_wanted {
    invariant every piece in pieces { piece.has_to_move(outgoing) }
    invariant every later in all_wanted[at..] {
      pieces.all(piece => piece.id != later.id) and unreachable.all(need => need.piece != later.id)
    }

    (needers, cut_off) = split_by_reach(outgoing, wanted)
    unreachable.append(cut_off)
    if not needers.is_empty() {
      pieces.push(Piece { id: wanted.id, holders: wanted.holders, needers })
    }
  }

  unreachable.sort_by(need => (need.party, need.piece))
  room = List.filled_by(problem.parties.size, party => {
    usable_room(problem.parties[party].limits, outgoing.successors(party).size, pieces.size)
  })

  Network { outgoing, incoming, room, groups, pieces, unreachable }
}

// Returns the needers that a piece can reach, and the needs of the others.
fn split_by_reach(links: Graph, wanted: Wanted) -> (List<Needer>, List<Need>) {
  proved require wanted.needers.all_distinct(party => party)
  claim result.0.all_distinct(needer => needer.party)
  claim every needer in result.0 {
    wanted.needers.has(needer.party)
      and 0 <= needer.party < links.node_count
      and not paths.is_within(links, wanted.holders, needer.party, needer.distance - 1)
  }

  claim every need in result.1 {
    need.piece == wanted.id and result.0.all(needer => needer.party != need.party)
  }

  distance = paths.distances(links, wanted.holders, wanted.needers)
  var needers = List<Needer>(), cut_off = List<Need>()
  for party in wanted.needers {
    if distance[party] is some(count) {
      needers.push(Needer { party, distance: count })
    } else {
      cut_off.push(Need { party, piece: wanted.id })
    }
  }

  (needers, cut_off)
}

// Each direction of each link, once and in order, unless a limit of 0 at either end rules it out.
fn usable_ways(problem: Problem) -> List<(Int, Int)> fails UnknownParty {
  claim fails == rules.has_unknown_link_end(problem)
  claim if succeeds {
    every from: Int, to: Int {
      if from != to and rules.can_pass(problem, from, to) { result.has((from, to)) }
    }
  }

  var ways = List<(Int, Int)>()
  for index, link in problem.links {
    invariant every done in problem.links[..index] {
      0 <= done.from < problem.parties.size
        and 0 <= done.to < problem.parties.size
        and (not can_pass(problem, done.from, done.to) or ways.has((done.from, done.to)))
        and (done.is_one_way
          or not can_pass(problem, done.to, done.from)
          or ways.has((done.to, done.from)))
    }

    for party in [link.from, link.to] {
      if not 0 <= party < problem.parties.size { fail UnknownParty { link: index, party } }
    }

    if can_pass(problem, link.from, link.to) { ways.push((link.from, link.to)) }
    if not link.is_one_way and can_pass(problem, link.to, link.from) {
      ways.push((link.to, link.from))
    }
  }

  ways.sort()
  ways.dedup()
  ways
}

fn can_pass(problem: Problem, from: Int, to: Int) -> Bool {
  from != to and can_send(problem.parties[from].limits) and can_receive(problem.parties[to].limits)
}

// Lowers each limit to what the party could ever use, so that sums of limits stay small.
fn usable_room(limits: Limits, link_count: Size, piece_count: Size) -> Room {
  claim result.is_all_usable(limits, link_count, piece_count)
  claim result.sends >= 0 and result.receives >= 0 and result.total >= 0

  total = limits.total else limits.sends + limits.receives
  sends = min(min(limits.sends, total), link_count * piece_count)
  receives = min(min(limits.receives, total), piece_count)
  Room { sends, receives, total: min(total, sends + receives) }
}

// A piece, and the parties that need it and don't hold it. Both lists are in ascending order.
data Wanted { id: Int, holders: List<Int> = [], needers: List<Int> = [] }

spec fn Wanted.is_true_of(self, problem: Problem) -> Bool {
  (every party: Int {
    @holders.has(party) == rules.starts_with(problem, party, @id)
  })
    and @needers.all_distinct(party => party)
    and every party in @needers { rules.needs(problem, party, @id) and not @holders.has(party) }
}

fn wanted_pieces(problem: Problem) -> List<Wanted> {
  claim result.all_distinct(piece => piece.id)
  claim every piece in result { piece.is_true_of(problem) }

  var pieces = Map<Int, Wanted>()
  for index, party in problem.parties {
    invariant is_noted(pieces, problem, index, [], index - 1)

    for at, id in party.holds {
      invariant is_noted(pieces, problem, index, party.holds[..at], index - 1)

      edit piece = pieces.get_or_insert(id, Wanted { id })
      if piece.holders.last() != index { piece.holders.push(index) }
    }

    for id in party.needs {
      invariant is_noted(pieces, problem, index + 1, [], index)

      edit piece = pieces.get_or_insert(id, Wanted { id })
      if piece.holders.last() != index and piece.needers.last() != index {
        piece.needers.push(index)
      }
    }
  }

  pieces.values().filter(piece => not piece.needers.is_empty()).sorted_by(piece => piece.id)
}

// The map has what's held by the parties before `next`, and `also_held` of what that one holds.
spec fn is_noted(
  pieces: Map<Int, Wanted>,
  problem: Problem,
  next: Int,
  also_held: [Int],
  last_needer: Int,
) -> Bool {
  (every id: Int, party: Int {
    (pieces.get(id) is some(piece) and piece.holders.has(party))
      == ((party < next and rules.starts_with(problem, party, id))
        or (party == next and also_held.has(id)))
  })
    and every id, piece in pieces {
      piece.id == id
        and is_rising(piece.holders)
        and is_rising(piece.needers)
        and every party in piece.needers {
          party <= last_needer
            and rules.needs(problem, party, id)
            and not rules.starts_with(problem, party, id)
        }
    }
}

spec fn is_rising(parties: [Int]) -> Bool {
  every later in 0..parties.size {
    every earlier in 0..later { parties[earlier] < parties[later] }
  }
}
