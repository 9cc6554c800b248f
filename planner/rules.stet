// The rules that a plan keeps, stated in the caller's terms. Only proofs use them.

import ../spread { Group, Limits, Link, Need, Problem, Transfer }

spec fn is_party(problem: Problem, party: Int) -> Bool { 0 <= party < problem.parties.size }

pub spec fn has_unknown_link_end(problem: Problem) -> Bool {
  any link in problem.links {
    not is_party(problem, link.from) or not is_party(problem, link.to)
  }
}

pub spec fn has_unknown_member(problem: Problem) -> Bool {
  any group in problem.groups {
    any member in group.members { not is_party(problem, member) }
  }
}

pub spec fn joins(link: Link, from: Int, to: Int) -> Bool {
  (link.from == from and link.to == to)
    or (link.from == to and link.to == from and not link.is_one_way)
}

pub spec fn is_linked(problem: Problem, from: Int, to: Int) -> Bool {
  any link in problem.links { joins(link, from, to) }
}

pub spec fn starts_with(problem: Problem, party: Int, piece: Int) -> Bool {
  is_party(problem, party) and problem.parties[party].holds.has(piece)
}

pub spec fn needs(problem: Problem, party: Int, piece: Int) -> Bool {
  is_party(problem, party) and problem.parties[party].needs.has(piece)
}

pub spec fn receives(round: [Transfer], party: Int, piece: Int) -> Bool {
  any transfer in round { transfer.to == party and transfer.piece == piece }
}

pub spec fn sends(round: [Transfer], party: Int, piece: Int) -> Bool {
  any transfer in round { transfer.from == party and transfer.piece == piece }
}

// Whether a party has a piece once these rounds are over.
pub spec fn has(problem: Problem, rounds: [List<Transfer>], party: Int, piece: Int) -> Bool {
  starts_with(problem, party, piece) or any round in rounds { receives(round, party, piece) }
}

pub spec fn allows(limits: Limits, sent: Int, received: Int) -> Bool {
  if limits.total is some(total) and sent + received > total { return false }
  sent <= limits.sends and received <= limits.receives
}

// Whether a party's limits let it send and receive this many pieces in one round.
pub spec fn may_handle(problem: Problem, party: Int, sent: Int, received: Int) -> Bool {
  is_party(problem, party) and allows(problem.parties[party].limits, sent, received)
}

// Whether a transfer between these parties leaves the group. One the other way would enter it.
pub spec fn leaves(group: Group, from: Int, to: Int) -> Bool {
  group.members.has(from) and not group.members.has(to)
}

pub spec fn follows_links(problem: Problem, rounds: [List<Transfer>]) -> Bool {
  every round in rounds {
    every transfer in round { is_linked(problem, transfer.from, transfer.to) }
  }
}

pub spec fn is_within_limits(problem: Problem, round: [Transfer]) -> Bool {
  if not round.all(each => is_party(problem, each.from) and is_party(problem, each.to)) {
    return false
  }

  every party in 0..problem.parties.size {
    may_handle(
      problem,
      party,
      round.count(transfer => transfer.from == party),
      round.count(transfer => transfer.to == party),
    )
  }
}

pub spec fn is_within_group_limits(problem: Problem, round: [Transfer]) -> Bool {
  every group in problem.groups {
    allows(
      group.limits,
      round.count(transfer => leaves(group, transfer.from, transfer.to)),
      round.count(transfer => leaves(group, transfer.to, transfer.from)),
    )
  }
}

pub spec fn keeps_limits(problem: Problem, rounds: [List<Transfer>]) -> Bool {
  every round in rounds {
    is_within_limits(problem, round) and is_within_group_limits(problem, round)
  }
}

// A sender had the piece before the round began.
pub spec fn sends_in_turn(problem: Problem, rounds: [List<Transfer>]) -> Bool {
  every at in 0..rounds.size {
    every transfer in rounds[at] { has(problem, rounds[..at], transfer.from, transfer.piece) }
  }
}

// A receiver didn't have the piece before the round, and gets it just once in the round.
pub spec fn never_repeats(problem: Problem, rounds: [List<Transfer>]) -> Bool {
  every at in 0..rounds.size {
    every index, transfer in rounds[at] {
      not has(problem, rounds[..at], transfer.to, transfer.piece)
        and not receives(rounds[at][..index], transfer.to, transfer.piece)
    }
  }
}

pub spec fn meets_or_names_needs(
  problem: Problem,
  rounds: [List<Transfer>],
  unreachable: [Need],
) -> Bool {
  every index, party in problem.parties {
    every piece in party.needs {
      has(problem, rounds, index, piece) or unreachable.has(Need { party: index, piece })
    }
  }
}

// Each receiver needs the piece or passes it on. Since nobody gets a piece twice, passing it on has
// to end with somebody who needs it.
pub spec fn wastes_nothing(problem: Problem, rounds: [List<Transfer>]) -> Bool {
  every round in rounds {
    every transfer in round {
      needs(problem, transfer.to, transfer.piece)
        or any other in rounds { sends(other, transfer.to, transfer.piece) }
    }
  }
}

// The first transfer brings a piece to a party that doesn't need it, the second passes it on, and a
// link leads straight from the first's sender to the second's receiver.
pub spec fn is_detour(problem: Problem, first: Transfer, second: Transfer) -> Bool {
  first.to == second.from
    and first.piece == second.piece
    and not needs(problem, first.to, first.piece)
    and is_linked(problem, first.from, second.to)
}

// Whether a round would keep every limit if another party made its transfer at this index.
pub spec fn could_send_instead(problem: Problem, round: [Transfer], index: Int, from: Int) -> Bool {
  if not 0 <= index < round.size { return false }
  changed = round.with_item_at(index, Transfer { ..round[index], from })
  is_within_limits(problem, changed) and is_within_group_limits(problem, changed)
}

// A piece only takes a detour where going straight, in the go-between's round, would break a limit.
pub spec fn goes_straight(problem: Problem, rounds: [List<Transfer>]) -> Bool {
  every round in rounds {
    every index, second in round {
      every other in rounds {
        every first in other {
          if is_detour(problem, first, second) {
            not could_send_instead(problem, round, index, first.from)
          }
        }
      }
    }
  }
}

// No round is empty, and the transfers and needs are in the order that Plan gives, each just once.
pub spec fn is_tidy(rounds: [List<Transfer>], unreachable: [Need]) -> Bool {
  (every round in rounds {
    round.size > 0 and every at in 1..round.size {
      (round[at - 1].from, round[at - 1].to, round[at - 1].piece)
        < (round[at].from, round[at].to, round[at].piece)
    }
  })
    and every at in 1..unreachable.size {
      (unreachable[at - 1].party, unreachable[at - 1].piece)
        < (unreachable[at].party, unreachable[at].piece)
    }
}

// Whether a schedule could be carried out, however slow or wasteful it is.
pub spec fn is_possible(problem: Problem, rounds: [List<Transfer>]) -> Bool {
  follows_links(problem, rounds)
    and keeps_limits(problem, rounds)
    and sends_in_turn(problem, rounds)
}

pub spec fn cannot_be_met(problem: Problem, need: Need) -> Bool {
  every rounds: List<List<Transfer>> {
    if is_possible(problem, rounds) { not has(problem, rounds, need.party, need.piece) }
  }
}

pub spec fn names_only_hopeless_needs(problem: Problem, unreachable: [Need]) -> Bool {
  every need in unreachable {
    needs(problem, need.party, need.piece) and cannot_be_met(problem, need)
  }
}

// No schedule that could be carried out meets the other needs in fewer rounds.
pub spec fn is_lower_bound(problem: Problem, unreachable: [Need], bound: Int) -> Bool {
  every rounds: List<List<Transfer>> {
    if is_possible(problem, rounds) and meets_or_names_needs(problem, rounds, unreachable) {
      rounds.size >= bound
    }
  }
}

// All the needs are for the same piece, and the links form no cycle, whichever way they point.
pub spec fn is_one_piece_on_a_forest(problem: Problem) -> Bool {
  (any piece: Int {
    every party in problem.parties {
      every need in party.needs { need == piece }
    }
  }) and every parties: List<Int> { not is_cycle(problem, parties) }
}

// Each group has room for every link at once, in each direction that no group closes.
pub spec fn has_wide_groups(problem: Problem) -> Bool {
  forward = problem.links.map(link => Transfer { from: link.from, to: link.to, piece: 0 })
  back = problem.links
    .filter(link => not link.is_one_way)
    .map(link => Transfer { from: link.to, to: link.from, piece: 0 })

  is_within_group_limits(
    problem,
    (forward + back).filter(each => is_open(problem, each.from, each.to)),
  )
}

pub spec fn is_cycle(problem: Problem, parties: [Int]) -> Bool {
  parties.size >= 3 and parties.all_distinct(party => party) and every at, party in parties {
    is_linked(problem, party, parties[(at + 1) % parties.size])
      or is_linked(problem, parties[(at + 1) % parties.size], party)
  }
}

pub spec fn can_pass(problem: Problem, from: Int, to: Int) -> Bool {
  is_linked(problem, from, to)
    and may_handle(problem, from, 1, 0)
    and may_handle(problem, to, 0, 1)
    and is_open(problem, from, to)
}

// Each group has room for one transfer between these parties.
pub spec fn is_open(problem: Problem, from: Int, to: Int) -> Bool {
  every group in problem.groups {
    (not leaves(group, from, to) or allows(group.limits, 1, 0))
      and (not leaves(group, to, from) or allows(group.limits, 0, 1))
  }
}

// The flagged parties include all of the piece's holders, and none can pass anything to an
// outsider.
pub spec fn encloses(problem: Problem, piece: Int, is_inside: [Bool]) -> Bool {
  is_inside.size == problem.parties.size
    and (every party in 0..is_inside.size {
      if starts_with(problem, party, piece) { is_inside[party] }
    })
    and every from in 0..is_inside.size {
      every to in 0..is_inside.size {
        if is_inside[from] and can_pass(problem, from, to) { is_inside[to] }
      }
    }
}

pub proof fn outsider_is_cut_off(problem: Problem, need: Need, is_inside: [Bool]) {
  require encloses(problem, need.piece, is_inside)
  require 0 <= need.party < is_inside.size, not is_inside[need.party]
  claim cannot_be_met(problem, need)

  prove every rounds: List<List<Transfer>> {
    if is_possible(problem, rounds) { not has(problem, rounds, need.party, need.piece) }
  } by {
    if is_possible(problem, rounds) {
      piece_stays_inside(problem, need.piece, is_inside, rounds, rounds.size)
    }
  }
}

proof fn piece_stays_inside(
  problem: Problem,
  piece: Int,
  is_inside: [Bool],
  rounds: [List<Transfer>],
  done: Int,
) {
  require encloses(problem, piece, is_inside),
    is_possible(problem, rounds),
    0 <= done <= rounds.size
  claim every party in 0..is_inside.size {
    if has(problem, rounds[..done], party, piece) { is_inside[party] }
  }

  if done > 0 {
    piece_stays_inside(problem, piece, is_inside, rounds, done - 1)

    // The last round only uses ways that the enclosure covers.
    prove every transfer in rounds[done - 1] { can_pass(problem, transfer.from, transfer.to) }
  }
}
