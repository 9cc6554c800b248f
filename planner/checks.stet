// Checks a finished schedule against the caller's own problem. It shares no code with the planners,
// so a mistake of theirs can't hide here.

import graph { Graph }
import ../spread { Limits, Need, Problem, Transfer }
import ./rules

pub type Fault =
  | no_link
  | out_of_turn
  | over_limit
  | over_group_limit
  | need_unaccounted
  | not_cut_off
  | wasted
  | detour
  | untidy

// A party and a piece.
type Holding = (Int, Int)

// The indexes of the groups that each party is in.
type Memberships = List<Set<Int>>

// How many transfers each party, or each group, sends and receives in a round.
data Loads { sent: Map<Int, Int>, received: Map<Int, Int> }

fn Loads.sent_by(self, index: Int) -> Int { @sent.get(index) else 0 }
fn Loads.received_by(self, index: Int) -> Int { @received.get(index) else 0 }

pub fn find_fault(problem: Problem, rounds: [List<Transfer>], unreachable: [Need]) -> Fault? {
  claim if result is none {
    rules.follows_links(problem, rounds)
      and rules.keeps_limits(problem, rounds)
      and rules.sends_in_turn(problem, rounds)
      and rules.never_repeats(problem, rounds)
      and rules.meets_or_names_needs(problem, rounds, unreachable)
      and rules.names_only_hopeless_needs(problem, unreachable)
      and rules.wastes_nothing(problem, rounds)
      and rules.goes_straight(problem, rounds)
      and rules.is_tidy(rounds, unreachable)
  }

  ways = all_ways(problem)
  if not check_links(problem, ways, rounds) { return :no_link }
  if not rounds.all(round => check_limits(problem, round)) { return :over_limit }
  if not check_groups(problem, rounds) { return :over_group_limit }
  held = replay(problem, rounds) else return :out_of_turn
  needs = all_needs(problem)
  if not check_needs(needs, held, unreachable) { return :need_unaccounted }
  if not check_cut_off(problem, unreachable) { return :not_cut_off }
  if not check_use(needs, rounds) { return :wasted }
  if not check_straight(problem, ways, needs, rounds) { return :detour }
  if not check_tidy(rounds, unreachable) { return :untidy }
  none
}

fn check_links(problem: Problem, ways: Set<(Int, Int)>, rounds: [List<Transfer>]) -> Bool {
  proved require are_ways(problem, ways)
  claim if result { rules.follows_links(problem, rounds) }

  rounds.all(round => round.all(transfer => ways.has((transfer.from, transfer.to))))
}

spec fn are_ways(problem: Problem, ways: Set<(Int, Int)>) -> Bool {
  every from: Int, to: Int { ways.has((from, to)) == rules.is_linked(problem, from, to) }
}

pub fn all_ways(problem: Problem) -> Set<(Int, Int)> {
  claim every from: Int, to: Int { result.has((from, to)) == rules.is_linked(problem, from, to) }

  var ways = Set<(Int, Int)>()
  for at, link in problem.links {
    invariant every from: Int, to: Int {
      ways.has((from, to)) == any done in problem.links[..at] { rules.joins(done, from, to) }
    }

    ways.add((link.from, link.to))
    if not link.is_one_way { ways.add((link.to, link.from)) }
  }

  ways
}

fn check_limits(problem: Problem, round: [Transfer]) -> Bool {
  claim if result { rules.is_within_limits(problem, round) }

  loads = party_loads(round)
  round.all(transfer => [transfer.from, transfer.to].all(party => {
    has_room(problem, party, loads.sent_by(party), loads.received_by(party))
  }))
}

fn party_loads(round: [Transfer]) -> Loads {
  claim every party: Int {
    result.sent_by(party) == round.count(each => each.from == party)
      and result.received_by(party) == round.count(each => each.to == party)
  }

  var sent = Map<Int, Int>(), received = Map<Int, Int>()
  for at, transfer in round {
    invariant every party: Int {
      (sent.get(party) else 0) == round[..at].count(done => done.from == party)
        and (received.get(party) else 0) == round[..at].count(done => done.to == party)
    }

    sent.increment(transfer.from)
    received.increment(transfer.to)
  }

  Loads { sent, received }
}

fn has_room(problem: Problem, party: Int, sent: Int, received: Int) -> Bool {
  problem.parties.get(party) is some(known) and is_within(known.limits, sent, received)
}

fn is_within(limits: Limits, sent: Int, received: Int) -> Bool {
  if limits.total is some(total) and sent + received > total { return false }
  sent <= limits.sends and received <= limits.receives
}

fn check_groups(problem: Problem, rounds: [List<Transfer>]) -> Bool {
  claim if result {
    every round in rounds { rules.is_within_group_limits(problem, round) }
  }

  if problem.groups.is_empty() { return true }
  memberships = all_memberships(problem)
  rounds.all(round => fits_groups(problem, memberships, round))
}

pub fn fits_groups(problem: Problem, memberships: Memberships, round: [Transfer]) -> Bool {
  proved require are_memberships(problem, memberships, problem.groups.size, [])
  claim result == rules.is_within_group_limits(problem, round)

  loads = group_loads(problem, memberships, round)
  (loads.sent.keys() + loads.received.keys()).all(group => {
    is_within(problem.groups[group].limits, loads.sent_by(group), loads.received_by(group))
  })
}

fn group_loads(problem: Problem, memberships: Memberships, round: [Transfer]) -> Loads {
  proved require are_memberships(problem, memberships, problem.groups.size, [])
  claim every index, group in problem.groups {
    result.sent_by(index) == round.count(each => rules.leaves(group, each.from, each.to))
      and result.received_by(index) == round.count(each => rules.leaves(group, each.to, each.from))
  }

  var sent = Map<Int, Int>(), received = Map<Int, Int>()
  for at, transfer in round {
    invariant every index, group in problem.groups {
      (sent.get(index) else 0) == round[..at].count(done => rules.leaves(group, done.from, done.to))
        and (received.get(index) else 0)
          == round[..at].count(done => rules.leaves(group, done.to, done.from))
    }

    count_left(edit sent, memberships[transfer.from], memberships[transfer.to])
    count_left(edit received, memberships[transfer.to], memberships[transfer.from])
  }

  Loads { sent, received }
}

// Adds 1 for each group that's in `from` and not in `to`.
fn count_left(edit counts: Map<Int, Int>, from: Set<Int>, to: Set<Int>) {
  claim every group: Int {
    (counts.get(group) else 0)
      == ((old counts).get(group) else 0)
        + if from.has(group) and not to.has(group) { 1 } else { 0 }
  }

  for group in from {
    if not to.has(group) { counts.get_or_insert(group, 0) += 1 }
  }
}

pub fn all_memberships(problem: Problem) -> Memberships {
  claim are_memberships(problem, result, problem.groups.size, [])

  var memberships = List.filled(problem.parties.size, Set<Int>())
  for index, group in problem.groups {
    invariant are_memberships(problem, memberships, index, [])

    for at, member in group.members {
      invariant are_memberships(problem, memberships, index, group.members[..at])

      memberships[member].add(index)
    }
  }

  memberships
}

// The memberships are those of the groups before `next`, and `more` of that one's.
spec fn are_memberships(problem: Problem, memberships: [Set<Int>], next: Int, more: [Int]) -> Bool {
  memberships.size == problem.parties.size and every party in 0..memberships.size {
    every index: Int {
      memberships[party].has(index)
        == ((index < next and problem.groups.get(index) is some(group) and group.members.has(party))
          or (index == next and more.has(party)))
    }
  }
}

// Returns who has what at the end, or none if a piece is sent too soon or arrives twice.
fn replay(problem: Problem, rounds: [List<Transfer>]) -> Set<Holding>? {
  claim if result is some(held) {
    rules.sends_in_turn(problem, rounds)
      and rules.never_repeats(problem, rounds)
      and every party: Int, piece: Int {
        held.has((party, piece)) == rules.has(problem, rounds, party, piece)
      }
  }

  var held = first_holdings(problem)
  for round in rounds {
    if not round.all(transfer => held.has((transfer.from, transfer.piece))) { return none }
    if not add_arrivals(edit held, round) { return none }
  }

  held
}

// Returns false if a piece arrives where it already is.
fn add_arrivals(edit held: Set<Holding>, round: [Transfer]) -> Bool {
  claim if result {
    every index, transfer in round {
      not (old held).has((transfer.to, transfer.piece))
        and not rules.receives(round[..index], transfer.to, transfer.piece)
    }
  }

  claim if result {
    every party: Int, piece: Int {
      held.has((party, piece))
        == ((old held).has((party, piece)) or rules.receives(round, party, piece))
    }
  }

  for at, transfer in round {
    invariant every party: Int, piece: Int {
      held.has((party, piece))
        == ((old held).has((party, piece)) or rules.receives(round[..at], party, piece))
    }

    if not held.add((transfer.to, transfer.piece)) { return false }
  }

  true
}

fn first_holdings(problem: Problem) -> Set<Holding> {
  claim every party: Int, piece: Int {
    result.has((party, piece)) == rules.starts_with(problem, party, piece)
  }

  var held = Set<Holding>()
  for at, each in problem.parties {
    invariant every party: Int, piece: Int {
      held.has((party, piece)) == (party < at and rules.starts_with(problem, party, piece))
    }

    add_pieces(edit held, at, each.holds)
  }

  held
}

fn all_needs(problem: Problem) -> Set<Holding> {
  claim every party: Int, piece: Int {
    result.has((party, piece)) == rules.needs(problem, party, piece)
  }

  var needs = Set<Holding>()
  for at, each in problem.parties {
    invariant every party: Int, piece: Int {
      needs.has((party, piece)) == (party < at and rules.needs(problem, party, piece))
    }

    add_pieces(edit needs, at, each.needs)
  }

  needs
}

fn add_pieces(edit set: Set<Holding>, owner: Int, pieces: [Int]) {
  claim every party: Int, piece: Int {
    set.has((party, piece))
      == ((old set).has((party, piece)) or (party == owner and pieces.has(piece)))
  }

  for each in pieces { set.add((owner, each)) }
}

fn check_needs(needs: Set<Holding>, held: Set<Holding>, unreachable: [Need]) -> Bool {
  claim if result {
    every party: Int, piece: Int {
      if needs.has((party, piece)) {
        held.has((party, piece)) or unreachable.has(Need { party, piece })
      }
    }
  }

  claim if result {
    every need in unreachable { needs.has((need.party, need.piece)) }
  }

  named = Set.of(unreachable)
  unreachable.all(need => needs.has((need.party, need.piece)))
    and needs.all(((party, piece)) => held.has((party, piece)) or named.has(Need { party, piece }))
}

fn check_cut_off(problem: Problem, unreachable: [Need]) -> Bool {
  claim if result {
    every need in unreachable { rules.cannot_be_met(problem, need) }
  }

  if unreachable.is_empty() { return true }
  ways = usable_ways(problem)
  links = Graph.from_edges(problem.parties.size, ways) else return false
  held = first_holdings(problem)

  var confirmed = Set<Need>()
  for piece, needs in unreachable.group_by(need => need.piece) {
    invariant every need in confirmed { rules.cannot_be_met(problem, need) }

    is_holder = List.filled_by(problem.parties.size, party => held.has((party, piece)))
    is_inside = links.descendants(is_holder)
    if not is_enclosure(is_inside, is_holder, ways) { return false }
    prove rules.encloses(problem, piece, is_inside)

    for need in needs {
      invariant every done in confirmed { rules.cannot_be_met(problem, done) }

      if need.piece == piece and is_inside.get(need.party) == false {
        proof rules.outsider_is_cut_off(problem, need, is_inside)
        confirmed.add(need)
      }
    }
  }

  unreachable.all(need => confirmed.has(need))
}

fn usable_ways(problem: Problem) -> List<(Int, Int)> {
  claim every from: Int, to: Int {
    if rules.can_pass(problem, from, to) { result.has((from, to)) }
  }

  memberships = all_memberships(problem)
  all_ways(problem).keys().filter(((from, to)) => {
    has_room(problem, from, 1, 0)
      and has_room(problem, to, 0, 1)
      and is_open(problem, memberships, from, to)
  })
}

// Whether the groups have room for one transfer between these parties.
pub fn is_open(problem: Problem, memberships: Memberships, from: Int, to: Int) -> Bool {
  claim if are_memberships(problem, memberships, problem.groups.size, []) {
    result == rules.is_open(problem, from, to)
  }

  memberships[from].all(group => {
    is_within(problem.groups[group].limits, 1, 0) or memberships[to].has(group)
  })
    and memberships[to].all(group => {
      is_within(problem.groups[group].limits, 0, 1) or memberships[from].has(group)
    })
}

// Whether the holders are all inside, and no way leads out.
fn is_enclosure(is_inside: [Bool], is_holder: [Bool], ways: [(Int, Int)]) -> Bool {
  for party, holds in is_holder {
    if holds and not is_inside[party] { return false }
  }

  ways.all(((from, to)) => is_inside[to] or not is_inside[from])
}

fn check_use(needs: Set<Holding>, rounds: [List<Transfer>]) -> Bool {
  passed_on = all_sent(rounds)
  rounds.all(round => round.all(transfer => {
    needs.has((transfer.to, transfer.piece)) or passed_on.has((transfer.to, transfer.piece))
  }))
}

fn all_sent(rounds: [List<Transfer>]) -> Set<Holding> {
  claim every party: Int, piece: Int {
    if result.has((party, piece)) {
      any round in rounds { rules.sends(round, party, piece) }
    }
  }

  var sent = Set<Holding>()
  for round in rounds {
    for transfer in round { sent.add((transfer.from, transfer.piece)) }
  }

  sent
}

fn check_straight(
  problem: Problem,
  ways: Set<(Int, Int)>,
  needs: Set<Holding>,
  rounds: [List<Transfer>],
) -> Bool {
  proved require are_ways(problem, ways)
  proved require every party: Int, piece: Int {
    needs.has((party, piece)) == rules.needs(problem, party, piece)
  }

  claim if result { rules.goes_straight(problem, rounds) }

  suppliers = all_suppliers(needs, rounds) else return false
  if suppliers.is_empty() { return true }
  memberships = all_memberships(problem)
  rounds.all(round => {
    instead = round.map(each => shortcut(ways, suppliers, each))
    instead.all(from => from is none) or lacks_room(problem, memberships, round, instead)
  })
}

// Who sends each piece to each party that doesn't need it, or none if one arrives twice.
fn all_suppliers(needs: Set<Holding>, rounds: [List<Transfer>]) -> Map<Holding, Int>? {
  claim if result is some(suppliers) {
    every round in rounds {
      every each in round {
        needs.has((each.to, each.piece)) or suppliers.get((each.to, each.piece)) == each.from
      }
    }
  }

  var suppliers = Map<Holding, Int>()
  for round in rounds {
    for each in round {
      if needs.has((each.to, each.piece)) { continue }
      if suppliers.get_or_insert((each.to, each.piece), each.from) != each.from { return none }
    }
  }

  suppliers
}

// If a transfer ends a detour, the party that the piece could come straight from.
fn shortcut(ways: Set<(Int, Int)>, suppliers: Map<Holding, Int>, transfer: Transfer) -> Int? {
  from = try suppliers.get((transfer.from, transfer.piece))
  if ways.has((from, transfer.to)) { from } else { none }
}

// Whether each of these other senders would break a limit by making the transfer at its index.
fn lacks_room(
  problem: Problem,
  memberships: Memberships,
  round: [Transfer],
  instead: [Int?],
) -> Bool {
  proved require are_memberships(problem, memberships, problem.groups.size, [])
  proved require instead.size == round.size
  claim if result {
    every index, other in instead {
      if other is some(from) { not rules.could_send_instead(problem, round, index, from) }
    }
  }

  parties = party_loads(round)
  groups = group_loads(problem, memberships, round)
  for index, transfer in round {
    from = instead[index] else continue
    if from == transfer.from { return false }
    if has_room(problem, from, parties.sent_by(from) + 1, parties.received_by(from))
        and not overfills_group(problem, memberships, groups, transfer, from) {
      return false
    }
  }

  true
}

// Whether a group would go over a limit if another party made one of the round's transfers.
fn overfills_group(
  problem: Problem,
  memberships: Memberships,
  loads: Loads,
  transfer: Transfer,
  from: Int,
) -> Bool {
  before = memberships[transfer.from]
  after = memberships[from]

  // Only a group with just one of the two senders carries anything else.
  (before.keys() + after.keys()).any(group => {
    change = Int(after.has(group)) - Int(before.has(group))
    (sent, received) = (loads.sent_by(group), loads.received_by(group))
    limits = problem.groups[group].limits
    if memberships[transfer.to].has(group) {
      not is_within(limits, sent, received - change)
    } else {
      not is_within(limits, sent + change, received)
    }
  })
}

fn check_tidy(rounds: [List<Transfer>], unreachable: [Need]) -> Bool {
  claim result == rules.is_tidy(rounds, unreachable)

  rounds.all(round => {
    not round.is_empty() and is_rising(round, each => (each.from, each.to, each.piece))
  }) and is_rising(unreachable, need => (need.party, need.piece))
}

fn is_rising<T, K: Ordered>(items: [T], key: fn(T) -> K) -> Bool {
  every at in 1..items.size { key(items[at - 1]) < key(items[at]) }
}
