// Checks a finished schedule against the caller's own problem. It shares no code with the planners,
// so a mistake of theirs can't hide here.

import graph { Graph }
import ../spread { Limits, Need, Problem, Transfer }
import ./rules

pub type Fault = no_link | out_of_turn | over_limit | need_unaccounted | not_cut_off | wasted

// A party and a piece.
type Holding = (Int, Int)

pub fn find_fault(problem: Problem, rounds: [List<Transfer>], unreachable: [Need]) -> Fault? {
  claim if result is none {
    rules.follows_links(problem, rounds)
      and rules.keeps_limits(problem, rounds)
      and rules.sends_in_turn(problem, rounds)
      and rules.never_repeats(problem, rounds)
      and rules.meets_or_names_needs(problem, rounds, unreachable)
      and rules.wastes_nothing(problem, rounds)
  }

  if not check_links(problem, rounds) { return :no_link }
  if not rounds.all(round => check_limits(problem, round)) { return :over_limit }
  held = replay(problem, rounds) else return :out_of_turn
  needs = all_needs(problem)
  if not check_needs(needs, held, unreachable) { return :need_unaccounted }
  if not check_cut_off(problem, unreachable) { return :not_cut_off }
  if not check_use(needs, rounds) { return :wasted }
  none
}

fn check_links(problem: Problem, rounds: [List<Transfer>]) -> Bool {
  claim if result { rules.follows_links(problem, rounds) }

  ways = all_ways(problem)
  rounds.all(round => round.all(transfer => ways.has((transfer.from, transfer.to))))
}

fn all_ways(problem: Problem) -> Set<(Int, Int)> {
  claim every from: Int, to: Int { result.has((from, to)) == rules.is_linked(problem, from, to) }

  var ways = Set<(Int, Int)>()
  for at, link in problem.links {
    invariant every from: Int, to: Int {
      ways.has((from, to)) == any done in problem.links[..at] { rules.joins(done, from, to) }
    }

    ways.add((link.from, link.to))
    if not link.is_one_way { ways.add((link.to, link.from)) }
  }

  ways
}

fn check_limits(problem: Problem, round: [Transfer]) -> Bool {
  claim if result { rules.is_within_limits(problem, round) }

  var sent = Map<Int, Int>(), received = Map<Int, Int>()
  for at, transfer in round {
    invariant every party: Int {
      (sent.get(party) else 0) == round[..at].count(done => done.from == party)
        and (received.get(party) else 0) == round[..at].count(done => done.to == party)
    }

    sent.increment(transfer.from)
    received.increment(transfer.to)
  }

  round.all(transfer => {
    has_room(problem, transfer.from, sent, received)
      and has_room(problem, transfer.to, sent, received)
  })
}

fn has_room(problem: Problem, party: Int, sent: Map<Int, Int>, received: Map<Int, Int>) -> Bool {
  0 <= party < problem.parties.size
    and allows(problem.parties[party].limits, sent.get(party) else 0, received.get(party) else 0)
}

fn allows(limits: Limits, sent: Int, received: Int) -> Bool {
  if limits.total is some(total) and sent + received > total { return false }
  sent <= limits.sends and received <= limits.receives
}

// Returns who has what at the end, or none if a piece is sent too soon or arrives twice.
fn replay(problem: Problem, rounds: [List<Transfer>]) -> Set<Holding>? {
  claim if result is some(held) {
    rules.sends_in_turn(problem, rounds)
      and rules.never_repeats(problem, rounds)
      and every party: Int, piece: Int {
        held.has((party, piece)) == rules.has(problem, rounds, party, piece)
      }
  }

  var held = first_holdings(problem)
  for at, round in rounds {
    invariant rules.sends_in_turn(problem, rounds[..at])
    invariant rules.never_repeats(problem, rounds[..at])
    invariant every party: Int, piece: Int {
      held.has((party, piece)) == rules.has(problem, rounds[..at], party, piece)
    }

    if not round.all(transfer => held.has((transfer.from, transfer.piece))) { return none }
    if not add_arrivals(edit held, round) { return none }
  }

  held
}

// Returns false if a piece arrives where it already is.
fn add_arrivals(edit held: Set<Holding>, round: [Transfer]) -> Bool {
  claim if result {
    every index, transfer in round {
      not (old held).has((transfer.to, transfer.piece))
        and not rules.receives(round[..index], transfer.to, transfer.piece)
    }
  }

  claim if result {
    every party: Int, piece: Int {
      held.has((party, piece))
        == ((old held).has((party, piece)) or rules.receives(round, party, piece))
    }
  }

  for at, transfer in round {
    invariant every party: Int, piece: Int {
      held.has((party, piece))
        == ((old held).has((party, piece)) or rules.receives(round[..at], party, piece))
    }

    if not held.add((transfer.to, transfer.piece)) { return false }
  }

  true
}

fn first_holdings(problem: Problem) -> Set<Holding> {
  claim every party: Int, piece: Int {
    result.has((party, piece)) == rules.starts_with(problem, party, piece)
  }

  var held = Set<Holding>()
  for at, each in problem.parties {
    invariant every party: Int, piece: Int {
      held.has((party, piece)) == (party < at and rules.starts_with(problem, party, piece))
    }

    add_pieces(edit held, at, each.holds)
  }

  held
}

fn all_needs(problem: Problem) -> Set<Holding> {
  claim every party: Int, piece: Int {
    result.has((party, piece)) == rules.needs(problem, party, piece)
  }

  var needs = Set<Holding>()
  for at, each in problem.parties {
    invariant every party: Int, piece: Int {
      needs.has((party, piece)) == (party < at and rules.needs(problem, party, piece))
    }

    add_pieces(edit needs, at, each.needs)
  }

  needs
}

fn add_pieces(edit set: Set<Holding>, owner: Int, pieces: [Int]) {
  claim every party: Int, piece: Int {
    set.has((party, piece))
      == ((old set).has((party, piece)) or (party == owner and pieces.has(piece)))
  }

  for at, each in pieces {
    invariant every party: Int, piece: Int {
      set.has((party, piece))
        == ((old set).has((party, piece)) or (party == owner and pieces[..at].has(piece)))
    }

    set.add((owner, each))
  }
}

fn check_needs(needs: Set<Holding>, held: Set<Holding>, unreachable: [Need]) -> Bool {
  claim if result {
    every party: Int, piece: Int {
      if needs.has((party, piece)) {
        held.has((party, piece)) or unreachable.has(Need { party, piece })
      }
    }
  }

  claim if result {
    every need in unreachable { needs.has((need.party, need.piece)) }
  }

  named = Set.of(unreachable)
  unreachable.all(need => needs.has((need.party, need.piece)))
    and needs.all(((party, piece)) => held.has((party, piece)) or named.has(Need { party, piece }))
}

fn check_cut_off(problem: Problem, unreachable: [Need]) -> Bool {
  if unreachable.is_empty() { return true }

  var ways = List<(Int, Int)>()
  for (from, to) in all_ways(problem) {
    sender = problem.parties.get(from) else return false
    receiver = problem.parties.get(to) else return false
    if allows(sender.limits, 1, 0) and allows(receiver.limits, 0, 1) { ways.push((from, to)) }
  }

  links = Graph.from_edges(problem.parties.size, ways) else return false
  var holders = Map<Int, List<Int>>()
  for index, party in problem.parties {
    for piece in party.holds { holders.get_or_insert(piece, []).push(index) }
  }

  for piece, needs in unreachable.group_by(need => need.piece) {
    is_reached = links.reached(holders.get(piece) else continue)
    if not needs.all(need => is_reached.get(need.party) == false) { return false }
  }

  true
}

fn check_use(needs: Set<Holding>, rounds: [List<Transfer>]) -> Bool {
  passed_on = all_sent(rounds)
  rounds.all(round => round.all(transfer => {
    needs.has((transfer.to, transfer.piece)) or passed_on.has((transfer.to, transfer.piece))
  }))
}

fn all_sent(rounds: [List<Transfer>]) -> Set<Holding> {
  claim every party: Int, piece: Int {
    if result.has((party, piece)) {
      any round in rounds { rules.sends(round, party, piece) }
    }
  }

  var sent = Set<Holding>()
  for round in rounds {
    for transfer in round { sent.add((transfer.from, transfer.piece)) }
  }

  sent
}
