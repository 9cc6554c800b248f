// Checks a finished schedule against the caller's own problem. It shares no code with the planners,
// so a mistake of theirs can't hide here.

import graph { Graph }
import ../spread { Limits, Need, Problem, Transfer }

pub type Fault = no_link | out_of_turn | over_limit | need_unaccounted | not_cut_off | wasted

// A party and a piece.
type Holding = (Int, Int)

pub fn find_fault(problem: Problem, rounds: [List<Transfer>], unreachable: [Need]) -> Fault? {
  if not check_links(problem, rounds) { return :no_link }
  if not rounds.all(round => check_limits(problem, round)) { return :over_limit }
  held = replay(problem, rounds) else return :out_of_turn
  needs = all_needs(problem)
  if not check_needs(needs, held, unreachable) { return :need_unaccounted }
  if not check_cut_off(problem, unreachable) { return :not_cut_off }
  if not check_use(needs, rounds) { return :wasted }
  none
}

fn check_links(problem: Problem, rounds: [List<Transfer>]) -> Bool {
  ways = all_ways(problem)
  rounds.all(round => round.all(transfer => ways.has((transfer.from, transfer.to))))
}

fn all_ways(problem: Problem) -> Set<(Int, Int)> {
  var ways = Set<(Int, Int)>()
  for link in problem.links {
    ways.add((link.from, link.to))
    if not link.is_one_way { ways.add((link.to, link.from)) }
  }

  ways
}

fn check_limits(problem: Problem, round: [Transfer]) -> Bool {
  var sent = Map<Int, Int>(), received = Map<Int, Int>()
  for transfer in round {
    sent.increment(transfer.from)
    received.increment(transfer.to)
  }

  round.all(transfer => {
    has_room(problem, transfer.from, sent, received)
      and has_room(problem, transfer.to, sent, received)
  })
}

fn has_room(problem: Problem, party: Int, sent: Map<Int, Int>, received: Map<Int, Int>) -> Bool {
  0 <= party < problem.parties.size
    and allows(problem.parties[party].limits, sent.get(party) else 0, received.get(party) else 0)
}

fn allows(limits: Limits, sent: Int, received: Int) -> Bool {
  if limits.total is some(total) and sent + received > total { return false }
  sent <= limits.sends and received <= limits.receives
}

// Returns who has what at the end, or none if a piece is sent too soon or arrives twice.
fn replay(problem: Problem, rounds: [List<Transfer>]) -> Set<Holding>? {
  var held = Set<Holding>()
  for index, party in problem.parties {
    for piece in party.holds { held.add((index, piece)) }
  }

  for round in rounds {
    if not round.all(transfer => held.has((transfer.from, transfer.piece))) { return none }
    for transfer in round {
      if not held.add((transfer.to, transfer.piece)) { return none }
    }
  }

  held
}

fn all_needs(problem: Problem) -> Set<Holding> {
  var needs = Set<Holding>()
  for index, party in problem.parties {
    for piece in party.needs { needs.add((index, piece)) }
  }

  needs
}

fn check_needs(needs: Set<Holding>, held: Set<Holding>, unreachable: [Need]) -> Bool {
  var named = Set<Holding>()
  for need in unreachable { named.add((need.party, need.piece)) }
  needs.has_all(named) and needs.all(need => held.has(need) or named.has(need))
}

fn check_cut_off(problem: Problem, unreachable: [Need]) -> Bool {
  if unreachable.is_empty() { return true }

  var ways = List<(Int, Int)>()
  for (from, to) in all_ways(problem) {
    sender = problem.parties.get(from) else return false
    receiver = problem.parties.get(to) else return false
    if allows(sender.limits, 1, 0) and allows(receiver.limits, 0, 1) { ways.push((from, to)) }
  }

  links = Graph.from_edges(problem.parties.size, ways) else return false
  var holders = Map<Int, List<Int>>()
  for index, party in problem.parties {
    for piece in party.holds { holders.get_or_insert(piece, []).push(index) }
  }

  for piece, needs in unreachable.group_by(need => need.piece) {
    is_reached = links.reached(holders.get(piece) else continue)
    if not needs.all(need => is_reached.get(need.party) == false) { return false }
  }

  true
}

fn check_use(needs: Set<Holding>, rounds: [List<Transfer>]) -> Bool {
  var passed_on = Set<Holding>()
  for round in rounds {
    for transfer in round { passed_on.add((transfer.from, transfer.piece)) }
  }

  rounds.all(round => round.all(transfer => {
    needs.has((transfer.to, transfer.piece)) or passed_on.has((transfer.to, transfer.piece))
  }))
}
