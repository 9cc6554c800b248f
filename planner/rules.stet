// The rules that a plan keeps, stated in the caller's terms. Only proofs use them.

import ../spread { Link, Need, Problem, Transfer }

pub spec fn joins(link: Link, from: Int, to: Int) -> Bool {
  (link.from == from and link.to == to)
    or (link.from == to and link.to == from and not link.is_one_way)
}

pub spec fn is_linked(problem: Problem, from: Int, to: Int) -> Bool {
  any link in problem.links { joins(link, from, to) }
}

pub spec fn starts_with(problem: Problem, party: Int, piece: Int) -> Bool {
  0 <= party < problem.parties.size and problem.parties[party].holds.has(piece)
}

pub spec fn needs(problem: Problem, party: Int, piece: Int) -> Bool {
  0 <= party < problem.parties.size and problem.parties[party].needs.has(piece)
}

pub spec fn receives(round: [Transfer], party: Int, piece: Int) -> Bool {
  any transfer in round { transfer.to == party and transfer.piece == piece }
}

pub spec fn sends(round: [Transfer], party: Int, piece: Int) -> Bool {
  any transfer in round { transfer.from == party and transfer.piece == piece }
}

// Whether a party has a piece once these rounds are over.
pub spec fn has(problem: Problem, rounds: [List<Transfer>], party: Int, piece: Int) -> Bool {
  starts_with(problem, party, piece) or any round in rounds { receives(round, party, piece) }
}

// Whether a party's limits let it send and receive this many pieces in one round.
pub spec fn may_handle(problem: Problem, party: Int, sent: Int, received: Int) -> Bool {
  if not 0 <= party < problem.parties.size { return false }
  limits = problem.parties[party].limits
  if limits.total is some(total) and sent + received > total { return false }
  sent <= limits.sends and received <= limits.receives
}

pub spec fn follows_links(problem: Problem, rounds: [List<Transfer>]) -> Bool {
  every round in rounds {
    every transfer in round { is_linked(problem, transfer.from, transfer.to) }
  }
}

pub spec fn is_within_limits(problem: Problem, round: [Transfer]) -> Bool {
  every party in 0..problem.parties.size {
    may_handle(
      problem,
      party,
      round.count(transfer => transfer.from == party),
      round.count(transfer => transfer.to == party),
    )
  }
}

pub spec fn keeps_limits(problem: Problem, rounds: [List<Transfer>]) -> Bool {
  every round in rounds { is_within_limits(problem, round) }
}

// A sender had the piece before the round began.
pub spec fn sends_in_turn(problem: Problem, rounds: [List<Transfer>]) -> Bool {
  every at in 0..rounds.size {
    every transfer in rounds[at] { has(problem, rounds[..at], transfer.from, transfer.piece) }
  }
}

// A receiver didn't have the piece before the round, and gets it just once in the round.
pub spec fn never_repeats(problem: Problem, rounds: [List<Transfer>]) -> Bool {
  every at in 0..rounds.size {
    every index, transfer in rounds[at] {
      not has(problem, rounds[..at], transfer.to, transfer.piece)
        and not receives(rounds[at][..index], transfer.to, transfer.piece)
    }
  }
}

pub spec fn meets_or_names_needs(
  problem: Problem,
  rounds: [List<Transfer>],
  unreachable: [Need],
) -> Bool {
  every index, party in problem.parties {
    every piece in party.needs {
      has(problem, rounds, index, piece) or unreachable.has(Need { party: index, piece })
    }
  }
}

// Each receiver needs the piece or passes it on. Since nobody gets a piece twice, passing it on has
// to end with somebody who needs it.
pub spec fn wastes_nothing(problem: Problem, rounds: [List<Transfer>]) -> Bool {
  every round in rounds {
    every transfer in round {
      needs(problem, transfer.to, transfer.piece)
        or any other in rounds { sends(other, transfer.to, transfer.piece) }
    }
  }
}
