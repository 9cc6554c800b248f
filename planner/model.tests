// Finds the fewest rounds by trying every set of transfers in every round. It's written from the
// spec alone, and calls nothing of the package's.

import ../spread { Limits, Problem, Transfer }

// A party and a piece.
type Pair = (Int, Int)

data Pass { from: Int, to: Int, piece: Int }

// The fewest rounds in which every need that can ever be met is met.
pub fn fewest_rounds(problem: Problem) -> Int {
  var start = List<Pair>()
  for index, party in problem.parties {
    for piece in party.holds { start.push_unique((index, piece)) }
  }

  var states: List<List<Pair>> = [start.sorted()], seen = Set<List<Pair>>()
  var round = 0, most_met = -1, fewest = 0
  while not states.is_empty() {
    var after = List<List<Pair>>()
    for state in states {
      met = state.count(((party, piece)) => problem.parties[party].needs.has(piece))
      if met > most_met { (most_met, fewest) = (met, round) }
      for passes in possible_rounds(problem, state) {
        next = (state + passes.map(pass => (pass.to, pass.piece))).sorted()
        if seen.add(next) { after.push(next) }
      }
    }

    states = after
    round += 1
  }

  fewest
}

fn possible_rounds(problem: Problem, state: [Pair]) -> List<List<Pass>> {
  var rounds: List<List<Pass>> = [[]]
  for (from, piece) in state {
    for to in 0..problem.parties.size {
      if state.has((to, piece)) or not is_linked(problem, from, to) { continue }
      for at in 0..rounds.size {
        if rounds[at].any(pass => pass.to == to and pass.piece == piece) { continue }
        longer = rounds[at] + [Pass { from, to, piece }]
        if fits(problem, longer) { rounds.push(longer) }
      }
    }
  }

  rounds
}

fn is_linked(problem: Problem, from: Int, to: Int) -> Bool {
  problem.links.any(link => {
    (link.from, link.to) == (from, to)
      or ((link.to, link.from) == (from, to) and not link.is_one_way)
  })
}

// Whether there's room for the last of these passes, beside the others.
fn fits(problem: Problem, passes: [Pass]) -> Bool {
  last = passes[passes.size - 1]
  [last.from, last.to].all(party => keeps_limits([party], problem.parties[party].limits, passes))
    and problem.groups.all(group => keeps_limits(group.members, group.limits, passes))
}

fn keeps_limits(members: [Int], limits: Limits, passes: [Pass]) -> Bool {
  sent = passes.count(pass => members.has(pass.from) and not members.has(pass.to))
  received = passes.count(pass => members.has(pass.to) and not members.has(pass.from))
  sent <= limits.sends
    and received <= limits.receives
    and sent + received <= (limits.total else Int.max_value())
}

// The pairs of parties that some schedule passes a piece between, on its way to a need.
pub fn helpful_pairs(problem: Problem, piece: Int) -> Set<(Int, Int)> {
  Set.of(helpful_ways(problem, piece).map(((from, to)) => (min(from, to), max(from, to))))
}

// The same pairs, each with its sender first. It follows every path from a holder that visits
// nobody twice.
pub fn helpful_ways(problem: Problem, piece: Int) -> Set<(Int, Int)> {
  everyone = List.filled_by(problem.parties.size, party => Int(party))
  holders = everyone.filter(party => problem.parties[party].holds.has(piece))
  var paths = holders.map(holder => List.filled(1, holder)), ways = Set<(Int, Int)>()
  while paths.pop() is some(path) {
    from = path[path.size - 1]
    if problem.parties[from].needs.has(piece) {
      for at in 1..path.size { ways.add((path[at - 1], path[at])) }
    }

    for to in everyone {
      if path.has(to) or holders.has(to) or not is_linked(problem, from, to) { continue }
      if fits(problem, [Pass { from, to, piece }]) { paths.push(path + [to]) }
    }
  }

  ways
}

// The round in which each party would get a piece if everybody could serve all their neighbors at
// once. It's 0 for a holder, and none for a party that the piece can't reach.
pub fn soonest_arrivals(problem: Problem, piece: Int) -> List<Int?> {
  var arrivals = problem.parties.map(party => if party.holds.has(piece) { some(0) } else { none })
  for round in 1..arrivals.size {
    for from in 0..arrivals.size {
      if arrivals[from] != round - 1 { continue }
      for to in 0..arrivals.size {
        if arrivals[to] is not none or not is_linked(problem, from, to) { continue }
        if fits(problem, [Pass { from, to, piece }]) { arrivals[to] = round }
      }
    }
  }

  arrivals
}

// How many pieces must enter a group, and how many must leave it.
pub fn pieces_to_cross(problem: Problem, members: [Int]) -> (Int, Int) {
  var entering = 0, leaving = 0
  for piece in Set.of(problem.parties.flat_map(party => party.needs)) {
    var holders = List<Int>(), needers = List<Int>()
    for party, arrival in soonest_arrivals(problem, piece) {
      if arrival == 0 { holders.push(party) }
      if arrival is not none and problem.parties[party].needs.has(piece) { needers.push(party) }
    }

    if not holders.any(party => members.has(party)) and needers.any(party => members.has(party)) {
      entering += 1
    }

    if holders.all(party => members.has(party)) and not needers.all(party => members.has(party)) {
      leaving += 1
    }
  }

  (entering, leaving)
}

// Every schedule that comes from cutting out one of this one's detours, and keeps the limits. It
// may have an empty round.
pub fn with_one_cut(problem: Problem, rounds: [List<Transfer>]) -> List<List<List<Transfer>>> {
  all = rounds.flat_map(round => round)
  var found = List<List<List<Transfer>>>()
  for at, round in rounds {
    for index, onward in round {
      (go_between, piece) = (onward.from, onward.piece)
      if problem.parties[go_between].needs.has(piece) { continue }
      arrival = all.first_where(each => each.to == go_between and each.piece == piece) else continue
      if not is_linked(problem, arrival.from, onward.to) { continue }

      var cut = copy rounds
      cut[at].remove(index)
      cut[at].push(Transfer { ..onward, from: arrival.from })
      passes = cut[at].map(each => Pass { from: each.from, to: each.to, piece: each.piece })
      if not fits(problem, passes) { continue }

      if all.count(each => each.from == go_between and each.piece == piece) == 1 {
        for edit transfers in cut { transfers.retain(each => each != arrival) }
      }

      found.push(cut)
    }
  }

  found
}
