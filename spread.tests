// What every plan has to be. The .tests files in test/ each take one topic further.

import random { Rng }
import ./planner/drawn { any_errands, any_grouped_problem, any_groups, any_problem }
import ./planner/model { with_one_cut }
import ./test/fleets { broadcast, complete, line, links, numbers, one_way, pass, telephone }

// Small plans

test "a plan uses the caller's numbers, and names what can't be reached" {
  found = plan(Problem {
    parties: [Party { holds: [-7] }, Party {}, Party { needs: [-7, 3] }, Party { needs: [-7] }],
    links: links([(0, 1), (1, 2)]),
  })

  expect found == Plan {
    rounds: [[pass(0, 1, -7)], [pass(1, 2, -7)]],
    unreachable: [Need { party: 2, piece: 3 }, Need { party: 3, piece: -7 }],
    lower_bound: 2,
  }

  expect found.is_optimal()
}

test "with nothing to move, there are no rounds" {
  parties = each(List<Party>(), [Party {}], [Party { holds: [1], needs: [1] }])
  expect plan(Problem { parties, links: [] })
    == Plan { rounds: [], unreachable: [], lower_bound: 0 }
}

test "each party on a one-way ring passes on the piece that it has just received" {
  parties = List.filled_by(4, party => Party { holds: [party], needs: [0, 1, 2, 3] })
  rounds = List.filled_by(3, round => List.filled_by(4, from => {
    Transfer { from, to: (from + 1) % 4, piece: (from - round).floor_mod(4) }
  }))

  expect plan(Problem { parties, links: one_way([(0, 1), (1, 2), (2, 3), (3, 0)]) })
    == Plan { rounds, unreachable: [], lower_bound: 3 }
}

test "two parties swap pieces in one round, unless one of them is a telephone" {
  parties: List<Party> = [Party { holds: [1], needs: [2] }, Party { holds: [2], needs: [1] }]
  var problem = Problem { parties, links: line(2) }
  expect plan(problem).rounds == [[pass(0, 1, 1), pass(1, 0, 2)]]

  problem.parties[0].limits = telephone
  found = plan(problem)
  expect found.rounds.size == 2 and found.lower_bound == 2
}

test "a round is in order of the caller's numbers for the pieces, however large" {
  pieces: List<Int> = [Int.max_value(), Int.min_value(), 0]
  parties: List<Party> = [
    Party { holds: pieces, limits: Limits { sends: 3 } },
    Party { needs: pieces, limits: Limits { receives: 3 } },
  ]

  expect plan(Problem { parties, links: line(2) }).rounds
      .map(round => round.map(each => each.piece))
    == [[Int.min_value(), 0, Int.max_value()]]
}

test "the largest limits don't overflow" {
  limits = Limits { sends: 1 << 56, receives: 1 << 56, total: each(none, some(1 << 56)) }
  expect plan(broadcast(200, line(200), 2, limits)).rounds.size == 199
}

// Refusals

test "a refusal names the first bad link, and the party that isn't there" {
  (from, to, party) = each((3, 0, 3), (0, -1, -1))
  _ = plan(broadcast(3, line(3) + links([(from, to), (0, 9)]))) catch refusal {
    expect refusal == UnknownParty { link: 2, party }
    expect "{refusal}" == "link 2 names party {party}, which doesn't exist"
    return
  }

  panic("it wasn't refused")
}

test "a refusal names the first bad member of the first bad group, unless a link is bad too" {
  var problem = broadcast(3, line(3))
  problem.groups = [
    Group { members: [0, 1] },
    Group { members: [2, 7, -1] },
    Group { members: [9] },
  ]
  refusal = UnknownParty { link: -1, party: 7, group: 1 }
  expect plan(problem) fails UnknownParty { link: -1, party: 7, group: 1 }
  expect "{refusal}" == "group 1 names party 7, which doesn't exist"

  problem.links.push(Link { from: 0, to: 5 })
  expect plan(problem) fails UnknownParty { link: 2, party: 5, group: none }
}

test "with no parties, a group of nobody is allowed, and a group of somebody is refused" {
  var problem = Problem { parties: [], links: [], groups: [Group { members: [] }] }
  found = plan(problem)
  expect found.rounds.is_empty() and found.is_optimal()

  problem.groups.push(Group { members: [0] })
  _ = plan(problem) catch refusal {
    expect "{refusal}" == "group 1 names party 0, which doesn't exist"
    return
  }

  panic("it wasn't refused")
}

// What changes a plan

test "another seed settles ties in another way" {
  problem = broadcast(12, complete(12), 3)
  expect plan(problem, Options { seed: 1 }) != plan(problem, Options { seed: 2 })
}

test "repeats, links to oneself, and groups of nobody or everybody don't change a plan" (
  seed: u32,
) {
  var rng = random.new(seed)
  (party_count, piece_count) = (rng.between(2, 12), rng.between(1, 4))
  grouped = any_grouped_problem(edit rng, party_count, piece_count)
  options = Options { retries: 20, seed }
  for problem in [Problem { ..grouped, groups: [] }, grouped] {
    found = plan(problem, options)
    expect plan(with_repeats(edit rng, problem), options) == found
    expect plan(with_padded_groups(edit rng, problem), options) == found
  }
}

// Repeats some of the links and pieces, and links each party to itself.
fn with_repeats(edit rng: Rng, problem: Problem) -> Problem {
  var repeated = copy problem
  for link in problem.links {
    if rng.chance(0.5) {
      repeated.links.push(Link { ..link, is_one_way: link.is_one_way or rng.chance(0.5) })
    }
  }

  for edit party in repeated.parties {
    party.holds += party.holds.filter(_ => rng.chance(0.5))
    party.needs += party.needs.filter(_ => rng.chance(0.5))
  }

  for party in 0..problem.parties.size { repeated.links.push(Link { from: party, to: party }) }
  repeated
}

// Repeats some of the members, and adds a group of nobody and one of everybody.
fn with_padded_groups(edit rng: Rng, problem: Problem) -> Problem {
  var padded = copy problem
  for edit group in padded.groups {
    group.members = group.members.filter(_ => rng.chance(0.5)) + group.members
  }

  for members in [[], numbers(problem.parties.size) + [0]] {
    limits = Limits { total: rng.below(2) }
    padded.groups.insert(rng.below(padded.groups.size + 1), Group { members, limits })
  }

  padded
}

// The rules, on drawn problems

test "any input gets a plan, unless it names a party that isn't there" (problem: Problem) {
  ends = problem.links.flat_map(link => [link.from, link.to])
  members = problem.groups.flat_map(group => group.members)
  if not ends.all(party => 0 <= party < problem.parties.size) {
    expect plan(problem) fails UnknownParty { group: none, .. }
  } else if not members.all(party => 0 <= party < problem.parties.size) {
    expect plan(problem) fails UnknownParty { group: some(_), .. }
  } else {
    expect_rules(problem, plan(problem))
  }
}

test "a plan keeps every rule, with or without groups" (seed: u32) {
  var rng = random.new(seed)
  piece_count = if rng.chance(0.1) { 70 } else { rng.between(1, 6) }
  party_count = rng.between(2, if piece_count > 6 { 5 } else { 20 })
  var problem = any_problem(edit rng, party_count, piece_count)
  expect_rules(problem, plan(problem))

  problem.groups = any_groups(edit rng, party_count)
  expect_rules(problem, plan(problem, Options { retries: 50, seed }))
}

test "a plan with many go-betweens keeps every rule" (seed: u32) {
  var rng = random.new(seed)
  (party_count, piece_count) = (rng.between(3, 17), rng.between(1, 15))
  problem = any_errands(edit rng, party_count, piece_count)
  expect_rules(problem, plan(problem, Options { retries: 5, seed }))
}

test "a plan is the search's own schedule, after some run of the model's cuts" {
  var changed = 0
  for seed in 0..1_000 {
    var rng = random.new(seed)
    problem = any_errands(edit rng, 7, 4)
    network = Network.of(problem)
    if trees.solve(network) is not none { continue }

    options = Options { retries: 5, seed }
    found = plan(problem, options)
    searched = search(network, found.lower_bound, options).map(round => for_caller(network, round))
    expect straightened(problem, searched).has(found.rounds)
    if found.rounds != searched { changed += 1 }
  }

  expect changed >= 100
}

// Each schedule that's left when the model has cut all that it can, in any order.
fn straightened(problem: Problem, take rounds: List<List<Transfer>>) -> List<List<List<Transfer>>> {
  var pending: List<List<List<Transfer>>> = [rounds], seen = Set<List<List<Transfer>>>()
  var finished = List<List<List<Transfer>>>()
  while pending.pop() is some(next) {
    tidy = next
      .filter(round => not round.is_empty())
      .map(round => round.sorted_by(each => (each.from, each.to, each.piece)))

    if not seen.add(tidy) { continue }
    cuts = with_one_cut(problem, tidy)
    if cuts.is_empty() { finished.push(tidy) } else { pending.append(cuts) }
  }

  finished
}

// The spec's rules, followed plainly and without the package's own check.
fn expect_rules(problem: Problem, found: Plan) {
  var held = problem.parties.map(party => party.holds)
  for round in found.rounds {
    expect not round.is_empty()
    for transfer in round {
      expect held[transfer.from].has(transfer.piece)
      expect problem.links.has(Link { from: transfer.from, to: transfer.to })
        or problem.links.has(Link { from: transfer.to, to: transfer.from })
        or problem.links.has(Link { from: transfer.from, to: transfer.to, is_one_way: true })
    }

    for transfer in round {
      expect not held[transfer.to].has(transfer.piece)
      held[transfer.to].push(transfer.piece)
    }

    for index, party in problem.parties {
      sent = round.count(transfer => transfer.from == index)
      received = round.count(transfer => transfer.to == index)
      expect sent <= party.limits.sends and received <= party.limits.receives
      if party.limits.total is some(total) { expect sent + received <= total }
    }

    for group in problem.groups {
      crossing = round.filter(each => group.members.has(each.from) != group.members.has(each.to))
      sent = crossing.count(transfer => group.members.has(transfer.from))
      expect sent <= group.limits.sends and crossing.size - sent <= group.limits.receives
      if group.limits.total is some(total) { expect crossing.size <= total }
    }
  }

  var unmet = List<Need>(), leads_to_need = Set<Need>()
  for index, party in problem.parties {
    for piece in party.needs.sorted() {
      leads_to_need.add(Need { party: index, piece })
      if not held[index].has(piece) { unmet.push_unique(Need { party: index, piece }) }
    }
  }

  expect found.unreachable == unmet
  for round in reverse found.rounds {
    for transfer in round {
      expect leads_to_need.has(Need { party: transfer.to, piece: transfer.piece })
      leads_to_need.add(Need { party: transfer.from, piece: transfer.piece })
    }
  }

  expect with_one_cut(problem, found.rounds).is_empty()
  expect found.lower_bound <= found.rounds.size
}
