import random { Rng }
import ./planner/drawn { any_errands, any_grouped_problem, any_groups, any_problem }
import ./planner/model { fewest_rounds, pieces_to_cross, soonest_arrivals, with_one_cut }
import ./test/fleets {
  binary_tree, broadcast, chain, complete, delivery, grid, in_racks, line, links, numbers,
  one_piece, one_way, pass, ring, row_of_racks, shipment, star, telephone,
}

test "a plan uses the caller's numbers, and names what can't be reached" {
  found = plan(Problem {
    parties: [Party { holds: [-7] }, Party {}, Party { needs: [-7, 3] }, Party { needs: [-7] }],
    links: links([(0, 1), (1, 2)]),
  })

  expect found == Plan {
    rounds: [[pass(0, 1, -7)], [pass(1, 2, -7)]],
    unreachable: [Need { party: 2, piece: 3 }, Need { party: 3, piece: -7 }],
    lower_bound: 2,
  }

  expect found.is_optimal()
}

test "with nothing to move, there are no rounds" {
  parties = each(List<Party>(), [Party {}], [Party { holds: [1], needs: [1] }])
  expect plan(Problem { parties, links: [] })
    == Plan { rounds: [], unreachable: [], lower_bound: 0 }
}

test "one piece on a tree is known to be optimal, even if distance and doubling can't show it" {
  found = plan(broadcast(7, links([(0, 1), (0, 2), (1, 3), (1, 4), (2, 5), (2, 6)])))
  expect found.rounds.size == 4 and found.is_optimal()
}

test "a cycle that leads to no need doesn't stop a plan from being known to be optimal" {
  tree = links([(0, 1), (0, 2), (1, 3), (1, 4), (2, 5), (2, 6)])
  found = plan(delivery(9, tree + links([(6, 7), (7, 8), (8, 6)]), [1, 2, 3, 4, 5, 6]))
  expect found.rounds.size == 4 and found.is_optimal()
}

test "a one-way link that could only bring one holder's piece round in a circle doesn't matter" {
  all = chain([4, 1, 2, 3, 5]) + one_way([(0, 1), (2, 4)])
  found = plan(one_piece(6, all, holders: [0, 3], needers: [2, 5]))
  expect found.rounds.size == 2 and found.lower_bound == 2
}

test "a cycle that can't help doesn't cost the rest of a forest a round, whatever the options" {
  all = chain([18, 5, 2, 0, 1, 4, 9, 11, 15])
    + chain([1, 8, 17, 19])
    + chain([1, 10, 12, 14, 20])
    + chain([3, 0, 16])
    + chain([6, 5, 7])
    + chain([5, 13])
    + chain([21, 22, 23, 24])
    + one_way([(22, 25), (25, 23)])

  needers = [0, 3, 5, 6, 7, 8, 9, 11, 13, 15, 16, 19, 20, 22]
  problem = one_piece(26, all, holders: [1, 18, 21, 24], needers)
  found = plan(problem, Options { retries: each(0, Options {}.retries), seed: each(0..10) })
  expect found.rounds.size == 5 and found.lower_bound == 5
}

test "a cycle that can't help doesn't cost a large tree its exact bound" {
  size = 131_071
  (a, b, c, d, e) = (size, size + 1, size + 2, size + 3, size + 4)
  all = binary_tree(size) + chain([a, b, c, d]) + one_way([(b, e), (e, c)])
  needers = List.filled_by(size - 1, i => i + 1) + [b]
  found = plan(one_piece(size + 5, all, holders: [0, a, d], needers))
  expect found.rounds.size == 32 and found.lower_bound == 32
}

test "a one-way link that closes a cycle is used if it helps" {
  all = links([(0, 1), (0, 2), (0, 3), (4, 5)]) + one_way([(1, 3)])
  found = plan(one_piece(6, all, holders: [0, 5], needers: [1, 2, 3, 4]))
  expect found.rounds.size == 2 and found.rounds[1].has(pass(1, 3))
}

test "a second piece that needn't or can't move doesn't stop a tree from being solved exactly" {
  var problem = broadcast(7, links([(0, 1), (0, 2), (1, 3), (1, 4), (2, 5), (2, 6)]))
  problem.parties[3].needs.push(9)
  if each(true, false) { problem.parties[3].holds.push(9) }
  found = plan(problem)
  expect found.rounds.size == 4 and found.is_optimal()
}

test "the largest limits don't overflow" {
  limits = Limits { sends: 1 << 56, receives: 1 << 56, total: each(none, some(1 << 56)) }
  expect plan(broadcast(200, line(200), 2, limits)).rounds.size == 199
}

test "any input gets a plan, unless it names a party that isn't there" (problem: Problem) {
  ends = problem.links.flat_map(link => [link.from, link.to])
  members = problem.groups.flat_map(group => group.members)
  if not ends.all(party => 0 <= party < problem.parties.size) {
    expect plan(problem) fails UnknownParty { group: none, .. }
  } else if not members.all(party => 0 <= party < problem.parties.size) {
    expect plan(problem) fails UnknownParty { group: some(_), .. }
  } else {
    expect_rules(problem, plan(problem))
  }
}

test "a plan keeps every rule, with or without groups" (seed: u32) {
  var rng = random.new(seed)
  piece_count = if rng.chance(0.1) { 70 } else { rng.between(1, 6) }
  party_count = rng.between(2, if piece_count > 6 { 5 } else { 20 })
  var problem = any_problem(edit rng, party_count, piece_count)
  expect_rules(problem, plan(problem))

  problem.groups = any_groups(edit rng, party_count)
  expect_rules(problem, plan(problem, Options { retries: 50, seed }))
}

test "the fewest rounds lie between a plan's bound and its length, with or without groups" (
  seed: u32,
) {
  var rng = random.new(seed)
  (party_count, piece_count) = rng.choice([(3, 3), (4, 2), (7, 1)]) else panic("there are three")
  for problem in [
    any_grouped_problem(edit rng, party_count, piece_count),
    any_problem(edit rng, 4, 2),
  ] {
    found = plan(problem)
    expect found.lower_bound <= fewest_rounds(problem) <= found.rounds.size
  }
}

// The claims would allow a bound of 0.
test "the bound is at least what each piece's distances and doubling give" (seed: u32) {
  var rng = random.new(seed)
  (party_count, piece_count, most_sends) =
    (rng.between(2, 40), rng.between(1, 3), rng.between(1, 2))
  var problem = any_problem(edit rng, party_count, piece_count)
  for edit party in problem.parties { party.limits.sends = min(party.limits.sends, most_sends) }
  bound = plan(problem, Options { retries: 0 }).lower_bound

  for piece in Set.of(problem.parties.flat_map(party => party.needs)) {
    var copies = 0, copies_needed = 0
    for party, arrival in soonest_arrivals(problem, piece) {
      round = arrival else continue
      if round == 0 { copies += 1 } else if not problem.parties[party].needs.has(piece) { continue }
      copies_needed += 1
      expect bound >= round
    }

    for _ in 0..bound { copies = min(copies * (1 + most_sends), party_count) }
    expect copies >= copies_needed
  }
}

test "repeats, links to oneself, and groups of nobody or everybody don't change a plan" (
  seed: u32,
) {
  var rng = random.new(seed)
  (party_count, piece_count) = (rng.between(2, 12), rng.between(1, 4))
  grouped = any_grouped_problem(edit rng, party_count, piece_count)
  options = Options { retries: 20, seed }
  for problem in [Problem { ..grouped, groups: [] }, grouped] {
    found = plan(problem, options)
    expect plan(with_repeats(edit rng, problem), options) == found
    expect plan(with_padded_groups(edit rng, problem), options) == found
  }
}

// Repeats some of the links and pieces, and links each party to itself.
fn with_repeats(edit rng: Rng, problem: Problem) -> Problem {
  var repeated = copy problem
  for link in problem.links {
    if rng.chance(0.5) {
      repeated.links.push(Link { ..link, is_one_way: link.is_one_way or rng.chance(0.5) })
    }
  }

  for edit party in repeated.parties {
    party.holds += party.holds.filter(_ => rng.chance(0.5))
    party.needs += party.needs.filter(_ => rng.chance(0.5))
  }

  for party in 0..problem.parties.size { repeated.links.push(Link { from: party, to: party }) }
  repeated
}

// Repeats some of the members, and adds a group of nobody and one of everybody.
fn with_padded_groups(edit rng: Rng, problem: Problem) -> Problem {
  var padded = copy problem
  for edit group in padded.groups {
    group.members = group.members.filter(_ => rng.chance(0.5)) + group.members
  }

  for members in [[], numbers(problem.parties.size) + [0]] {
    limits = Limits { total: rng.below(2) }
    padded.groups.insert(rng.below(padded.groups.size + 1), Group { members, limits })
  }

  padded
}

test "another seed settles ties in another way" {
  problem = broadcast(12, complete(12), 3)
  expect plan(problem, Options { seed: 1 }) != plan(problem, Options { seed: 2 })
}

test "a refusal names the first bad link, and the party that isn't there" {
  (from, to, party) = each((3, 0, 3), (0, -1, -1))
  _ = plan(broadcast(3, line(3) + links([(from, to), (0, 9)]))) catch refusal {
    expect refusal == UnknownParty { link: 2, party }
    expect "{refusal}" == "link 2 names party {party}, which doesn't exist"
    return
  }

  panic("it wasn't refused")
}

test "a refusal names the first bad member of the first bad group, unless a link is bad too" {
  var problem = broadcast(3, line(3))
  problem.groups = [
    Group { members: [0, 1] },
    Group { members: [2, 7, -1] },
    Group { members: [9] },
  ]
  refusal = UnknownParty { link: -1, party: 7, group: 1 }
  expect plan(problem) fails UnknownParty { link: -1, party: 7, group: 1 }
  expect "{refusal}" == "group 1 names party 7, which doesn't exist"

  problem.links.push(Link { from: 0, to: 5 })
  expect plan(problem) fails UnknownParty { link: 2, party: 5, group: none }
}

test "a piece goes around a group's closed edge, and a need that it cuts off is named" {
  limits = each(Limits { sends: 0 }, Limits { receives: 0 }, Limits { total: 0 })
  var problem = delivery(5, chain([0, 1, 2]) + chain([0, 3, 4, 2]), [2])
  problem.groups = [Group { members: [1], limits }]
  found = plan(problem)
  expect found.rounds.map(round => round.map(each => each.to)) == [[3], [4], [2]]
  expect found.lower_bound == 3

  problem.groups = [Group { members: [1, 4], limits }]
  expect plan(problem)
    == Plan { rounds: [], unreachable: [Need { party: 2, piece: 0 }], lower_bound: 0 }
}

test "groups that only take the piece in don't cost a large tree its exact plan" {
  size = 131_071
  var problem = broadcast(size, binary_tree(size))
  problem.groups = List.filled(2, Group { members: [], limits: Limits { sends: 0 } })
  for party in 1..size {
    var top = party
    while top > 2 { top = (top - 1) / 2 }
    problem.groups[top - 1].members.push(party)
  }

  found = plan(problem)
  expect found.rounds.size == 32 and found.lower_bound == 32
}

test "a group only limits what crosses its edge, and each direction by itself" {
  (group, rounds) = each(
    (Group { members: [2, 3] }, 2),
    (Group { members: [2, 3], limits: Limits { receives: 2 } }, 1),
    (Group { members: [0, 1], limits: Limits { receives: 2 } }, 2),
  )

  problem = one_piece(4, complete(4), holders: [0, 1], needers: [2, 3])
  expect plan(Problem { ..problem, groups: [group] }).rounds.size == rounds
}

test "a group's limit for both directions together is kept" {
  (total, rounds) = each<(Size?, Int)>((none, 1), (1, 2))
  found = plan(Problem {
    parties: [
      Party { holds: [1] },
      Party { needs: [2] },
      Party { needs: [1] },
      Party { holds: [2] },
    ],
    links: complete(4),
    groups: [Group { members: [0, 1], limits: Limits { total } }],
  })

  expect found.rounds.size == rounds and found.lower_bound == rounds
}

test "a transfer counts against every group that it enters, whether they overlap or nest" {
  (added, rounds) = each<(List<Group>, Int)>(
    ([], 1),
    ([Group { members: [2, 3] }], 2),
    ([Group { members: [1, 2, 3, 4] }], 4),
  )

  var parties = List.filled_by(5, party => Party { needs: [party] })
  parties[0] = Party { holds: [1, 2, 3, 4], limits: Limits { sends: 4 } }
  limits = Limits { receives: 2 }
  groups = [Group { members: [1, 2], limits }, Group { members: [3, 4], limits }] + added
  found = plan(Problem { parties, links: star(5), groups })
  expect found.rounds.size == rounds and found.lower_bound == rounds
}

// The claims would allow a bound of 0.
test "the bound is at least what each uplink has to carry" (seed: u32) {
  var rng = random.new(seed)
  (party_count, piece_count) = (rng.between(2, 12), rng.between(1, 30))
  problem = any_grouped_problem(edit rng, party_count, piece_count)
  bound = i128(plan(problem, Options { retries: 0 }).lower_bound)
  for group in problem.groups {
    (entering, leaving) = pieces_to_cross(problem, group.members)
    expect entering <= bound * group.limits.receives and leaving <= bound * group.limits.sends
    if group.limits.total is some(total) { expect entering + leaving <= bound * total }
  }
}

test "groups that close nothing never lower the bound" (seed: u32) {
  var rng = random.new(seed)
  (party_count, piece_count) = (rng.between(2, 40), rng.between(1, 3))
  var problem = any_grouped_problem(edit rng, party_count, piece_count)
  problem.groups.retain(group => {
    group.limits.sends > 0 and group.limits.receives > 0 and group.limits.total != 0
  })

  // A tree's bound is found in another way, and is the harder one to reach.
  if rng.chance(0.5) {
    problem.links = List.filled_by(party_count - 1, i => Link { from: i + 1, to: rng.below(i + 1) })
  }

  options = Options { retries: 0 }
  expect plan(problem, options).lower_bound
    >= plan(Problem { ..problem, groups: [] }, options).lower_bound
}

test "each log goes straight to the collector, even from another rack" {
  (size, has_racks) = each((4, false), (200, false), (200, true))
  logs = List.filled_by(size - 1, at => at + 1)
  parties = [Party { needs: logs }] + logs.map(log => Party { holds: [log] })
  problem = Problem { parties, links: complete(size) }
  found = plan(if has_racks { in_racks(problem, 20) } else { problem })
  expect found.rounds.size == size - 1 and found.lower_bound == size - 1
  expect found.rounds.flat_map(round => round).sorted_by(transfer => transfer.piece)
    == logs.map(log => pass(log, 0, log))
}

test "a fast sender serves a slow receiver by itself" {
  pieces = numbers(20)
  var parties = List.filled(10, Party {})
  parties[0] = Party { holds: pieces, limits: Limits { sends: 4 } }
  parties[1] = Party { needs: pieces }
  found = plan(Problem { parties, links: complete(10) })
  expect found.rounds.size == 20
  expect found.rounds.all(round => round is [Transfer { from: 0, to: 1, .. }])
}

test "a piece goes through a go-between if the only other link points the wrong way" {
  expect plan(delivery(3, line(3) + one_way([(2, 0)]), [2])).rounds == [[pass(0, 1)], [pass(1, 2)]]
}

test "a party that needs a piece still passes it on" {
  expect plan(broadcast(4, complete(4))).rounds == [[pass(0, 3)], [pass(0, 1), pass(3, 2)]]
}

test "a go-between stays where going straight would break a limit, or else cost a round" {
  var problem = delivery(10, complete(10), [2, 3, 4, 5, 6, 7, 8, 9])
  problem.parties[1].limits.sends = 7
  for party in 2..10 { problem.parties[party].limits.sends = 0 }
  found = plan(problem)
  expect found.rounds.map(round => round.map(each => each.from)) == [[0], [0, 1, 1, 1, 1, 1, 1, 1]]
}

test "a plan with many go-betweens keeps every rule" (seed: u32) {
  var rng = random.new(seed)
  (party_count, piece_count) = (rng.between(3, 17), rng.between(1, 15))
  problem = any_errands(edit rng, party_count, piece_count)
  expect_rules(problem, plan(problem, Options { retries: 5, seed }))
}

test "a plan is the search's own schedule, after some run of the model's cuts" {
  var changed = 0
  for seed in 0..1_000 {
    var rng = random.new(seed)
    problem = any_errands(edit rng, 7, 4)
    network = Network.of(problem)
    if trees.solve(network) is not none { continue }

    options = Options { retries: 5, seed }
    found = plan(problem, options)
    searched = search(network, found.lower_bound, options).map(round => for_caller(network, round))
    expect straightened(problem, searched).has(found.rounds)
    if found.rounds != searched { changed += 1 }
  }

  expect changed >= 100
}

test "a line of telephones passes each piece on at once" {
  (size, piece_count, retries, rounds) =
    each((5, 3, 0, 8), (1_000, 100, 0, 1_197), (1_000, 100, Options {}.retries, 1_197))

  problem = shipment(size, line(size), piece_count, [size - 1], telephone)
  expect plan(problem, Options { retries }).rounds.size == rounds
}

test "1,000 pieces go down a tree of telephones to one leaf" {
  expect plan(shipment(1_023, binary_tree(1_023), 1_000, [1_022], telephone)).rounds.size <= 2_200
}

test "100 pieces go both ways round a ring of telephones" {
  expect plan(shipment(1_000, ring(1_000), 100, [200, 400, 700], telephone)).rounds.size <= 700
}

test "300 pieces cross a grid whose rows' uplinks go one way at a time" {
  problem = in_racks(shipment(500, grid(500, 5), 300, [499]), 5, telephone)
  expect plan(problem).rounds.size <= 800
}

test "1,000 pieces cross a row of racks whose uplinks go one way at a time" {
  problem = shipment(100, row_of_racks(100, 5), 1_000, [99])
  expect plan(in_racks(problem, 5, telephone)).rounds.size <= 2_200
}

test "a line of telephones takes a round for each link, and two for each later piece" (
  shape: u32,
  seed: Int,
  retries: u8,
  steps: u16,
) {
  var rng = random.new(shape)
  (size, piece_count) = (rng.between(2, 40), rng.between(1, 80))
  var order = numbers(size)
  rng.shuffle(edit order)

  var parties = List.filled_by(size, _ => Party {
    limits: Limits { sends: rng.between(1, 4), receives: rng.between(1, 4), total: 1 },
  })

  pieces = List.filled_by(piece_count, piece => 7 * piece - 100)
  parties[order[0]].holds = pieces
  parties[order[size - 1]].needs = pieces
  all = chain(order).map(link => Link { ..link, is_one_way: rng.chance(0.2) })
  found = plan(Problem { parties, links: all }, Options { retries, steps: 10 * Int(steps), seed })
  expect found.rounds.size <= size - 1 + 2 * (piece_count - 1)
}

// Whatever the parties' limits, a piece can start in every other round and be passed on at once. A
// rack may make that every third round, if entering, crossing and leaving it rule each other out,
// and may hold a piece up for one. Each further needer may add a round for each piece.
test "pieces follow each other closely through any parties and racks" (seed: u32) {
  var rng = random.new(seed)
  (width, piece_count) = (rng.between(1, 5), rng.between(20, 70))
  size = width * rng.between(5, 30)
  tree = List.filled_by(size - 1, i => Link { from: i + 1, to: max(0, i - rng.below(width)) })
  shape = rng.below(4)
  all = [grid(size, width), row_of_racks(size, width), ring(size), tree][shape]
  needers = List.filled_by(rng.between(1, 3), _ => rng.between(size / 2, size - 1))

  var problem = shipment(size, all, piece_count, needers)
  for edit party in problem.parties { party.limits = any_open_limits(edit rng) }
  if shape < 3 and rng.chance(0.5) {
    problem = in_racks(problem, width)
    for edit group in problem.groups { group.limits = any_open_limits(edit rng) }
  }

  arrivals = soonest_arrivals(problem, 0)
  distance = needers.filter_map(party => arrivals[party]).max() else panic("they're all reached")
  pace = needers.size + if problem.groups.is_empty() { 1 } else { 2 }
  enough = distance + problem.groups.size + pace * piece_count
  expect plan(problem, Options { retries: 0, seed }).rounds.size <= enough + enough / 10
}

// Limits that close nothing. Most have a total that's too low to send and receive in full at once.
fn any_open_limits(edit rng: Rng) -> Limits {
  each_way = if rng.chance(0.8) { 1 } else { 2 }
  Limits {
    sends: each_way,
    receives: each_way,
    total: if rng.chance(0.8) { each_way } else { none },
  }
}

// Each schedule that's left when the model has cut all that it can, in any order.
fn straightened(problem: Problem, take rounds: List<List<Transfer>>) -> List<List<List<Transfer>>> {
  var pending: List<List<List<Transfer>>> = [rounds], seen = Set<List<List<Transfer>>>()
  var finished = List<List<List<Transfer>>>()
  while pending.pop() is some(next) {
    tidy = next
      .filter(round => not round.is_empty())
      .map(round => round.sorted_by(each => (each.from, each.to, each.piece)))

    if not seen.add(tidy) { continue }
    cuts = with_one_cut(problem, tidy)
    if cuts.is_empty() { finished.push(tidy) } else { pending.append(cuts) }
  }

  finished
}

// The spec's rules, followed plainly and without the package's own check.
fn expect_rules(problem: Problem, found: Plan) {
  var held = problem.parties.map(party => party.holds)
  for round in found.rounds {
    expect not round.is_empty()
    for transfer in round {
      expect held[transfer.from].has(transfer.piece)
      expect problem.links.has(Link { from: transfer.from, to: transfer.to })
        or problem.links.has(Link { from: transfer.to, to: transfer.from })
        or problem.links.has(Link { from: transfer.from, to: transfer.to, is_one_way: true })
    }

    for transfer in round {
      expect not held[transfer.to].has(transfer.piece)
      held[transfer.to].push(transfer.piece)
    }

    for index, party in problem.parties {
      sent = round.count(transfer => transfer.from == index)
      received = round.count(transfer => transfer.to == index)
      expect sent <= party.limits.sends and received <= party.limits.receives
      if party.limits.total is some(total) { expect sent + received <= total }
    }

    for group in problem.groups {
      crossing = round.filter(each => group.members.has(each.from) != group.members.has(each.to))
      sent = crossing.count(transfer => group.members.has(transfer.from))
      expect sent <= group.limits.sends and crossing.size - sent <= group.limits.receives
      if group.limits.total is some(total) { expect crossing.size <= total }
    }
  }

  var unmet = List<Need>(), leads_to_need = Set<Need>()
  for index, party in problem.parties {
    for piece in party.needs.sorted() {
      leads_to_need.add(Need { party: index, piece })
      if not held[index].has(piece) { unmet.push_unique(Need { party: index, piece }) }
    }
  }

  expect found.unreachable == unmet
  for round in reverse found.rounds {
    for transfer in round {
      expect leads_to_need.has(Need { party: transfer.to, piece: transfer.piece })
      leads_to_need.add(Need { party: transfer.from, piece: transfer.piece })
    }
  }

  expect with_one_cut(problem, found.rounds).is_empty()
  expect found.lower_bound <= found.rounds.size
}

test "each party on a one-way ring passes on the piece that it has just received" {
  parties = List.filled_by(4, party => Party { holds: [party], needs: [0, 1, 2, 3] })
  rounds = List.filled_by(3, round => List.filled_by(4, from => {
    Transfer { from, to: (from + 1) % 4, piece: (from - round).floor_mod(4) }
  }))

  expect plan(Problem { parties, links: one_way([(0, 1), (1, 2), (2, 3), (3, 0)]) })
    == Plan { rounds, unreachable: [], lower_bound: 3 }
}

test "two parties swap pieces in one round, unless one of them is a telephone" {
  parties: List<Party> = [Party { holds: [1], needs: [2] }, Party { holds: [2], needs: [1] }]
  var problem = Problem { parties, links: line(2) }
  expect plan(problem).rounds == [[pass(0, 1, 1), pass(1, 0, 2)]]

  problem.parties[0].limits = telephone
  found = plan(problem)
  expect found.rounds.size == 2 and found.lower_bound == 2
}

test "a plan that's as short as any isn't called optimal if the bound is lower" {
  parties: List<Party> = [
    Party { holds: [1], needs: [2], limits: telephone },
    Party { limits: telephone },
    Party { holds: [2], needs: [1], limits: telephone },
  ]

  problem = Problem { parties, links: line(3) }
  found = plan(problem, Options { retries: each(0, Options {}.retries) })
  expect found.rounds.map(round => round.size) == [1, 1, 1, 1] and fewest_rounds(problem) == 4
  expect found.lower_bound == 3 and not found.is_optimal()
}

test "a party with a total of 2 receives two pieces and sends two, in turn" {
  var problem = shipment(3, line(3), 4, [2])
  problem.parties[0].limits.sends = 2
  problem.parties[1].limits = Limits { sends: 2, receives: 2, total: 2 }
  problem.parties[2].limits.receives = 2
  found = plan(problem, Options { retries: each(0, Options {}.retries) })
  expect found.rounds.map(round => round.map(each => each.to)) == [[1, 1], [2, 2], [1, 1], [2, 2]]
  expect found.lower_bound == 3
}

test "a round is in order of the caller's numbers for the pieces, however large" {
  pieces: List<Int> = [Int.max_value(), Int.min_value(), 0]
  parties: List<Party> = [
    Party { holds: pieces, limits: Limits { sends: 3 } },
    Party { needs: pieces, limits: Limits { receives: 3 } },
  ]

  expect plan(Problem { parties, links: line(2) }).rounds
      .map(round => round.map(each => each.piece))
    == [[Int.min_value(), 0, Int.max_value()]]
}

test "a group that sends nothing still receives, and the needs for its pieces are named in order" {
  found = plan(Problem {
    parties: [
      Party { holds: [1], needs: [3] },
      Party { needs: [1, 3] },
      Party { holds: [3], needs: [1] },
    ],
    links: line(3),
    groups: [Group { members: [2], limits: Limits { sends: 0 } }],
  })

  expect found == Plan {
    rounds: [[pass(0, 1, 1)], [pass(1, 2, 1)]],
    unreachable: [Need { party: 0, piece: 3 }, Need { party: 1, piece: 3 }],
    lower_bound: 2,
  }
}

test "with no parties, a group of nobody is allowed, and a group of somebody is refused" {
  var problem = Problem { parties: [], links: [], groups: [Group { members: [] }] }
  found = plan(problem)
  expect found.rounds.is_empty() and found.is_optimal()

  problem.groups.push(Group { members: [0] })
  _ = plan(problem) catch refusal {
    expect "{refusal}" == "group 1 names party 0, which doesn't exist"
    return
  }

  panic("it wasn't refused")
}
