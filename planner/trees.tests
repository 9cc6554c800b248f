import random { Rng }
import ../spread { Limits, Link, Options, Problem }
import ../test/fleets {
  broadcast, chain, complete, delivery, line, links, numbers, one_piece, one_way, star,
}
import ./checks
import ./drawn { any_groups, any_parties }
import ./model { fewest_rounds, helpful_pairs, helpful_ways }

fn length(problem: Problem) -> Int? { (try solve(Network.of(problem))).size }

test "a hub serves as many leaves at once as it may" {
  expect length(broadcast(8, star(8))) == 7
  expect length(broadcast(8, star(8), 1, Limits { sends: 3 })) == 3
}

test "a bushy branch can be more pressing than a deep one" {
  bushy = [(0, 1), (1, 2), (1, 3), (1, 4), (1, 5)]
  expect length(broadcast(10, links(bushy) + links([(0, 6), (6, 7), (7, 8), (8, 9)]))) == 5
}

test "a holder that's busy leaves its neighbor to one that's further away" {
  var problem = broadcast(7, links([(0, 1), (0, 2), (0, 3), (0, 4), (4, 5), (5, 6)]))
  problem.parties[6].holds.push(0)
  expect length(problem) == 3
}

test "a cycle or a second piece is left to the search" {
  expect length(broadcast(3, complete(3))) is none
  expect length(broadcast(3, line(3), 2)) is none
}

test "a cycle that the piece can't reach doesn't matter" {
  expect length(delivery(5, links([(0, 1), (2, 3), (3, 4), (4, 2)]), [1, 4])) == 1
}

test "a cycle that only leads back to where the piece has been doesn't matter" {
  anchor = each(0..3)
  cycle = links([(anchor, 3), (3, 4), (4, anchor)])
  expect length(delivery(5, line(3) + cycle, [2])) == 2
  expect length(delivery(5, line(3) + cycle, [2, 4])) is none
}

test "a one-way ring is a line, wherever the piece joins it" {
  ring = [(1, 2), (2, 3), (3, 1)].map(((from, to)) => Link { from, to, is_one_way: true })
  expect length(broadcast(4, ring + [Link { from: 0, to: each(1..=3) }])) == 3
}

test "a cycle could help even if no one holder's links form it" {
  expect length(one_piece(4, chain([0, 1, 2, 3, 0]), holders: [0, 2], needers: [1, 3])) is none
}

// With a pass over all the parties for each holder, this would run out of time.
test "many separate cycles that can't help are ruled out together" {
  count = 16_384
  var all = List<Link>(), holders = List<Int>(), needers = List<Int>()
  for a in 0..count {
    (b, c, d, e) = (a + count, a + 2 * count, a + 3 * count, a + 4 * count)
    all += chain([a, b, c, d]) + one_way([(b, e), (e, c)])
    holders += [a, d]
    needers.push(b)
  }

  expect length(one_piece(5 * count, all, holders, needers)) == 1
}

test "the check refuses a forest that would make the problem look harder than it is" {
  // Party 1 could hear from either end.
  var problem = delivery(3, line(3), [1])
  problem.parties[2].holds.push(0)
  network = Network.of(problem)
  ways = helpful.forest_ways(network, [0, 2]) else panic("it's a line")
  var forest = Forest.of(network, network.pieces[0], ways)
  expect forest.check(network, ways)

  match each(0..7) {
    0 => forest.nodes[0].sends = 0
    1 => forest.nodes[2].is_holder = false
    2 => forest.nodes[0].is_needer = true
    3 => forest.nodes[1].can_receive_from_parent = false
    4 => forest.nodes[2].can_send_to_parent = false
    5 => forest.order.reverse()
    else => forest.order.push(0)
  }

  expect not forest.check(network, ways)
}

test "a long line doesn't overflow the stack" {
  expect length(broadcast(20_000, line(20_000))) == 19_999
}

// The model can't reach this size, but `plan` would panic if it couldn't show that it's optimal.
test "a large tree with any holders, limits and one-way links gets an optimal plan" (seed: u32) {
  var rng = random.new(seed)
  party_count = rng.between(11, 400)
  var problem = any_tree(edit rng, party_count)
  for _ in 0..rng.below(party_count / 4) { problem.parties[rng.below(party_count)].holds = [-10] }
  expect spread.plan(problem).is_optimal()
}

// One piece on a tree, with odd limits and some one-way links.
fn any_tree(edit rng: Rng, party_count: Size) -> Problem {
  var problem = Problem { parties: any_parties(edit rng, party_count, 1), links: [] }
  for child in 1..party_count {
    var ends = [child, rng.below(child)]
    rng.shuffle(edit ends)
    problem.links.push(Link { from: ends[0], to: ends[1], is_one_way: rng.chance(0.1) })
  }

  problem
}

test "a tree's schedule keeps the rules, and is as short as any" (seed: u32) {
  var rng = random.new(seed)
  party_count = rng.between(2, 10)
  problem = any_tree(edit rng, party_count)
  network = Network.of(problem)
  [piece] = network.pieces else return
  found = solve(network) else panic("it's a tree")
  expect found.size == fewest_rounds(problem)

  rounds = found.map(round => {
    round.map(each => Transfer { ..each, piece: piece.id }).sorted_by(each => (each.from, each.to))
  })

  expect checks.find_fault(problem, rounds, network.unreachable) is none
}

test "a problem is solved just when the links that could help form no cycle" (seed: u32) {
  var rng = random.new(seed)
  for _ in 0..20 {
    party_count = rng.between(3, 8)
    var problem = Problem { parties: any_parties(edit rng, party_count, 1), links: [] }
    for edit party in problem.parties { party.needs.retain(_ => rng.chance(0.4)) }
    for _ in 0..party_count + rng.below(3) {
      from = rng.below(party_count)
      problem.links.push(Link { from, to: rng.below(party_count), is_one_way: rng.chance(0.2) })
    }

    [piece] = Network.of(problem).pieces else continue
    is_forest = not has_cycle(party_count, helpful_pairs(problem, piece.id))
    expect length(problem) == if is_forest { some(fewest_rounds(problem)) } else { none }
  }
}

// Links drawn all at once nearly always make a cycle that could help. So these are added one at a
// time, and each that makes one is taken out again, which leaves as many of the others as will fit.
test "no number of cycles that can't help costs a round, or the bound" (seed: u32) {
  var rng = random.new(seed)
  party_count = rng.between(5, 20)
  var problem = any_tree(edit rng, party_count)
  for edit party in problem.parties { party.needs.retain(_ => rng.chance(0.3)) }
  for _ in 0..rng.below(party_count / 2) { problem.parties[rng.below(party_count)].holds = [-10] }

  for _ in 0..2 * party_count {
    (from, to) = (rng.below(party_count), rng.below(party_count))
    problem.links.push(Link { from, to, is_one_way: rng.chance(0.8) })
    pairs = helpful_pairs(problem, -10)
    if has_cycle(party_count, pairs) {
      expect length(problem) is none
      _ = problem.links.pop()
      continue
    }

    // The links that could help are a forest, and `plan` claims the fewest rounds for that.
    helpful =
      problem.links.filter(link => pairs.has((min(link.from, link.to), max(link.from, link.to))))
    fewest = spread.plan(Problem { ..problem, links: helpful }).rounds.size
    found = spread.plan(problem, Options { retries: 0, seed })
    expect found.rounds.size == fewest and found.lower_bound == fewest
    expect fewest == 0 or length(problem) == fewest
  }
}

test "groups with just enough room for the links that could help leave a tree exact" (seed: u32) {
  var rng = random.new(seed)
  for _ in 0..10 {
    party_count = rng.between(3, 20)
    var problem = any_tree(edit rng, party_count)
    for edit party in problem.parties { party.needs.retain(_ => rng.chance(0.5)) }
    for _ in 0..rng.below(3) {
      problem.links.push(Link { from: rng.below(party_count), to: rng.below(party_count) })
    }

    // Some of these close an edge, which may break a cycle.
    problem.groups = any_groups(edit rng, party_count)
    (pairs, ways) = (helpful_pairs(problem, -10), helpful_ways(problem, -10))
    if has_cycle(party_count, pairs) { continue }

    for edit group in problem.groups {
      members = Set.of(group.members)
      group.limits = Limits {
        sends: ways.count(((from, to)) => members.has(from) and not members.has(to)),
        receives: ways.count(((from, to)) => members.has(to) and not members.has(from)),
        total: pairs.count(((one, other)) => members.has(one) != members.has(other)),
      }
    }

    // With just the ways that could help, and no groups, `plan` claims the fewest rounds.
    fewest =
      spread.plan(Problem { parties: problem.parties, links: one_way(ways.keys()) }).rounds.size
    found = spread.plan(problem, Options { retries: 0, seed })
    expect found.rounds.size == fewest and found.lower_bound == fewest
  }
}

fn has_cycle(party_count: Size, pairs: Set<(Int, Int)>) -> Bool {
  var clusters = numbers(party_count)
  for (one, other) in pairs {
    (kept, merged) = (clusters[one], clusters[other])
    if kept == merged { return true }
    clusters = clusters.map(cluster => if cluster == merged { kept } else { cluster })
  }

  false
}
