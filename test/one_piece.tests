// One piece on a tree takes the fewest rounds, whatever else the problem has that can't help it.

import ../spread { Group, Limits, Options, plan }
import ./fleets { binary_tree, broadcast, chain, delivery, links, one_piece, one_way, pass }

test "one piece on a tree is known to be optimal, even if distance and doubling can't show it" {
  found = plan(broadcast(7, links([(0, 1), (0, 2), (1, 3), (1, 4), (2, 5), (2, 6)])))
  expect found.rounds.size == 4 and found.is_optimal()
}

test "a cycle that leads to no need doesn't stop a plan from being known to be optimal" {
  tree = links([(0, 1), (0, 2), (1, 3), (1, 4), (2, 5), (2, 6)])
  found = plan(delivery(9, tree + links([(6, 7), (7, 8), (8, 6)]), [1, 2, 3, 4, 5, 6]))
  expect found.rounds.size == 4 and found.is_optimal()
}

test "a one-way link that could only bring one holder's piece round in a circle doesn't matter" {
  all = chain([4, 1, 2, 3, 5]) + one_way([(0, 1), (2, 4)])
  found = plan(one_piece(6, all, holders: [0, 3], needers: [2, 5]))
  expect found.rounds.size == 2 and found.lower_bound == 2
}

test "a cycle that can't help doesn't cost the rest of a forest a round, whatever the options" {
  all = chain([18, 5, 2, 0, 1, 4, 9, 11, 15])
    + chain([1, 8, 17, 19])
    + chain([1, 10, 12, 14, 20])
    + chain([3, 0, 16])
    + chain([6, 5, 7])
    + chain([5, 13])
    + chain([21, 22, 23, 24])
    + one_way([(22, 25), (25, 23)])

  needers = [0, 3, 5, 6, 7, 8, 9, 11, 13, 15, 16, 19, 20, 22]
  problem = one_piece(26, all, holders: [1, 18, 21, 24], needers)
  found = plan(problem, Options { retries: each(0, Options {}.retries), seed: each(0..10) })
  expect found.rounds.size == 5 and found.lower_bound == 5
}

test "a cycle that can't help doesn't cost a large tree its exact bound" {
  size = 131_071
  (a, b, c, d, e) = (size, size + 1, size + 2, size + 3, size + 4)
  all = binary_tree(size) + chain([a, b, c, d]) + one_way([(b, e), (e, c)])
  needers = List.filled_by(size - 1, i => i + 1) + [b]
  found = plan(one_piece(size + 5, all, holders: [0, a, d], needers))
  expect found.rounds.size == 32 and found.lower_bound == 32
}

test "a one-way link that closes a cycle is used if it helps" {
  all = links([(0, 1), (0, 2), (0, 3), (4, 5)]) + one_way([(1, 3)])
  found = plan(one_piece(6, all, holders: [0, 5], needers: [1, 2, 3, 4]))
  expect found.rounds.size == 2 and found.rounds[1].has(pass(1, 3))
}

test "a second piece that needn't or can't move doesn't stop a tree from being solved exactly" {
  var problem = broadcast(7, links([(0, 1), (0, 2), (1, 3), (1, 4), (2, 5), (2, 6)]))
  problem.parties[3].needs.push(9)
  if each(true, false) { problem.parties[3].holds.push(9) }
  found = plan(problem)
  expect found.rounds.size == 4 and found.is_optimal()
}

test "groups that only take the piece in don't cost a large tree its exact plan" {
  size = 131_071
  var problem = broadcast(size, binary_tree(size))
  problem.groups = List.filled(2, Group { members: [], limits: Limits { sends: 0 } })
  for party in 1..size {
    var top = party
    while top > 2 { top = (top - 1) / 2 }
    problem.groups[top - 1].members.push(party)
  }

  found = plan(problem)
  expect found.rounds.size == 32 and found.lower_bound == 32
}
