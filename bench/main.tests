// Keeps the search from getting worse on fleets that are too large for the model.
//
// Each ceiling is the worst that 12 seeds gave, so a change that only settles ties differently
// should pass. Lower a ceiling when the search improves.

import spread { Group, Limits, Options }

// `first` is the most rounds for the first schedule, and `retried` the most after a tenth of the
// default search. `bound` is the least that the lower bound may be.
fn expect_rounds(problem: Problem, bound: Int, first: Int, retried: Int) {
  expect spread.plan(problem, Options { retries: 0 }).rounds.size <= first

  found = spread.plan(problem, Options { steps: 10_000_000 })
  expect found.rounds.size <= retried
  expect found.lower_bound >= bound
}

test "24 pieces reach 200 parties who are all linked" {
  expect_rounds(broadcast(200, complete(200), 24), bound: 31, first: 32, retried: 32)
}

test "40 pieces cross a mesh of 300" {
  expect_rounds(broadcast(300, mesh(300, 4), 40), bound: 48, first: 55, retried: 53)
}

test "40 pieces cross a sparse mesh of 300" {
  expect_rounds(broadcast(300, mesh(300, 2), 40), bound: 48, first: 62, retried: 60)
}

test "48 pieces cross a mesh of 300 fast parties" {
  problem = broadcast(300, mesh(300, 4), 48, each_way(3))
  expect_rounds(problem, bound: 20, first: 23, retried: 22)
}

test "24 pieces cross a mesh of 200 telephones" {
  expect_rounds(broadcast(200, mesh(200, 3), 24, telephone), bound: 54, first: 61, retried: 58)
}

test "30 pieces cross a hypercube of 256" {
  expect_rounds(broadcast(256, hypercube(256), 30), bound: 37, first: 43, retried: 42)
}

test "30 pieces cross a grid of 400" {
  expect_rounds(broadcast(400, grid(400, 20), 30), bound: 67, first: 70, retried: 68)
}

test "20 pieces go down a tree of 200" {
  expect_rounds(broadcast(200, mesh(200, 1), 20), bound: 86, first: 166, retried: 165)
}

test "200 errands cross a grid of 225" {
  expect_rounds(errands(225, grid(225, 15), 200), bound: 26, first: 27, retried: 26)
}

test "300 errands cross a mesh of 300" {
  expect_rounds(errands(300, mesh(300, 3), 300), bound: 5, first: 12, retried: 10)
}

test "64 parties on a grid all hear from each other" {
  expect_rounds(all_to_all(64, grid(64, 8)), bound: 63, first: 70, retried: 65)
}

test "40 pieces reach 10 racks of 20" {
  problem = in_racks(broadcast(200, complete(200), 40), 20)
  expect_rounds(problem, bound: 47, first: 54, retried: 54)
}

test "40 pieces reach 12 racks in 4 sites" {
  problem = in_racks(in_racks(broadcast(240, complete(240), 40), 20), 60)
  expect_rounds(problem, bound: 47, first: 59, retried: 59)
}

test "30 pieces reach 40 racks of 4" {
  problem = in_racks(broadcast(160, complete(160), 30), 4)
  expect_rounds(problem, bound: 37, first: 45, retried: 45)
}

test "40 pieces reach racks of fast parties" {
  problem = in_racks(broadcast(100, complete(100), 40, each_way(4)), 10)
  expect_rounds(problem, bound: 40, first: 47, retried: 47)
}

test "30 pieces reach racks whose uplinks go one way at a time" {
  problem = in_racks(broadcast(100, complete(100), 30), 10, telephone)
  expect_rounds(problem, bound: 36, first: 63, retried: 62)
}

test "30 pieces reach racks that send nothing, from one that receives nothing" {
  var problem = in_racks(broadcast(100, complete(100), 30), 20, Limits { sends: 0 })
  problem.groups[0].limits = Limits { sends: 4, receives: 0 }
  expect_rounds(problem, bound: 36, first: 44, retried: 42)
}

test "40 pieces leave a rack for parties that are in none" {
  var problem = in_racks(broadcast(200, complete(200), 40), 20)
  problem.groups.truncate(1)
  expect_rounds(problem, bound: 47, first: 49, retried: 49)
}

test "30 pieces reach racks that overlap" {
  var problem = in_racks(broadcast(120, complete(120), 30), 20, each_way(2))
  problem.groups += problem.groups.map(rack => Group {
    ..rack,
    members: rack.members.map(party => (party + 10) % 120),
  })

  expect_rounds(problem, bound: 36, first: 44, retried: 43)
}

test "40 pieces cross a mesh of racks" {
  problem = in_racks(broadcast(300, racked_mesh(300, 20), 40), 20)
  expect_rounds(problem, bound: 48, first: 63, retried: 61)
}

test "uplinks that never fill cost 200 parties next to nothing" {
  problem = in_racks(broadcast(200, complete(200), 24), 20, each_way(20))
  expect_rounds(problem, bound: 31, first: 34, retried: 34)
}

test "200 errands cross 10 racks" {
  problem = in_racks(errands(100, complete(100), 200), 10)
  expect_rounds(problem, bound: 24, first: 24, retried: 24)
}

// These are the fleets in README.md's tables that are small enough. Run the benchmark for the rest.
test "README.md's small fleets take at most 2% more rounds than it says, and have its bounds" {
  set_time_limit(120s)
  (problem, rounds, bound) = each(
    (broadcast(64, complete(64), 64), 69, 69),
    (broadcast(200, mesh(200, 1), 20), 164, 86),
    (in_racks(broadcast(200, complete(200), 40), 20), 52, 47),
    (in_racks(in_racks(broadcast(200, complete(200), 40), 20, each_way(2)), 100), 51, 47),
  )

  found = spread.plan(problem)
  expect found.rounds.size <= rounds + rounds / 50 and found.lower_bound >= bound
}
