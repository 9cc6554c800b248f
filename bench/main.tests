// Keeps the search from getting worse on fleets that are too large for the model.
//
// Each ceiling is the worst that 12 seeds gave, so a change that only settles ties differently
// should pass. Lower a ceiling when the search improves.

import spread { Options }

// `first` is the most rounds for the first schedule, and `retried` the most after a tenth of the
// default search. `bound` is the least that the lower bound may be.
fn expect_rounds(problem: Problem, bound: Int, first: Int, retried: Int) {
  expect spread.plan(problem, Options { retries: 0 }).rounds.size <= first

  found = spread.plan(problem, Options { steps: 10_000_000 })
  expect found.rounds.size <= retried
  expect found.lower_bound >= bound
}

test "24 pieces reach 200 parties who are all linked" {
  expect_rounds(broadcast(complete(200), 24), bound: 31, first: 32, retried: 32)
}

test "40 pieces cross a mesh of 300" {
  expect_rounds(broadcast(mesh(300, 4), 40), bound: 48, first: 55, retried: 53)
}

test "40 pieces cross a sparse mesh of 300" {
  expect_rounds(broadcast(mesh(300, 2), 40), bound: 48, first: 62, retried: 60)
}

test "48 pieces cross a mesh of 300 fast parties" {
  problem = broadcast(mesh(300, 4), 48, Limits { sends: 3, receives: 3 })
  expect_rounds(problem, bound: 20, first: 23, retried: 22)
}

test "24 pieces cross a mesh of 200 telephones" {
  expect_rounds(broadcast(mesh(200, 3), 24, telephone), bound: 54, first: 61, retried: 58)
}

test "30 pieces cross a hypercube of 256" {
  expect_rounds(broadcast(hypercube(8), 30), bound: 37, first: 43, retried: 42)
}

test "30 pieces cross a grid of 400" {
  expect_rounds(broadcast(grid(20), 30), bound: 67, first: 70, retried: 68)
}

test "20 pieces go down a tree of 200" {
  expect_rounds(broadcast(mesh(200, 1), 20), bound: 86, first: 166, retried: 165)
}

test "200 errands cross a grid of 225" {
  expect_rounds(errands(grid(15), 200), bound: 26, first: 27, retried: 26)
}

test "300 errands cross a mesh of 300" {
  expect_rounds(errands(mesh(300, 3), 300), bound: 5, first: 12, retried: 10)
}

test "64 parties on a grid all hear from each other" {
  expect_rounds(all_to_all(grid(8)), bound: 63, first: 70, retried: 65)
}
