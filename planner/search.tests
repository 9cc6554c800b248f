import ../spread { Limits, Problem }
import ../test/fleets { broadcast, complete }
import ./bounds { lower_bound }
import ./drawn { any_groups, any_problem }
import ./model { fewest_rounds }

fn rounds_of(problem: Problem, options: Options = Options {}) -> List<List<Transfer>> {
  network = Network.of(problem)
  search(network, lower_bound(network), options)
}

test "a fleet gets a file in the fewest rounds" {
  expect rounds_of(broadcast(16, complete(16), 10)).size == 9 + 4
}

test "the search finds the fewest rounds for each of these small problems, with or without groups" {
  has_groups = each(false, true)
  (party_count, piece_count) = each((3, 3), (4, 2), (5, 2), (8, 1))
  for seed in 0..350 {
    var rng = random.new(seed)
    var problem = any_problem(edit rng, party_count, piece_count)
    if has_groups { problem.groups = any_groups(edit rng, party_count) }
    expect rounds_of(problem).size == fewest_rounds(problem)
  }
}

test "retries improve on the first schedule, and either limit turns them off" {
  problem = broadcast(12, complete(12), 12, Limits { total: 1 })
  first = rounds_of(problem, Options { retries: 0 })
  expect rounds_of(problem, Options { steps: 0 }) == first
  expect rounds_of(problem).size < first.size
}

test "more retries never give a longer schedule" (seed: u32, retries: u8) {
  var rng = random.new(seed)
  problem = any_problem(edit rng, 10, 4)
  fewer = Options { retries: retries / 16, seed }
  expect rounds_of(problem, Options { retries, seed }).size <= rounds_of(problem, fewer).size
}
