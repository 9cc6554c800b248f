import random
import ../spread { Limits, Party, Problem }
import ../test/fleets { broadcast, complete, delivery, line, star }
import ./drawn { any_problem }
import ./model { fewest_rounds }

fn bound(problem: Problem) -> Int { lower_bound(Network.of(problem)) }

expect bound(Problem { parties: [], links: [] }) == 0

test "a piece crosses one link in a round" {
  expect bound(delivery(9, line(9), [8])) == 8
  expect bound(broadcast(9, line(9), 5)) == 8 + 4
}

test "copies at most double, or triple if everyone sends two" {
  expect bound(broadcast(16, complete(16))) == 4
  expect bound(broadcast(17, complete(17))) == 5
  expect bound(broadcast(27, complete(27), 1, Limits { sends: 2 })) == 3
}

test "the last piece to leave the source still has to spread" {
  expect bound(broadcast(16, complete(16), 10)) == 9 + 4
}

test "a call takes up two people" {
  // The first two rounds have 1 and 2 calls, and the other 67 come 4 at a time.
  expect bound(broadcast(8, complete(8), 10, Limits { total: 1 })) == 2 + 17
}

test "a hub has to serve each of its leaves, and hear from each" {
  expect bound(broadcast(6, star(6), 3)) == 15

  var parties = List.filled_by(6, party => Party { holds: [party] })
  parties[0].needs = [1, 2, 3, 4, 5]
  expect bound(Problem { parties, links: star(6) }) == 5
}

test "no schedule beats the bound" (seed: u32) {
  var rng = random.new(seed)
  (party_count, piece_count) = rng.choice([(3, 3), (4, 2), (6, 1)]) else panic("there are three")
  problem = any_problem(edit rng, party_count, piece_count)
  expect bound(problem) <= fewest_rounds(problem)
}
