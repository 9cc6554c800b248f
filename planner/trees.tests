import random
import ../spread { Limits, Link, Problem }
import ./checks
import ./model { fewest_rounds }
import ./shapes { any_parties, broadcast, complete, delivery, line, links, star }

fn length(problem: Problem) -> Int? { (try solve(Network.of(problem))).size }

test "a hub serves as many leaves at once as it may" {
  expect length(broadcast(8, star(8))) == 7
  expect length(broadcast(8, star(8), 1, Limits { sends: 3 })) == 3
}

test "a bushy branch can be more pressing than a deep one" {
  bushy = [(0, 1), (1, 2), (1, 3), (1, 4), (1, 5)]
  expect length(broadcast(10, links(bushy) + links([(0, 6), (6, 7), (7, 8), (8, 9)]))) == 5
}

test "a holder that's busy leaves its neighbor to one that's further away" {
  var problem = broadcast(7, links([(0, 1), (0, 2), (0, 3), (0, 4), (4, 5), (5, 6)]))
  problem.parties[6].holds.push(0)
  expect length(problem) == 3
}

test "a cycle or a second piece is left to the search" {
  expect length(broadcast(3, complete(3))) is none
  expect length(broadcast(3, line(3), 2)) is none
}

test "a cycle that the piece can't reach doesn't matter" {
  expect length(delivery(5, links([(0, 1), (2, 3), (3, 4), (4, 2)]), [1, 4])) == 1
}

test "a long line doesn't overflow the stack" {
  expect length(broadcast(20_000, line(20_000))) == 19_999
}

test "a tree's schedule keeps the rules, and is as short as any" (seed: u32) {
  var rng = random.new(seed)
  party_count = rng.between(2, 10)
  var problem = Problem { parties: any_parties(edit rng, party_count, 1), links: [] }
  for child in 1..party_count {
    var ends = [child, rng.below(child)]
    rng.shuffle(edit ends)
    problem.links.push(Link { from: ends[0], to: ends[1], is_one_way: rng.chance(0.1) })
  }

  network = Network.of(problem)
  [piece] = network.pieces else return
  found = solve(network) else panic("it's a tree")
  expect found.size == fewest_rounds(problem)

  rounds = found.map(round => {
    round.map(each => Transfer { ..each, piece: piece.id }).sorted_by(each => (each.from, each.to))
  })

  expect checks.find_fault(problem, rounds, network.unreachable) is none
}
