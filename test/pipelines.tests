// Pieces follow each other closely through parties and racks that have a tight total.

import random { Rng }
import ../spread { Limits, Link, Options, Party, Problem, plan }
import ../planner/model { soonest_arrivals }
import ./fleets {
  binary_tree, chain, grid, in_racks, line, numbers, ring, row_of_racks, shipment, telephone,
}

test "a party with a total of 2 receives two pieces and sends two, in turn" {
  var problem = shipment(3, line(3), 4, [2])
  problem.parties[0].limits.sends = 2
  problem.parties[1].limits = Limits { sends: 2, receives: 2, total: 2 }
  problem.parties[2].limits.receives = 2
  found = plan(problem, Options { retries: each(0, Options {}.retries) })
  expect found.rounds.map(round => round.map(each => each.to)) == [[1, 1], [2, 2], [1, 1], [2, 2]]
  expect found.lower_bound == 3
}

test "a line of telephones passes each piece on at once" {
  (size, piece_count, retries, rounds) =
    each((5, 3, 0, 8), (1_000, 100, 0, 1_197), (1_000, 100, Options {}.retries, 1_197))

  problem = shipment(size, line(size), piece_count, [size - 1], telephone)
  expect plan(problem, Options { retries }).rounds.size == rounds
}

test "1,000 pieces go down a tree of telephones to one leaf" {
  expect plan(shipment(1_023, binary_tree(1_023), 1_000, [1_022], telephone)).rounds.size <= 2_200
}

test "100 pieces go both ways round a ring of telephones" {
  expect plan(shipment(1_000, ring(1_000), 100, [200, 400, 700], telephone)).rounds.size <= 700
}

test "300 pieces cross a grid whose rows' uplinks go one way at a time" {
  problem = in_racks(shipment(500, grid(500, 5), 300, [499]), 5, telephone)
  expect plan(problem).rounds.size <= 800
}

test "1,000 pieces cross a row of racks whose uplinks go one way at a time" {
  problem = shipment(100, row_of_racks(100, 5), 1_000, [99])
  expect plan(in_racks(problem, 5, telephone)).rounds.size <= 2_200
}

test "a line of telephones takes a round for each link, and two for each later piece" (
  shape: u32,
  seed: Int,
  retries: u8,
  steps: u16,
) {
  var rng = random.new(shape)
  (size, piece_count) = (rng.between(2, 40), rng.between(1, 80))
  var order = numbers(size)
  rng.shuffle(edit order)

  var parties = List.filled_by(size, _ => Party {
    limits: Limits { sends: rng.between(1, 4), receives: rng.between(1, 4), total: 1 },
  })

  pieces = List.filled_by(piece_count, piece => 7 * piece - 100)
  parties[order[0]].holds = pieces
  parties[order[size - 1]].needs = pieces
  all = chain(order).map(link => Link { ..link, is_one_way: rng.chance(0.2) })
  found = plan(Problem { parties, links: all }, Options { retries, steps: 10 * Int(steps), seed })
  expect found.rounds.size <= size - 1 + 2 * (piece_count - 1)
}

// Whatever the parties' limits, a piece can start in every other round and be passed on at once. A
// rack may make that every third round, if entering, crossing and leaving it rule each other out,
// and may hold a piece up for one. Each further needer may add a round for each piece.
test "pieces follow each other closely through any parties and racks" (seed: u32) {
  var rng = random.new(seed)
  (width, piece_count) = (rng.between(1, 5), rng.between(20, 70))
  size = width * rng.between(5, 30)
  tree = List.filled_by(size - 1, i => Link { from: i + 1, to: max(0, i - rng.below(width)) })
  shape = rng.below(4)
  all = [grid(size, width), row_of_racks(size, width), ring(size), tree][shape]
  needers = List.filled_by(rng.between(1, 3), _ => rng.between(size / 2, size - 1))

  var problem = shipment(size, all, piece_count, needers)
  for edit party in problem.parties { party.limits = any_open_limits(edit rng) }
  if shape < 3 and rng.chance(0.5) {
    problem = in_racks(problem, width)
    for edit group in problem.groups { group.limits = any_open_limits(edit rng) }
  }

  arrivals = soonest_arrivals(problem, 0)
  distance = needers.filter_map(party => arrivals[party]).max() else panic("they're all reached")
  pace = needers.size + if problem.groups.is_empty() { 1 } else { 2 }
  enough = distance + problem.groups.size + pace * piece_count
  expect plan(problem, Options { retries: 0, seed }).rounds.size <= enough + enough / 10
}

// Limits that close nothing. Most have a total that's too low to send and receive in full at once.
fn any_open_limits(edit rng: Rng) -> Limits {
  each_way = if rng.chance(0.8) { 1 } else { 2 }
  Limits {
    sends: each_way,
    receives: each_way,
    total: if rng.chance(0.8) { each_way } else { none },
  }
}
