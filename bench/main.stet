// Plans large problems of familiar shapes, and prints each one's rounds, bound and time. With an
// argument, it only runs those whose names contain it.

import random
import spread { Group, Limits, Link, Party, Problem }

const telephone = Limits { total: 1 }
const two_each_way = Limits { sends: 2, receives: 2 }

fn main() {
  run("complete, 1,000 parties, 100 pieces", () => broadcast(complete(1_000), 100))
  run("complete, 64 parties, 64 pieces", () => broadcast(complete(64), 64))
  run("complete, 64 telephones, 20 pieces", () => broadcast(complete(64), 20, telephone))
  run("complete, 100 parties, all to all", () => all_to_all(complete(100)))
  run("hypercube, 1,024 parties, 1 piece", () => broadcast(hypercube(10), 1))
  run("hypercube, 64 parties, 30 pieces", () => broadcast(hypercube(6), 30))
  run("grid, 300 by 300, 1 piece", () => broadcast(grid(300), 1))
  run("grid, 20 by 20, 30 pieces", () => broadcast(grid(20), 30))
  run("grid, 20 by 20, 400 errands", () => errands(grid(20), 400))
  run("grid, 10 by 10, all to all", () => all_to_all(grid(10)))
  run("ring, 100,000 parties, 1 piece", () => broadcast(ring(100_000), 1))
  run("ring, 50 parties, all to all", () => all_to_all(ring(50)))
  run("star, 1,000 parties, 100 pieces", () => broadcast(star(1_000), 100))
  run("star, 10,000 parties, 2 pieces", () => broadcast(star(10_000), 2))
  run("star, 3,000 parties, all to one", () => all_to_one(star(3_000)))
  run("complete, 2,000 parties, all to one", () => all_to_one(complete(2_000)))
  run("mesh, 2,000 parties, all to one", () => all_to_one(mesh(2_000, 4)))
  run("complete, 20 parties, 20,000 pieces", () => broadcast(complete(20), 20_000))
  run("complete, 300 fast parties, 300 pieces", () => broadcast(complete(300), 300, Limits {
    sends: 50,
    receives: 50,
  }))

  run("mesh, 500 parties, 1 piece", () => broadcast(mesh(500, 2), 1))
  run("mesh, 100,000 parties, 1 piece", () => broadcast(mesh(100_000, 4), 1))
  run("mesh, 10,000 parties, 100 pieces", () => broadcast(mesh(10_000, 4), 100))
  run("mesh, 1,000 parties, 1,000 pieces", () => broadcast(mesh(1_000, 4), 1_000))
  run("mesh, 2,000 parties, 2,000 errands", () => errands(mesh(2_000, 3), 2_000))
  run("tree, 200 parties, 20 pieces", () => broadcast(mesh(200, 1), 20))
  run("tree, 1,000,000 parties, 1 piece", () => broadcast(mesh(1_000_000, 1), 1))
  run("tree, 10,000 parties, 2,000 idle cycles", () => with_idle_cycles(mesh(10_000, 1), 2_000))

  run("racks, 200 parties, 40 pieces", () => in_runs(broadcast(complete(200), 40), 20))
  run(
    "racks, 200 parties in 2 sites",
    () => in_runs(in_runs(broadcast(complete(200), 40), 20, two_each_way), 100),
  )
  run(
    "racks, 1,000 parties, 100 pieces",
    () => in_runs(broadcast(complete(1_000), 100), 40, two_each_way),
  )
  run(
    "racks, 1,000 parties in 5 sites",
    () => in_runs(in_runs(broadcast(complete(1_000), 100), 40, two_each_way), 200),
  )
  run("racks, 100 parties, all to all", () => in_runs(all_to_all(complete(100)), 10))
  run("racks, 1,000 parties, 1,000 errands", () => in_runs(errands(complete(1_000), 1_000), 100))
  run(
    "racks, a mesh of 10,000, 100 pieces",
    () => in_runs(broadcast(racked_mesh(10_000, 40), 100), 40, two_each_way),
  )
  run("racks, 1,000 fast parties, 200 pieces", () => {
    fast = Limits { sends: 100, receives: 100 }
    in_runs(broadcast(complete(1_000), 200, fast), 40, fast)
  })
}

fn run(name: Str, make: fn() -> Problem) {
  if Env.args() is [word] and not name.bytes.contains(word) { return }
  problem = make()
  start = Clock.monotonic()
  plan = spread.plan(problem)
  took = (Clock.monotonic() - start).float_seconds().to_fixed(2)
  Console.print("{name.pad_end(39)} {plan.rounds.size} rounds, bound {plan.lower_bound}, {took} s")
}

data Shape { size: Size, links: List<Link> = [] }

// Party 0 holds every piece, and all the others need them.
fn broadcast(shape: Shape, piece_count: Size, limits: Limits = Limits {}) -> Problem {
  var parties = List.filled(shape.size, Party { needs: numbers(piece_count), limits })
  parties[0].holds = numbers(piece_count)
  Problem { parties, links: shape.links }
}

fn all_to_all(shape: Shape) -> Problem {
  parties = numbers(shape.size).map(party => Party { holds: [party], needs: numbers(shape.size) })
  Problem { parties, links: shape.links }
}

fn all_to_one(shape: Shape) -> Problem {
  var parties = numbers(shape.size).map(party => Party { holds: [party] })
  parties[0].needs = numbers(shape.size)
  Problem { parties, links: shape.links }
}

// Each piece has one holder and one needer.
fn errands(shape: Shape, piece_count: Size) -> Problem {
  var rng = random.new(1), parties = List.filled(shape.size, Party {})
  for piece in 0..piece_count {
    parties[rng.below(shape.size)].holds.push(piece)
    parties[rng.below(shape.size)].needs.push(piece)
  }

  Problem { parties, links: shape.links }
}

// One piece, and cycles that can't help it. Each comes with five parties of its own, two of whom
// are holders, and is joined to the rest, which is the slowest kind to rule out.
fn with_idle_cycles(shape: Shape, count: Size) -> Problem {
  var rng = random.new(1), problem = broadcast(shape, 1)
  for _ in 0..count {
    first = problem.parties.size
    holder = Party { holds: [0] }
    problem.parties += [holder, Party { needs: [0] }, Party {}, holder, Party {}]
    problem.links.push(Link { from: first + 1, to: rng.below(shape.size) })
    for (from, to, is_one_way) in [
      (0, 1, false),
      (1, 2, false),
      (2, 3, false),
      (1, 4, true),
      (4, 2, true),
    ] {
      problem.links.push(Link { from: first + from, to: first + to, is_one_way })
    }
  }

  problem
}

// Adds a group for each run of this many parties.
fn in_runs(take problem: Problem, size: Size, limits: Limits = Limits {}) -> Problem {
  parties = numbers(problem.parties.size)
  for members in parties.chunks(size) {
    problem.groups.push(Group { members: copy members, limits })
  }

  problem
}

fn numbers(count: Size) -> List<Int> { List.filled_by(count, number => Int(number)) }

// `neighbors` lists some of a party's neighbors. The others list it.
fn shape_of(size: Size, neighbors: fn(Int) -> List<Int>) -> Shape {
  var shape = Shape { size }
  for from in 0..size {
    for to in neighbors(from) { shape.links.push(Link { from, to }) }
  }

  shape
}

fn complete(size: Size) -> Shape { shape_of(size, party => numbers(party)) }
fn ring(size: Size) -> Shape { shape_of(size, party => [(party + 1) % size]) }
fn star(size: Size) -> Shape { shape_of(size, _ => [0]) }

fn hypercube(dimensions: Size) -> Shape {
  shape_of(1 << dimensions, party => numbers(dimensions).map(bit => party ^ (1 << bit)))
}

fn grid(side: Size) -> Shape {
  shape_of(side * side, party => {
    left = if party % side > 0 { party - 1 } else { -1 }
    [left, party - side].filter(other => other >= 0)
  })
}

// Each party links to one that came before it, which makes a tree, and then to any others.
fn mesh(size: Size, links_each: Size) -> Shape {
  var rng = random.new(1)
  shape_of(size, party => {
    List.filled_by(links_each, nth => rng.below(if nth == 0 { max(party, 1) } else { size }))
  })
}

// Each party links to the next in its rack, to two others there, and to one anywhere.
fn racked_mesh(size: Size, rack_size: Size) -> Shape {
  var rng = random.new(1)
  shape_of(size, party => {
    first = party - party % rack_size
    in_rack = [(party + 1) % rack_size, rng.below(rack_size), rng.below(rack_size)]
    in_rack.map(place => first + place) + [rng.below(size)]
  })
}
