// Plans large problems of familiar shapes, and prints each one's rounds, bound and time. With an
// argument, it only runs those whose names contain it.

import random
import spread { Link, Party, Problem }
import ../test/fleets {
  all_to_all, broadcast, collection, complete, each_way, errands, grid, hypercube, in_racks, mesh,
  racked_mesh, ring, star, telephone,
}

fn main() {
  run("complete, 1,000 parties, 100 pieces", () => broadcast(1_000, complete(1_000), 100))
  run("complete, 64 parties, 64 pieces", () => broadcast(64, complete(64), 64))
  run("complete, 64 telephones, 20 pieces", () => broadcast(64, complete(64), 20, telephone))
  run("complete, 100 parties, all to all", () => all_to_all(100, complete(100)))
  run("hypercube, 1,024 parties, 1 piece", () => broadcast(1_024, hypercube(1_024), 1))
  run("hypercube, 64 parties, 30 pieces", () => broadcast(64, hypercube(64), 30))
  run("grid, 300 by 300, 1 piece", () => broadcast(90_000, grid(90_000, 300), 1))
  run("grid, 20 by 20, 30 pieces", () => broadcast(400, grid(400, 20), 30))
  run("grid, 20 by 20, 400 errands", () => errands(400, grid(400, 20), 400))
  run("grid, 10 by 10, all to all", () => all_to_all(100, grid(100, 10)))
  run("ring, 100,000 parties, 1 piece", () => broadcast(100_000, ring(100_000), 1))
  run("ring, 50 parties, all to all", () => all_to_all(50, ring(50)))
  run("star, 1,000 parties, 100 pieces", () => broadcast(1_000, star(1_000), 100))
  run("star, 10,000 parties, 2 pieces", () => broadcast(10_000, star(10_000), 2))
  run("star, 3,000 parties, all to one", () => collection(3_000, star(3_000)))
  run("complete, 2,000 parties, all to one", () => collection(2_000, complete(2_000)))
  run("mesh, 2,000 parties, all to one", () => collection(2_000, mesh(2_000, 4)))
  run("complete, 20 parties, 20,000 pieces", () => broadcast(20, complete(20), 20_000))
  run(
    "complete, 300 fast parties, 300 pieces",
    () => broadcast(300, complete(300), 300, each_way(50)),
  )

  run("mesh, 500 parties, 1 piece", () => broadcast(500, mesh(500, 2), 1))
  run("mesh, 100,000 parties, 1 piece", () => broadcast(100_000, mesh(100_000, 4), 1))
  run("mesh, 10,000 parties, 100 pieces", () => broadcast(10_000, mesh(10_000, 4), 100))
  run("mesh, 1,000 parties, 1,000 pieces", () => broadcast(1_000, mesh(1_000, 4), 1_000))
  run("mesh, 2,000 parties, 2,000 errands", () => errands(2_000, mesh(2_000, 3), 2_000))
  run("tree, 200 parties, 20 pieces", () => broadcast(200, mesh(200, 1), 20))
  run("tree, 1,000,000 parties, 1 piece", () => broadcast(1_000_000, mesh(1_000_000, 1), 1))
  run(
    "tree, 10,000 parties, 2,000 idle cycles",
    () => with_idle_cycles(10_000, mesh(10_000, 1), 2_000),
  )

  run("racks, 200 parties, 40 pieces", () => in_racks(broadcast(200, complete(200), 40), 20))
  run(
    "racks, 200 parties in 2 sites",
    () => in_racks(in_racks(broadcast(200, complete(200), 40), 20, each_way(2)), 100),
  )
  run(
    "racks, 1,000 parties, 100 pieces",
    () => in_racks(broadcast(1_000, complete(1_000), 100), 40, each_way(2)),
  )
  run(
    "racks, 1,000 parties in 5 sites",
    () => in_racks(in_racks(broadcast(1_000, complete(1_000), 100), 40, each_way(2)), 200),
  )
  run("racks, 100 parties, all to all", () => in_racks(all_to_all(100, complete(100)), 10))
  run(
    "racks, 1,000 parties, 1,000 errands",
    () => in_racks(errands(1_000, complete(1_000), 1_000), 100),
  )
  run(
    "racks, a mesh of 10,000, 100 pieces",
    () => in_racks(broadcast(10_000, racked_mesh(10_000, 40), 100), 40, each_way(2)),
  )
  run("racks, 1,000 fast parties, 200 pieces", () => {
    fast = each_way(100)
    in_racks(broadcast(1_000, complete(1_000), 200, fast), 40, fast)
  })
}

fn run(name: Str, make: fn() -> Problem) {
  if Env.args() is [word] and not name.bytes.contains(word) { return }
  problem = make()
  start = Clock.monotonic()
  plan = spread.plan(problem)
  took = (Clock.monotonic() - start).float_seconds().to_fixed(2)
  Console.print("{name.pad_end(39)} {plan.rounds.size} rounds, bound {plan.lower_bound}, {took} s")
}

// One piece, and cycles that can't help it. Each comes with five parties of its own, two of whom
// are holders, and is joined to the rest, which is the slowest kind to rule out.
fn with_idle_cycles(size: Size, take links: List<Link>, count: Size) -> Problem {
  var rng = random.new(1), problem = broadcast(size, links)
  for _ in 0..count {
    first = problem.parties.size
    holder = Party { holds: [0] }
    problem.parties += [holder, Party { needs: [0] }, Party {}, holder, Party {}]
    problem.links.push(Link { from: first + 1, to: rng.below(size) })
    for (from, to, is_one_way) in [
      (0, 1, false),
      (1, 2, false),
      (2, 3, false),
      (1, 4, true),
      (4, 2, true),
    ] {
      problem.links.push(Link { from: first + from, to: first + to, is_one_way })
    }
  }

  problem
}
