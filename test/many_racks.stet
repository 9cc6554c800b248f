// Checks that 100 pieces reach 25 racks of 40 parties in few rounds, and in seconds.

import ../spread { Group, Limits, Link, Party, Problem }

fn main() -> u8 {
  problem = racks()
  start = Clock.monotonic()
  found = spread.plan(problem)
  took = Clock.monotonic() - start
  if found.rounds.size > 117 or found.lower_bound < 109 or took >= 1m {
    Console.print("{found.rounds.size} rounds and a bound of {found.lower_bound} took {took}")
    return 1
  }

  0
}

fn racks() -> Problem {
  var parties = List.filled(1_000, Party { needs: numbers(100) }), links = List<Link>()
  parties[0] = Party { holds: numbers(100) }
  for from in 0..parties.size {
    for to in 0..from { links.push(Link { from, to }) }
  }

  groups = numbers(25).map(rack => Group {
    members: numbers(40).map(place => 40 * rack + place),
    limits: Limits { sends: 2, receives: 2 },
  })

  Problem { parties, links, groups }
}

fn numbers(count: Size) -> List<Int> { List.filled_by(count, number => Int(number)) }
