// Checks that 100 pieces reach 25 racks of 40 parties in few rounds, and in seconds.

import ../spread
import ./fleets { broadcast, complete, each_way, in_racks }

fn main() -> u8 {
  problem = in_racks(broadcast(1_000, complete(1_000), 100), 40, each_way(2))
  start = Clock.monotonic()
  found = spread.plan(problem)
  took = Clock.monotonic() - start
  if found.rounds.size > 117 or found.lower_bound < 109 or took >= 1m {
    Console.print("{found.rounds.size} rounds and a bound of {found.lower_bound} took {took}")
    return 1
  }

  0
}
