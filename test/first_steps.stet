// Checks that a first schedule's work is in proportion to the job, on drawn fleets. It counts steps
// and doesn't time, so it's the same on every machine.

import random { Rng }
import ../spread { Limits }
import ./attempts { first_steps }
import ./fleets { broadcast, circle, collection, complete, each_way, handout, in_racks, telephone }

fn main() -> u8 {
  var rng = random.new(1), results = List<Bool>()
  for _ in 0..16 { results.push(idle_parties_cost_little(edit rng)) }
  for _ in 0..8 { results.push(high_limits_cost_little(edit rng)) }
  if results.has(false) { 1 } else { 0 }
}

// If each piece has just one needer, the work grows with parties times pieces, whatever the links.
fn idle_parties_cost_little(edit rng: Rng) -> Bool {
  size = rng.between(700, 900)
  is_dense = rng.chance(0.5)
  links = if is_dense { complete(size) } else { circle(size, [1, 7, rng.between(20, 300), 333]) }
  is_collection = rng.chance(0.6)
  var problem = if is_collection { collection(size, links) } else { handout(size, links) }

  limits = [Limits {}, telephone, each_way(2)][rng.below(3)]
  for edit party in problem.parties { party.limits = limits }
  if rng.chance(0.4) { problem = in_racks(problem, rng.between(20, 100), limits) }

  job = if is_collection { "collecting from" } else { "handing out to" }
  name =
    "{job} {size} parties with {problem.links.size} links, {problem.groups.size} racks, {limits}"
  is_within(name, first_steps(problem), 400 * size * size)
}

// The same transfers are no more work if high limits fit them into few rounds.
fn high_limits_cost_little(edit rng: Rng) -> Bool {
  (size, piece_count, rack_size) =
    (rng.between(300, 500), rng.between(100, 200), rng.between(20, 60))
  (has_sites, has_totals) = (rng.chance(0.3), rng.chance(0.2))
  (party_limit, rack_limit) = (rng.between(20, 100), rng.between(20, 100))
  steps = [(1, 1), (party_limit, rack_limit)].map(((of_party, of_rack)) => {
    var problem = broadcast(size, complete(size), piece_count, each_way(of_party))
    uplink = Limits { ..each_way(of_rack), total: if has_totals { of_rack } else { none } }
    problem = in_racks(problem, rack_size, uplink)
    if has_sites { problem = in_racks(problem, 3 * rack_size, uplink) }
    first_steps(problem)
  })

  name = "{size} parties with limits of {party_limit}, in racks of {rack_size} with {rack_limit}"
  is_within(name, steps[1], steps[0])
}

fn is_within(name: Str, steps: Int, most_steps: Int) -> Bool {
  if steps > most_steps {
    Console.print("{name}: {steps} steps, where {most_steps} should do")
  }

  steps <= most_steps
}
