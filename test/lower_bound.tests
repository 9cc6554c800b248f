// The bound is never too high, and is high enough to be of use.

import random
import ../spread { Link, Options, Party, Problem, plan }
import ../planner/drawn { any_grouped_problem, any_problem }
import ../planner/model { fewest_rounds, pieces_to_cross, soonest_arrivals }
import ./fleets { line, telephone }

test "the fewest rounds lie between a plan's bound and its length, with or without groups" (
  seed: u32,
) {
  var rng = random.new(seed)
  (party_count, piece_count) = rng.choice([(3, 3), (4, 2), (7, 1)]) else panic("there are three")
  for problem in [
    any_grouped_problem(edit rng, party_count, piece_count),
    any_problem(edit rng, 4, 2),
  ] {
    found = plan(problem)
    expect found.lower_bound <= fewest_rounds(problem) <= found.rounds.size
  }
}

// The claims would allow a bound of 0.
test "the bound is at least what each piece's distances and doubling give" (seed: u32) {
  var rng = random.new(seed)
  (party_count, piece_count, most_sends) =
    (rng.between(2, 40), rng.between(1, 3), rng.between(1, 2))
  var problem = any_problem(edit rng, party_count, piece_count)
  for edit party in problem.parties { party.limits.sends = min(party.limits.sends, most_sends) }
  bound = plan(problem, Options { retries: 0 }).lower_bound

  for piece in Set.of(problem.parties.flat_map(party => party.needs)) {
    var copies = 0, copies_needed = 0
    for party, arrival in soonest_arrivals(problem, piece) {
      round = arrival else continue
      if round == 0 { copies += 1 } else if not problem.parties[party].needs.has(piece) { continue }
      copies_needed += 1
      expect bound >= round
    }

    for _ in 0..bound { copies = min(copies * (1 + most_sends), party_count) }
    expect copies >= copies_needed
  }
}

// The claims would allow a bound of 0.
test "the bound is at least what each uplink has to carry" (seed: u32) {
  var rng = random.new(seed)
  (party_count, piece_count) = (rng.between(2, 12), rng.between(1, 30))
  problem = any_grouped_problem(edit rng, party_count, piece_count)
  bound = i128(plan(problem, Options { retries: 0 }).lower_bound)
  for group in problem.groups {
    (entering, leaving) = pieces_to_cross(problem, group.members)
    expect entering <= bound * group.limits.receives and leaving <= bound * group.limits.sends
    if group.limits.total is some(total) { expect entering + leaving <= bound * total }
  }
}

test "groups that close nothing never lower the bound" (seed: u32) {
  var rng = random.new(seed)
  (party_count, piece_count) = (rng.between(2, 40), rng.between(1, 3))
  var problem = any_grouped_problem(edit rng, party_count, piece_count)
  problem.groups.retain(group => {
    group.limits.sends > 0 and group.limits.receives > 0 and group.limits.total != 0
  })

  // A tree's bound is found in another way, and is the harder one to reach.
  if rng.chance(0.5) {
    problem.links = List.filled_by(party_count - 1, i => Link { from: i + 1, to: rng.below(i + 1) })
  }

  options = Options { retries: 0 }
  expect plan(problem, options).lower_bound
    >= plan(Problem { ..problem, groups: [] }, options).lower_bound
}

test "a plan that's as short as any isn't called optimal if the bound is lower" {
  parties: List<Party> = [
    Party { holds: [1], needs: [2], limits: telephone },
    Party { limits: telephone },
    Party { holds: [2], needs: [1], limits: telephone },
  ]

  problem = Problem { parties, links: line(3) }
  found = plan(problem, Options { retries: each(0, Options {}.retries) })
  expect found.rounds.map(round => round.size) == [1, 1, 1, 1] and fewest_rounds(problem) == 4
  expect found.lower_bound == 3 and not found.is_optimal()
}
