// What a group's limits count, and what a limit of 0 cuts off.

import ../spread { Group, Limits, Need, Party, Plan, Problem, plan }
import ./fleets { chain, complete, delivery, line, one_piece, pass, star }

test "a group only limits what crosses its edge, and each direction by itself" {
  (group, rounds) = each(
    (Group { members: [2, 3] }, 2),
    (Group { members: [2, 3], limits: Limits { receives: 2 } }, 1),
    (Group { members: [0, 1], limits: Limits { receives: 2 } }, 2),
  )

  problem = one_piece(4, complete(4), holders: [0, 1], needers: [2, 3])
  expect plan(Problem { ..problem, groups: [group] }).rounds.size == rounds
}

test "a group's limit for both directions together is kept" {
  (total, rounds) = each<(Size?, Int)>((none, 1), (1, 2))
  found = plan(Problem {
    parties: [
      Party { holds: [1] },
      Party { needs: [2] },
      Party { needs: [1] },
      Party { holds: [2] },
    ],
    links: complete(4),
    groups: [Group { members: [0, 1], limits: Limits { total } }],
  })

  expect found.rounds.size == rounds and found.lower_bound == rounds
}

test "a transfer counts against every group that it enters, whether they overlap or nest" {
  (added, rounds) = each<(List<Group>, Int)>(
    ([], 1),
    ([Group { members: [2, 3] }], 2),
    ([Group { members: [1, 2, 3, 4] }], 4),
  )

  var parties = List.filled_by(5, party => Party { needs: [party] })
  parties[0] = Party { holds: [1, 2, 3, 4], limits: Limits { sends: 4 } }
  limits = Limits { receives: 2 }
  groups = [Group { members: [1, 2], limits }, Group { members: [3, 4], limits }] + added
  found = plan(Problem { parties, links: star(5), groups })
  expect found.rounds.size == rounds and found.lower_bound == rounds
}

test "a piece goes around a group's closed edge, and a need that it cuts off is named" {
  limits = each(Limits { sends: 0 }, Limits { receives: 0 }, Limits { total: 0 })
  var problem = delivery(5, chain([0, 1, 2]) + chain([0, 3, 4, 2]), [2])
  problem.groups = [Group { members: [1], limits }]
  found = plan(problem)
  expect found.rounds.map(round => round.map(each => each.to)) == [[3], [4], [2]]
  expect found.lower_bound == 3

  problem.groups = [Group { members: [1, 4], limits }]
  expect plan(problem)
    == Plan { rounds: [], unreachable: [Need { party: 2, piece: 0 }], lower_bound: 0 }
}

test "a group that sends nothing still receives, and the needs for its pieces are named in order" {
  found = plan(Problem {
    parties: [
      Party { holds: [1], needs: [3] },
      Party { needs: [1, 3] },
      Party { holds: [3], needs: [1] },
    ],
    links: line(3),
    groups: [Group { members: [2], limits: Limits { sends: 0 } }],
  })

  expect found == Plan {
    rounds: [[pass(0, 1, 1)], [pass(1, 2, 1)]],
    unreachable: [Need { party: 0, piece: 3 }, Need { party: 1, piece: 3 }],
    lower_bound: 2,
  }
}
