import ../spread { Group, Limits, Link }
import ../test/fleets { broadcast, line, links }

test "one piece on a forest may not be searched, even with repeated links" {
  repeats = links([(0, 1), (1, 0), (2, 2)]) + [Link { from: 2, to: 1, is_one_way: true }]
  expect not may_be_searched(broadcast(6, line(4) + repeats + links([(4, 5)])))
}

test "a second piece may be searched, and so may a cycle whichever way its links point" {
  expect may_be_searched(broadcast(4, line(4), 2))

  (from, to) = each((0, 2), (2, 0), (0, 3), (3, 1))
  expect may_be_searched(broadcast(4, line(4) + [Link { from, to, is_one_way: true }]))
}

test "one piece on a forest may be searched just if a group hasn't room for its open links" {
  (limits, is_narrow) = each(
    (Limits { sends: 2, receives: 2 }, false),
    (Limits { sends: 0, receives: 2, total: 2 }, false),
    (Limits { sends: 2 }, true),
    (Limits { receives: 2 }, true),
  )

  problem = Problem { ..broadcast(4, line(4)), groups: [Group { members: [1, 2], limits }] }

  expect may_be_searched(problem) == is_narrow
}
