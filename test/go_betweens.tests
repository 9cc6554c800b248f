// Which parties a piece goes through. spread.tests compares drawn problems with the model.

import ../spread { Limits, Party, Problem, Transfer, plan }
import ./fleets { broadcast, complete, delivery, in_racks, line, numbers, one_way, pass }

test "each log goes straight to the collector, even from another rack" {
  (size, has_racks) = each((4, false), (200, false), (200, true))
  logs = List.filled_by(size - 1, at => at + 1)
  parties = [Party { needs: logs }] + logs.map(log => Party { holds: [log] })
  problem = Problem { parties, links: complete(size) }
  found = plan(if has_racks { in_racks(problem, 20) } else { problem })
  expect found.rounds.size == size - 1 and found.lower_bound == size - 1
  expect found.rounds.flat_map(round => round).sorted_by(transfer => transfer.piece)
    == logs.map(log => pass(log, 0, log))
}

test "a fast sender serves a slow receiver by itself" {
  pieces = numbers(20)
  var parties = List.filled(10, Party {})
  parties[0] = Party { holds: pieces, limits: Limits { sends: 4 } }
  parties[1] = Party { needs: pieces }
  found = plan(Problem { parties, links: complete(10) })
  expect found.rounds.size == 20
  expect found.rounds.all(round => round is [Transfer { from: 0, to: 1, .. }])
}

test "a piece goes through a go-between if the only other link points the wrong way" {
  expect plan(delivery(3, line(3) + one_way([(2, 0)]), [2])).rounds == [[pass(0, 1)], [pass(1, 2)]]
}

test "a party that needs a piece still passes it on" {
  expect plan(broadcast(4, complete(4))).rounds == [[pass(0, 3)], [pass(0, 1), pass(3, 2)]]
}

test "a go-between stays where going straight would break a limit, or else cost a round" {
  var problem = delivery(10, complete(10), [2, 3, 4, 5, 6, 7, 8, 9])
  problem.parties[1].limits.sends = 7
  for party in 2..10 { problem.parties[party].limits.sends = 0 }
  found = plan(problem)
  expect found.rounds.map(round => round.map(each => each.from)) == [[0], [0, 1, 1, 1, 1, 1, 1, 1]]
}
