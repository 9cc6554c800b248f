import ../spread { Group, Limits, Party, Problem }
import ../test/fleets { chain, complete, delivery, line, links, numbers, one_way, pass }

// The problems here number their pieces from 0, as a network does.
fn cut(problem: Problem, take rounds: List<List<Transfer>>) -> List<List<Transfer>> {
  cut_out(Network.of(problem), rounds)
}

// Piece 0 goes down a line, one party in each round.
fn down_the_line(party_count: Size) -> List<List<Transfer>> {
  List.filled_by(party_count - 1, from => List.filled(1, pass(from, from + 1)))
}

test "a piece goes straight in the go-between's round, and the go-between no longer gets it" {
  problem = delivery(4, complete(4), [2, 3])
  expect cut(problem, [[pass(0, 1)], [pass(0, 3)], [pass(1, 2)]]) == [[pass(0, 3)], [pass(0, 2)]]
}

test "a go-between still gets a piece that it passes on to somebody else" {
  problem = delivery(4, complete(3) + links([(1, 3)]), [2, 3])
  expect cut(problem, [[pass(0, 1)], [pass(1, 2)], [pass(1, 3)]])
    == [[pass(0, 1)], [pass(0, 2)], [pass(1, 3)]]
}

test "a party that needs the piece is no go-between" {
  expect cut(delivery(3, complete(3), [1, 2]), down_the_line(3)) == down_the_line(3)
}

test "a one-way link only counts in its own direction" {
  expect cut(delivery(3, line(3) + one_way([(2, 0)]), [2]), down_the_line(3)) == down_the_line(3)
  expect cut(delivery(3, line(3) + one_way([(0, 2)]), [2]), down_the_line(3)) == [[pass(0, 2)]]
}

test "a link around two go-betweens doesn't make a detour of either" {
  expect cut(delivery(4, chain([0, 1, 2, 3, 0]), [3]), down_the_line(4)) == down_the_line(4)
}

// It would run out of time if each cut had the whole schedule gone over again.
test "a long run of go-betweens is cut out, from whichever end the links allow" {
  last = 49_999
  end = each(0, last)
  spokes = List.filled_by(last + 1, party => (Int(party), end))
  problem = delivery(last + 1, line(last + 1) + links(spokes), [last])
  expect cut(problem, down_the_line(last + 1)) == [[pass(0, last)]]
}

// Party 0 is busy with the next piece whenever one could skip a party, so each cut waits for
// another.
test "cuts that each make room for the next are all made, without going over the rest again" {
  count = 20_000
  pieces = numbers(count)
  parties: List<Party> = [Party { holds: pieces }, Party {}, Party {}, Party { needs: pieces }]
  var rounds = List.filled(count + 2, List<Transfer>())
  for piece in pieces {
    for from in 0..3 { rounds[piece + from].push(pass(from, from + 1, piece)) }
  }

  problem = Problem { parties, links: line(4) + links([(0, 2), (0, 3)]) }
  expect cut(problem, rounds) == pieces.map(piece => List.filled(1, pass(0, 3, piece)))
}

test "a detour stays if the supplier has no room in the go-between's round" {
  (limits, other, has_room) = each(
    (Limits {}, pass(0, 3, 1), false),
    (Limits { sends: 2 }, pass(0, 3, 1), true),
    (Limits { sends: 2, total: 1 }, pass(0, 3, 1), false),
    (Limits { total: 1 }, pass(3, 0, 1), false),
    (Limits {}, pass(3, 0, 1), true),
  )

  var problem = delivery(4, complete(4), [2])
  problem.parties[0].limits = limits
  problem.parties[other.from].holds.push(1)
  problem.parties[other.to].needs.push(1)
  rounds: List<List<Transfer>> = [[pass(0, 1)], [pass(1, 2), other]]
  expect cut(problem, rounds) == if has_room { [[pass(0, 2), other]] } else { rounds }
}

test "a detour stays if an uplink has no room, once the go-between's own transfer is off it" {
  (members, limits, has_room) = each<(List<Int>, Limits, Bool)>(
    ([0, 3], Limits {}, false),
    ([0, 3], Limits { sends: 2 }, true),
    ([1, 2, 4], Limits {}, false),
    ([0, 4], Limits { total: 1 }, false),
    ([0, 4], Limits {}, true),
    ([0, 1], Limits {}, true),
    ([2], Limits { total: 1 }, true),
  )

  var problem = Problem { ..delivery(5, complete(5), [2]), groups: [Group { members, limits }] }
  problem.parties[3] = Party { holds: [1] }
  problem.parties[4] = Party { needs: [1] }
  rounds: List<List<Transfer>> = [[pass(0, 1)], [pass(1, 2), pass(3, 4, 1)]]
  expect cut(problem, rounds) == if has_room { [[pass(0, 2), pass(3, 4, 1)]] } else { rounds }
}

test "one cut can make room for another in its round, whichever is listed first" {
  var problem = delivery(5, complete(5), [2])
  problem.parties[3] = Party { holds: [1] }
  problem.parties[4] = Party { needs: [1] }
  var last: List<Transfer> = [pass(1, 2), pass(0, 4, 1)]
  if each(true, false) { last.reverse() }
  found = cut(problem, [[pass(0, 1), pass(3, 0, 1)], last])
  expect found.map(round => round.sorted_by(each => each.from)) == [[pass(0, 2), pass(3, 4, 1)]]
}
