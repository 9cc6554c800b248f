import ../spread { Group, Link, Party }
import ../test/fleets { complete, delivery, line, one_way, pass }

// Party 0 has two pieces. 2 needs one of them by way of 1, and so does 3, who has no link.
fn three_in_a_line(middle: Limits = Limits {}) -> Problem {
  Problem {
    parties: [
      Party { holds: [5, 6], limits: Limits { sends: 2 } },
      Party { limits: middle },
      Party { needs: [5] },
      Party { needs: [5] },
    ],
    links: [Link { from: 1, to: 0 }, Link { from: 1, to: 2, is_one_way: true }],
  }
}

const stranded = Need { party: 3, piece: 5 }

fn fault(rounds: [List<Transfer>], middle: Limits = Limits {}) -> Fault? {
  find_fault(three_in_a_line(middle), rounds, [stranded])
}

expect fault([[pass(0, 1, 5)], [pass(1, 2, 5)]]) is none

test "a transfer has to follow a link, in its direction" {
  expect fault([[pass(0, 2, 5)]]) == :no_link
  expect fault([[pass(0, 1, 5)], [pass(1, 2, 5)], [pass(2, 1, 5)]]) == :no_link
}

test "a piece can't be sent in the round that it arrives, or by a party that lacks it" {
  expect fault([[pass(0, 1, 5), pass(1, 2, 5)]]) == :out_of_turn
  expect fault([[pass(1, 2, 5)]]) == :out_of_turn
}

test "a piece can't arrive twice, or where it started" {
  expect fault([[pass(0, 1, 5), pass(0, 1, 5)], [pass(1, 2, 5)]], Limits { receives: 2 })
    == :out_of_turn
  expect fault([[pass(0, 1, 5)], [pass(1, 2, 5), pass(0, 1, 5)]]) == :out_of_turn
  expect fault([[pass(0, 1, 5)], [pass(1, 2, 5)], [pass(1, 0, 5)]]) == :out_of_turn
}

test "each of the three limits is kept" {
  expect fault([[pass(0, 1, 5), pass(0, 1, 6)]]) == :over_limit
  expect fault([[pass(0, 1, 5)], [pass(1, 2, 5)]], Limits { sends: 0 }) == :over_limit
  expect fault([[pass(0, 1, 5)], [pass(1, 2, 5), pass(0, 1, 6)]], Limits { total: 1 })
    == :over_limit
}

test "each of a group's three limits is kept, by the transfers that cross its edge" {
  (members, limits, expected) = each<(List<Int>, Limits, Fault?)>(
    ([1], Limits { receives: 0 }, :over_group_limit),
    ([1], Limits { sends: 0 }, :over_group_limit),
    ([1, 1], Limits { total: 1 }, :over_group_limit),
    ([1, 1], Limits {}, :wasted),
    ([0, 1, 2], Limits { total: 0 }, :wasted),
  )

  problem = Problem {
    ..three_in_a_line(),
    groups: [Group { members: [3] }, Group { members, limits }],
  }

  rounds: List<List<Transfer>> = [[pass(0, 1, 5)], [pass(1, 2, 5), pass(0, 1, 6)]]
  expect find_fault(problem, rounds, [stranded]) == expected
}

test "a need has to be met or named, and only a need may be named" {
  rounds: List<List<Transfer>> = [[pass(0, 1, 5)], [pass(1, 2, 5)]]
  expect find_fault(three_in_a_line(), rounds, []) == :need_unaccounted
  expect find_fault(three_in_a_line(), rounds, [stranded, Need { party: 3, piece: 6 }])
    == :need_unaccounted
}

test "a need that could be met can't be named" {
  named = [Need { party: 2, piece: 5 }, stranded]
  expect find_fault(three_in_a_line(), [], named) == :not_cut_off
  expect find_fault(three_in_a_line(Limits { sends: 0 }), [], named) is none
}

test "a group only cuts off a need if it's closed in the direction that the piece has to go" {
  (limits, expected) = each<(Limits, Fault?)>(
    (Limits { receives: 0 }, none),
    (Limits { total: 0 }, none),
    (Limits { sends: 0 }, :not_cut_off),
    (Limits { total: 1 }, :not_cut_off),
  )

  problem = Problem { ..three_in_a_line(), groups: [Group { members: [1, 2], limits }] }
  expect find_fault(problem, [], [Need { party: 2, piece: 5 }, stranded]) == expected
}

test "a transfer has to lead to a need" {
  expect fault([[pass(0, 1, 5)], [pass(1, 2, 5), pass(0, 1, 6)]]) == :wasted
}

test "a piece can't go through a party that doesn't need it, if a link leads around" {
  (link, needers, expected) = each<((Int, Int), List<Int>, Fault?)>(
    ((0, 2), [2], :detour),
    ((2, 0), [2], none),
    ((0, 2), [1, 2], none),
  )

  problem = delivery(3, line(3) + one_way([link]), needers)
  expect find_fault(problem, [[pass(0, 1)], [pass(1, 2)]], []) == expected
}

test "a detour is allowed just if its first sender has no room in the go-between's round" {
  (limits, other, expected) = each<(Limits, Transfer, Fault?)>(
    (Limits {}, pass(0, 3, 5), none),
    (Limits { sends: 2 }, pass(0, 3, 5), :detour),
    (Limits { total: 1 }, pass(3, 0, 5), none),
    (Limits {}, pass(3, 0, 5), :detour),
  )

  var problem = delivery(4, complete(4), [2])
  problem.parties[0].limits = limits
  problem.parties[other.from].holds.push(5)
  problem.parties[other.to].needs.push(5)
  last = [pass(1, 2), other].sorted_by(each => each.from)
  expect find_fault(problem, [[pass(0, 1)], last], []) == expected
}

test "a detour is allowed just if an uplink has no room for the piece to go straight instead" {
  (members, limits, expected) = each<(List<Int>, Limits, Fault?)>(
    ([0, 3], Limits {}, none),
    ([0, 3], Limits { sends: 2 }, :detour),
    ([1, 2, 4], Limits {}, none),
    ([0, 4], Limits { total: 1 }, none),
    ([0, 4], Limits {}, :detour),
    ([0, 1], Limits {}, :detour),
    ([2], Limits { total: 1 }, :detour),
  )

  var problem = Problem { ..delivery(5, complete(5), [2]), groups: [Group { members, limits }] }
  problem.parties[3] = Party { holds: [5] }
  problem.parties[4] = Party { needs: [5] }
  expect find_fault(problem, [[pass(0, 1)], [pass(1, 2), pass(3, 4, 5)]], []) == expected
}

test "no round may be empty" {
  var rounds: List<List<Transfer>> = [[pass(0, 1, 5)], [pass(1, 2, 5)]]
  rounds.insert(each(0..=2), [])
  expect fault(rounds) == :untidy
}

test "a round is in order of sender, receiver and piece" {
  wide = Limits { sends: 3, receives: 2 }
  holder = Party { holds: [5, 6], limits: wide }
  needer = Party { needs: [5, 6], limits: wide }
  problem = Problem {
    parties: [holder, holder, needer, needer],
    links: [Link { from: 0, to: 2 }, Link { from: 0, to: 3 }, Link { from: 1, to: 2 }],
  }

  var round: List<Transfer> = [pass(0, 2, 6), pass(0, 3, 5), pass(0, 3, 6), pass(1, 2, 5)]
  expect find_fault(problem, [round], []) is none

  at = each(0..3)
  round.swap(at, at + 1)
  expect find_fault(problem, [round], []) == :untidy
}

test "unreachable needs are in order of party and piece, each just once" {
  problem = Problem { parties: [Party { needs: [6, 5] }, Party { needs: [5] }], links: [] }
  var named = [(0, 5), (0, 6), (1, 5)].map(((party, piece)) => Need { party, piece })
  expect find_fault(problem, [], named) is none

  at = each(0..2)
  if each(true, false) { named.swap(at, at + 1) } else { named.insert(at, named[at]) }
  expect find_fault(problem, [], named) == :untidy
}
