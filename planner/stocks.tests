import random
import ../spread { Group }
import ../test/fleets { broadcast, complete, in_racks }
import ./drawn { any_grouped_problem }

test "a piece is due on a lane until it has crossed, and again if that's canceled" {
  network = Network.of(in_racks(broadcast(6, complete(6)), 2))
  var stocks = Stocks.new(network), traffic = Traffic.new(network)
  expect stocks.due_between(0, 1, 0) == 0 and stocks.due_between(0, 2, 0) == 1

  stocks.count(2, 0, copies: 1, needs: -1)
  expect stocks.due_for(3, 0, traffic) == 0 and stocks.due_between(0, 3, 0) == 0
  expect stocks.due_for(4, 0, traffic) == 1 and stocks.due_between(2, 4, 0) == 1

  stocks.count(2, 0, copies: -1, needs: 1)
  expect stocks.due_for(3, 0, traffic) == 1 and stocks.due_between(0, 3, 0) == 1

  traffic.count(Transfer { from: 4, to: 2, piece: 0 }, 1)
  expect stocks.due_for(3, 0, traffic) == 0
}

test "a rack gets a piece from its own site, while the site waits for others" {
  var problem = in_racks(broadcast(6, complete(6), 2), 2)
  problem.groups.push(Group { members: [2, 3, 4, 5] })
  network = Network.of(problem)
  var stocks = Stocks.new(network)
  stocks.count(2, 0, copies: 1, needs: -1)
  expect stocks.due_between(0, 4, 0) == 0b10 and stocks.due_between(2, 4, 0) == 0b11
}

test "at first, the pieces that are due are those that the lower bound counts" (seed: u32) {
  var rng = random.new(seed)
  network = Network.of(any_grouped_problem(edit rng, 8, 5))
  stocks = Stocks.new(network)
  for index, piece in network.pieces {
    entered = crossings.groups_to_enter(network.groups, piece)
    left = crossings.groups_to_leave(network.groups, piece)
    for group in 0..network.groups.uplinks.size {
      expect stocks.due.has(lane_into(group), index) == entered.has(group)
      expect stocks.due.has(lane_out_of(group), index) == left.has(group)
    }
  }
}

test "a lone copy is overdue from the start, or once it has been sent out" {
  network = Network.of(in_racks(broadcast(6, complete(6)), 2))
  var stocks = Stocks.new(network)
  expect stocks.overdue_for(1, 0) == 1

  stocks.count(2, 0, copies: 1, needs: -1)
  stocks.note_departure(Transfer { from: 0, to: 2, piece: 0 })
  expect stocks.overdue_for(3, 0) == 0

  stocks.count(4, 0, copies: 1, needs: -1)
  stocks.note_departure(Transfer { from: 2, to: 4, piece: 0 })
  expect stocks.overdue_for(3, 0) == 1

  stocks.count(3, 0, copies: 1, needs: -1)
  expect stocks.overdue_for(3, 0) == 0
}
