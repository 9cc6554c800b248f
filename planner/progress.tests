import random
import ../spread { Link }
import ../test/fleets { broadcast, complete, delivery, line, links, pass }

test "a piece is offered onward once it's delivered, and not while it's booked" {
  network = Network.of(broadcast(3, line(3)))
  var progress = Progress.new(network)
  expect progress.open(1, 0) == 1

  progress.book(1, 0)
  expect progress.open(1, 0) == 0 and progress.open(2, 0) == 0 and progress.needs_left == 1

  progress.deliver(network, 1, 0, _ => {})
  expect progress.open(2, 0) == 1
}

test "canceling undoes booking" {
  start = Progress.new(Network.of(broadcast(2, line(2))))
  var progress = copy start
  progress.book(1, 0)
  progress.cancel(1, 0)
  expect progress == start
}

test "a dead end isn't offered a piece that it doesn't need" {
  progress = Progress.new(Network.of(delivery(4, links([(0, 1), (1, 2), (0, 3)]), [2])))
  expect progress.open(1, 0) == 1 and progress.open(3, 0) == 0
}

test "the few senders are the neighbors that hold a piece which is still needed" (seed: u32) {
  var rng = random.new(seed), problem = delivery(80, complete(80), [])
  problem.links = problem.links.map(link => Link { ..link, is_one_way: rng.chance(0.1) })
  for piece in 0..6 {
    problem.parties[rng.below(2)].holds.push(piece)
    for _ in 0..2 { problem.parties[rng.between(2, 79)].needs.push(piece) }
  }

  network = Network.of(problem)
  var progress = Progress.new(network)
  for index, piece in network.pieces {
    for needer in piece.needers {
      progress.book(needer.party, index)
      progress.deliver(network, needer.party, index, _ => {})
      party = rng.below(80)
      expect progress.holders.senders_to(network, party).list()
        == network.incoming.successors(party).filter(sender => {
          any other in 0..network.pieces.size {
            progress.held.has(sender, other) and progress.needs_of_piece[other] > 0
          }
        })
    }
  }
}

test "pruning drops a whole branch that leads to no need" {
  progress = Progress.new(Network.of(delivery(5, links([(0, 1), (1, 2), (0, 3), (3, 4)]), [2])))
  rounds: List<List<Transfer>> = [[pass(0, 3)], [pass(3, 4), pass(0, 1)], [pass(1, 2)]]
  expect progress.prune(rounds) == [[pass(0, 1)], [pass(1, 2)]]
}
