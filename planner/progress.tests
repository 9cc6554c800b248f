import ./shapes { broadcast, delivery, line, links }

test "a piece is offered onward once it's delivered, and not while it's booked" {
  network = Network.of(broadcast(3, line(3)))
  var progress = Progress.new(network)
  expect progress.open(1, 0) == 1

  progress.book(1, 0)
  expect progress.open(1, 0) == 0 and progress.open(2, 0) == 0 and progress.needs_left == 1

  progress.deliver(network, 1, 0, _ => {})
  expect progress.open(2, 0) == 1
}

test "canceling undoes booking" {
  start = Progress.new(Network.of(broadcast(2, line(2))))
  var progress = copy start
  progress.book(1, 0)
  progress.cancel(1, 0)
  expect progress == start
}

test "a dead end isn't offered a piece that it doesn't need" {
  progress = Progress.new(Network.of(delivery(4, links([(0, 1), (1, 2), (0, 3)]), [2])))
  expect progress.open(1, 0) == 1 and progress.open(3, 0) == 0
}

test "pruning drops a whole branch that leads to no need" {
  progress = Progress.new(Network.of(delivery(5, links([(0, 1), (1, 2), (0, 3), (3, 4)]), [2])))
  rounds: List<List<Transfer>> = [[pass(0, 3)], [pass(3, 4), pass(0, 1)], [pass(1, 2)]]
  expect progress.prune(rounds) == [[pass(0, 1)], [pass(1, 2)]]
}

fn pass(from: Int, to: Int) -> Transfer { Transfer { from, to, piece: 0 } }
