import ../spread { Problem }
import ../test/fleets { broadcast, delivery, line, links }

fn urgencies(problem: Problem, should_merge: Bool = false) -> List<Int> {
  network = Network.of(problem)
  var routes = Routes.new(network, should_merge), rng = random.new(1)
  _ = routes.draw(network, Progress.new(network), 0, edit rng, _ => {})
  List.filled_by(network.party_count(), party => routes.urgency(party, 0))
}

test "a party is more urgent the further its piece has to go, and not at all past the last need" {
  expect urgencies(delivery(5, line(5), [3])) == [0, 3, 2, 1, 0]
}

test "a party that has several to serve is more urgent, unless it can serve them at once" {
  var problem = broadcast(5, links([(0, 1), (1, 2), (1, 3), (1, 4)]))
  expect urgencies(problem)[1] == 4
  problem.parties[1].limits.sends = 3
  expect urgencies(problem)[1] == 2
}

test "routes fan out or merge, as asked" {
  problem = delivery(5, links([(0, 1), (0, 2), (1, 3), (1, 4), (2, 3), (2, 4)]), [3, 4])
  expect urgencies(problem)[1..3] == [2, 2]
  expect urgencies(problem, should_merge: true)[1..3].sorted() == [0, 3]
}
