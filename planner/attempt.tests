import ../spread { Limits, Link, Party, Problem }
import ../test/attempts { first_steps, new_attempt }
import ../test/fleets {
  broadcast, complete, delivery, each_way, grid, in_racks, line, links, numbers, pass, shipment,
  star, telephone,
}

fn rounds_of(problem: Problem, style: Style = Style {}) -> List<List<Transfer>> {
  network = Network.of(problem)
  var attempt = new_attempt(network, style)
  attempt.finish() else panic("it has no limit")
}

test "receivers become senders" {
  expect rounds_of(broadcast(16, complete(16))).map(round => round.size) == [1, 2, 4, 8]
}

test "pieces follow each other down a line, with more of them than fit in a word" {
  expect rounds_of(broadcast(5, line(5), 70)).size == 70 + 3
}

test "a distant need comes before a near one" {
  problem = delivery(5, links([(0, 1), (0, 2), (2, 3), (3, 4)]), [1, 4])
  expect rounds_of(problem)[0] == [pass(0, 2)]
}

test "a rare piece comes before a common one" {
  rare = each(0, 1)
  parties: List<Party> = [
    Party { holds: [0, 1] },
    Party { needs: [0, 1] },
    Party { holds: [1 - rare] },
  ]

  expect rounds_of(Problem { parties, links: line(3) })[0][0].piece == rare
}

test "spare room carries pieces the long way round" {
  wide = Limits { sends: 2, receives: 2 }
  pieces = numbers(20)
  var parties = List.filled(5, Party {})
  parties[0] = Party { holds: pieces, limits: wide }
  parties[4] = Party { needs: pieces, limits: wide }
  problem = Problem { parties, links: links([(0, 1), (1, 4), (0, 2), (2, 3), (3, 4)]) }
  expect rounds_of(problem).size == 12  // The short way alone would take 21.
}

test "a fast helper can be served before those who need the piece" {
  var problem = delivery(10, [Link { from: 0, to: 1 }], [2, 3, 4, 5, 6, 7, 8, 9])
  problem.parties[1].limits.sends = 8
  for party in 2..10 {
    problem.parties[party].limits.sends = 0
    problem.links.extend(links([(0, party), (1, party)]))
  }

  expect rounds_of(problem, Style { recruits_helpers: true }).size == 2
}

test "receivers move to other senders, so that everyone is served at once" {
  // The holders are the even parties. The last party can only hear from the one before it.
  parties = List.filled_by(40, party => {
    if party % 2 == 0 { Party { holds: [0] } } else { Party { needs: [0] } }
  })

  expect rounds_of(Problem { parties, links: line(40) }).size == 1
}

test "a source serves its own rack too, if nothing can come back in" {
  var problem = in_racks(broadcast(8, complete(8), 30), 4)
  problem.groups[0].limits.receives = 0
  expect rounds_of(problem).size <= 38  // The bound is 32, and would leave nobody in the rack idle.
  expect rounds_of(problem, Style { keeps_a_copy: false }).size >= 2 * 30
}

test "a relay passes a piece on before it takes the next, whether it's a party or a group" {
  problem = each(
    shipment(5, line(5), 3, [4], telephone),
    in_racks(shipment(5, line(5), 3, [4]), 1, telephone),
  )

  expect rounds_of(problem).size == 4 + 2 * 2
  expect rounds_of(problem, Style { passes_on_first: false }).size == 4 * 3
}

test "a relay takes an urgent piece before it passes on those that can wait" {
  var problem = shipment(32, line(31) + links([(1, 31)]), 1, [30], telephone)
  errands = List.filled_by(20, at => at + 1)
  problem.parties[1].holds = errands
  problem.parties[31].needs = errands
  expect rounds_of(problem).size == 30
}

test "an attempt carries on from the rounds that it's given, and gives up at its limit" {
  network = Network.of(delivery(4, links([(0, 1), (0, 2), (2, 3)]), [1, 3]))
  slow_start: List<Transfer> = [pass(0, 1)]
  most_rounds = each(2, 3)
  var attempt = new_attempt(network, budget: Budget.new(most_rounds))
  attempt.follow([slow_start])
  if most_rounds == 2 {
    expect attempt.finish() is none
  } else {
    expect attempt.finish() is some([first, _, _]) and first == slow_start
  }
}

test "an attempt gives up soon after its last step, even in the middle of a round" {
  var problem = shipment(60, complete(60), 100, [1, 2], each_way(100))
  problem.parties[0].limits.sends = 10_000
  network = Network.of(problem)
  var whole = new_attempt(network)
  expect whole.finish() is some([_])

  most_steps = whole.budget.steps / each(2, 5, 10)
  var attempt = new_attempt(network, budget: Budget.new(most_steps: most_steps))
  expect attempt.finish() is none
  expect most_steps <= attempt.budget.steps <= most_steps + 1_000
}

test "an attempt goes on past its last step only while it's ahead of its rival" {
  network = Network.of(broadcast(8, complete(8), 40))
  var whole = new_attempt(network), needs_met = List<Int>()
  _ = whole.finish_with((edit _, _, needs_left) => needs_met.push(7 * 40 - needs_left))

  is_ahead = each(true, false)
  rival = if is_ahead { needs_met.map(met => met / 2) } else { needs_met }
  var attempt = new_attempt(network, budget: Budget.new(most_steps: whole.budget.steps / 2))
  found = attempt.finish_with((edit budget, rounds_done, needs_left) => {
    budget.note_lead(rounds_done, lead: 7 * 40 - needs_left - rival[rounds_done - 1])
  })

  expect (found is not none) == is_ahead
}

// Timing can't tell a search that runs twice as long from a busy machine, so this counts instead.
test "each part of serving a party takes more steps, the more pieces it goes through" {
  (piece_count, store_count) = (each(1_024, 4_096, 16_384), each(1, 7, 40))
  var parties = List.filled(1 + store_count, Party {})
  for piece in 0..piece_count {
    parties[0].needs.push(piece)
    parties[1 + piece % store_count].holds.push(piece)
  }

  network = Network.of(Problem { parties, links: star(parties.size) })
  var attempt = new_attempt(network)
  request = Request { party: 0, scope: :either, pass: none }
  attempt.list_requested(request)
  listed = attempt.budget.steps
  attempt.find_supplied(0, network.incoming.successors(0))
  supplied = attempt.budget.steps
  _ = attempt.best_requested(request)

  expect listed >= piece_count / 64

  // Each store has pieces that no other has, so all of them are asked about every piece.
  expect supplied - listed >= store_count * piece_count / 1_024
  expect attempt.budget.steps - supplied >= piece_count
}

// The steps decide when routes are redrawn and when the search stops, so counting more or fewer can
// change a caller's plan. Change these numbers only if you mean to do that.
test "an attempt counts just the steps that it always has" {
  fast = each_way(4)
  (problem, steps) = each(
    (broadcast(40, complete(40), 70), 642_143),
    (broadcast(60, grid(60, 6), 10, telephone), 64_853),
    (shipment(80, complete(80), 1_100, [1, 2], fast), 3_122_591),
    (in_racks(in_racks(broadcast(40, complete(40), 70), 5), 20), 1_636_967),
    (in_racks(broadcast(40, complete(40), 20, fast), 8, fast), 211_780),
    (in_racks(shipment(60, grid(60, 6), 20, [30, 59]), 6, telephone), 140_870),
  )

  expect first_steps(problem) == steps
}
