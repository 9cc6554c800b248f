import random
import ../spread { Link }
import ../test/fleets { broadcast, line, links }
import ./drawn { any_problem }

test "a link is onward just if its sender can be reached without its receiver" (seed: u32) {
  var rng = random.new(seed)
  network = Network.of(any_problem(edit rng, 9, 1))
  [piece] = network.pieces else return
  sources = piece.holders.filter(_ => rng.chance(0.7))
  gates = Gates.of(network, 0, sources)
  for to in 0..9 {
    starts = sources.filter(source => source != to)
    is_reached = network.outgoing.reached_along(
      starts,
      (_, next) => next != to and not piece.holders.has(next),
    )
    for from in 0..9 { expect gates.is_onward(from, to) == is_reached[from] }
  }
}

// Right for a line of four whose first party is the holder.
fn line_gates() -> Gates {
  Gates { order: [3, 2, 1, 0], places: [3, 2, 1, 0], firsts: [0, 0, 0, 0] }
}

fn Gates.pass(self, all: List<Link>, holders: [Int] = [0]) -> Bool {
  is_holder = List.filled_by(4, party => holders.has(party))
  @check(Network.of(broadcast(4, all)), is_holder, holders)
}

expect line_gates().pass(line(4))

test "the check refuses a gate that a link goes around" {
  shortcut = each((0, 2), (0, 3), (1, 3))
  expect not line_gates().pass(line(4) + links([shortcut]))
}

test "the check refuses a gate that has a holder behind it" {
  expect not line_gates().pass(line(4), [0, each(1..4)])
}

test "the check refuses to leave out a party that the piece can reach" {
  var gates = line_gates()
  gates.places[each(0..4)] = none
  expect not gates.pass(line(4))
}
