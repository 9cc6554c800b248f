// Checks that a first schedule which goes through very many pieces uses up the default steps, so
// that no retry follows it. It counts and doesn't time, so it's the same on every machine.

import ../spread { Limits, Link, Options, Party, Problem }
import ./attempts { first_steps }
import ./fleets { numbers, telephone }

const piece_count = 25_600
const store_count = 500
const client_count = 128

fn main() -> u8 {
  problem = stores_and_a_chain()
  steps = first_steps(problem)
  if steps < Options {}.steps {
    Console.print("the first schedule only counted {steps} steps")
    return 1
  }

  found = spread.plan(problem)
  if found.rounds.size != 400 or found != spread.plan(problem, Options { retries: 0 }) {
    Console.print(
      "the plan has {found.rounds.size} rounds, and should be the first schedule of 400"
    )
    return 1
  }

  0
}

// Every client needs pieces from many stores. Apart from them, a chain of three telephones takes
// more rounds than the lower bound, so that only the options can stop the search.
fn stores_and_a_chain() -> Problem {
  store = Party { limits: Limits { sends: 50, receives: 0 } }
  client = Party { limits: Limits { sends: 0 } }
  var parties = List.filled(store_count, store) + List.filled(client_count, client)
  for piece in 0..piece_count {
    parties[piece % store_count].holds.push(piece)
    parties[store_count + piece % client_count].needs.push(piece)
  }

  var links = List<Link>()
  for from in 0..store_count {
    for to in store_count..parties.size { links.push(Link { from, to }) }
  }

  parties.push(Party { holds: numbers(200), limits: telephone })
  for _ in 0..2 {
    links.push(Link { from: parties.size - 1, to: parties.size })
    parties.push(Party { needs: numbers(200), limits: telephone })
  }

  Problem { parties, links }
}
