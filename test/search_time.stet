// Checks that `Options.steps` limits the time that the search takes.
//
// Machines differ, so each search is compared with one that's known to spend its steps as it
// should.

import random
import spread { Link, Options, Party, Problem }

const steps = 10_000_000
const most_times_slower = 4.0

fn main() -> u8 {
  if is_in_time("newcomers to a stocked fleet", newcomers()) { 0 } else { 1 }
}

// It's measured up to three times, since other work on the machine can spoil one.
fn is_in_time(name: Str, problem: Problem) -> Bool {
  for _ in 0..3 {
    times_slower = seconds_retrying(problem) / seconds_retrying(yardstick())
    if times_slower <= most_times_slower { return true }
    Console.print("{name}: the retries took {times_slower.to_fixed(1)} times as long as usual")
  }

  false
}

fn seconds_retrying(problem: Problem) -> F64 {
  seconds(problem, Options { steps }) - seconds(problem, Options { retries: 0 })
}

fn seconds(problem: Problem, options: Options) -> F64 {
  start = Clock.monotonic()
  _ = spread.plan(problem, options)
  (Clock.monotonic() - start).float_seconds()
}

// 20 pieces go down a tree of 200. The default steps take about a second for it.
fn yardstick() -> Problem {
  var rng = random.new(1), parties = List.filled(200, Party { needs: numbers(20) })
  parties[0].holds = numbers(20)
  Problem {
    parties,
    links: List.filled_by(199, at => Link { from: at + 1, to: rng.below(at + 1) }),
  }
}

// 1,000 parties are all linked and hold 100 pieces. Through two of them, 100 more each need one.
fn newcomers() -> Problem {
  var parties = List.filled(1_000, Party { holds: numbers(100) }), links = List<Link>()
  for from in 0..parties.size {
    for to in 0..from { links.push(Link { from, to }) }
  }

  for piece in 0..100 {
    for from in 0..2 { links.push(Link { from, to: parties.size }) }
    parties.push(Party { needs: [piece] })
  }

  Problem { parties, links }
}

fn numbers(count: Size) -> List<Int> { List.filled_by(count, number => Int(number)) }
