// Checks the rounds and the time of large fleets that stress one part of the search each.
//
// Machines differ and may be busy, so a fleet that's late gets two more tries, in which a second is
// stretched to what a search of the default steps takes.

import ../spread { Options, Party, Problem }
import ./fleets {
  binary_tree, broadcast, circle, collection, complete, each_way, handout, in_racks, numbers,
  shipment,
}

fn main() -> u8 {
  var results = List<Bool>()
  results.push(retries_are_brief(two_needers(2_000, 1_000), seed: 0))
  for seed in 0..=5 {
    results.push(retries_are_brief(two_needers(1_000, 500), seed))
  }

  sparse = circle(2_000, [1, 13, 170, 611])
  results.push(is_quick("collecting, all linked", collection(2_000, complete(2_000)), 1_999))
  results.push(is_quick("collecting, 8 links each", collection(2_000, sparse), 1_999))
  results.push(is_quick("handing out, all linked", handout(1_000, complete(1_000)), 999))
  results.push(is_quick("two fast parties among slow ones", wide_ends(), 280))
  results.push(is_in_time("fast racks", racks_with_limit(100), 6, Options {}, _ => {
    2.0 * timed(racks_with_limit(1)).1
  }))

  if results.has(false) { 1 } else { 0 }
}

// 1,000 parties are all linked, and have this limit.
fn two_needers(piece_count: Size, limit: Size) -> Problem {
  shipment(1_000, complete(1_000), piece_count, [1, 2], each_way(limit))
}

// 200 pieces go to 25 racks of 40. The parties and the racks all have this limit.
fn racks_with_limit(limit: Size) -> Problem {
  limits = each_way(limit)
  in_racks(broadcast(1_000, complete(1_000), 200, limits), 40, limits)
}

// It takes helpers to keep all 8 links of each end busy, and they're so much work that the first
// attempt drops them.
fn wide_ends() -> Problem {
  var parties = List.filled(1_000, Party {})
  parties[0] = Party { holds: numbers(2_000), limits: each_way(8) }
  parties[500] = Party { needs: numbers(2_000), limits: each_way(8) }
  Problem { parties, links: circle(1_000, [1, 13, 170, 611]) }
}

// The retries at most double the time, and add two seconds.
fn retries_are_brief(problem: Problem, seed: Int) -> Bool {
  is_in_time(
    "two needers among fast parties, seed {seed}",
    problem,
    3,
    Options { seed },
    second => {
      2.0 * timed(problem, Options { retries: 0, seed }).1 + 2.0 * second
    },
  )
}

fn is_quick(name: Str, problem: Problem, most_rounds: Int) -> Bool {
  is_in_time(name, problem, most_rounds, Options {}, second => 5.0 * second)
}

// `most_seconds` is given the length of a second.
fn is_in_time(
  name: Str,
  problem: Problem,
  most_rounds: Int,
  options: Options,
  most_seconds: fn(F64) -> F64,
) -> Bool {
  for tries in 0..3 {
    (rounds, seconds) = timed(problem, options)
    allowed = most_seconds(if tries == 0 { 1.0 } else { stretched_second() })
    if rounds <= most_rounds and seconds <= allowed { return true }
    Console.print("{name}: {rounds} rounds in {seconds.to_fixed(1)} s of {allowed.to_fixed(1)}")
  }

  false
}

// Returns the plan's rounds, and the seconds that it took.
fn timed(problem: Problem, options: Options = Options {}) -> (Int, F64) {
  start = Clock.monotonic()
  rounds = (spread.plan(problem, options) catch _ {
    panic("the fleets have no unknown party")
  }).rounds.size

  (rounds, (Clock.monotonic() - start).float_seconds())
}

// 20 pieces go down a binary tree of 200. It can't reach its bound, so it takes all of the steps.
fn stretched_second() -> F64 { max(1.0, timed(broadcast(200, binary_tree(200), 20)).1) }
