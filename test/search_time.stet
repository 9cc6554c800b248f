// Checks that `Options.steps` limits the time that the search takes, whatever the problem's shape.
// It would catch work that grows with the problem and isn't counted in an attempt's steps.
//
// Machines differ, so each search is compared with one that's known to spend its steps as it
// should.

import random { Rng }
import ../spread { Group, Limits, Link, Options, Party, Problem }
import ../planner/network { Network }
import ../planner/search { search }
import ./fleets { any_mesh, broadcast, complete, each_way, numbers, shipment, telephone }

const steps = 3_000_000
const most_times_slower = 4.0

fn main() -> u8 {
  var rng = random.new(1), passed = is_in_time("newcomers to a stocked fleet", newcomers())
  for (parties, pieces) in [(1_000, 1), (600, 30), (200, 200), (10, 2_000)] {
    for links_each in [1, 4, parties / 2] {
      for percent_held in [0, 50, 95] {
        name = "{parties} parties, {links_each} links each, {percent_held}% of {pieces} pieces held"
        problem = any_fleet(edit rng, parties, pieces, links_each, percent_held)
        if not is_in_time(name, problem) { passed = false }
      }
    }
  }

  for (parties, pieces) in [(300, 1), (100, 30), (10, 1_000)] {
    for links_each in [2, parties / 2] {
      for (group_count, group_size) in [(10, parties / 10), (parties, 2), (100, parties / 2)] {
        name = "{parties} parties, {links_each} links each, {pieces} pieces, {group_count} groups of {group_size}"
        var problem = any_fleet(edit rng, parties, pieces, links_each, 0)
        problem.groups = any_groups(edit rng, parties, group_count, group_size)
        if not is_in_time(name, problem) { passed = false }
      }
    }
  }

  // Another style may hand out far more copies than the first did, and all in one round.
  for (parties, pieces) in [(30, 1_000), (100, 500), (300, 100)] {
    for links_each in [4, parties] {
      for limit in [10, pieces / 2] {
        name = "{parties} parties, {links_each} links each, {pieces} pieces, limits of {limit}"
        problem = few_needers(edit rng, parties, pieces, links_each, limit)
        for seed in 0..4 {
          if not is_in_time("{name}, seed {seed}", problem, seed) { passed = false }
        }
      }
    }
  }

  if passed { 0 } else { 1 }
}

// It's measured up to three times, since other work on the machine can spoil one.
fn is_in_time(name: Str, problem: Problem, seed: Int = 0) -> Bool {
  for _ in 0..3 {
    times_slower = seconds_retrying(problem, seed) / seconds_retrying(yardstick())
    if times_slower <= most_times_slower { return true }
    Console.print("{name}: the retries took {times_slower.to_fixed(1)} times as long as usual")
  }

  false
}

fn seconds_retrying(problem: Problem, seed: Int = 0) -> F64 {
  network = Network.of(problem)
  seconds(network, Options { steps, seed }) - seconds(network, Options { retries: 0, seed })
}

// The bound is given as 0, so that only the options can stop the search.
fn seconds(network: Network, options: Options) -> F64 {
  start = Clock.monotonic()
  _ = search(network, 0, options)
  (Clock.monotonic() - start).float_seconds()
}

// 5 pieces go down a tree of 100. The default steps take about a second for it.
fn yardstick() -> Problem {
  var rng = random.new(1)
  broadcast(100, any_mesh(edit rng, 100, 1), 5)
}

// 1,000 parties are all linked and hold 100 pieces. Through two of them, 100 more each need one.
fn newcomers() -> Problem {
  var parties = List.filled(1_000, Party { holds: numbers(100) }), links = complete(1_000)
  for piece in 0..100 {
    for from in 0..2 { links.push(Link { from, to: parties.size }) }
    parties.push(Party { needs: [piece] })
  }

  Problem { parties, links }
}

const usual_limits = [Limits {}, telephone, each_way(50)]

// Each piece has a needer, a holder, and this share of the others as holders too.
fn any_fleet(
  edit rng: Rng,
  party_count: Size,
  piece_count: Size,
  links_each: Size,
  percent_held: Int,
) -> Problem {
  limits = usual_limits[rng.below(usual_limits.size)]
  var parties = List.filled(party_count, Party { limits })
  for piece in 0..piece_count {
    needer = rng.below(party_count)
    parties[needer].needs.push(piece)
    parties[(needer + 1) % party_count].holds.push(piece)
    for index, edit party in parties {
      if index != needer and rng.below(100) < percent_held { party.holds.push(piece) }
    }
  }

  Problem { parties, links: any_mesh(edit rng, party_count, links_each) }
}

// Party 0 holds every piece, and a few of its neighbors need them.
fn few_needers(
  edit rng: Rng,
  party_count: Size,
  piece_count: Size,
  links_each: Size,
  limit: Size,
) -> Problem {
  all = any_mesh(edit rng, party_count, links_each)
  needers = List.filled_by(rng.between(2, 4), at => at + 1)
  direct = needers.map(needer => Link { from: 0, to: needer })
  shipment(party_count, all + direct, piece_count, needers, each_way(limit))
}

// They overlap by chance, so a party may be in very many.
fn any_groups(edit rng: Rng, party_count: Size, count: Size, size: Size) -> List<Group> {
  limits = usual_limits[rng.below(usual_limits.size)]
  List.filled_by(count, _ => Group {
    members: List.filled_by(size, _ => Int(rng.below(party_count))),
    limits,
  })
}
