// Searches for a short schedule. Each attempt keeps the first few rounds of the best one so far,
// and plans the rest again with other weights, which picks other sets of transfers.

import random { Rng }
import ../spread { Options, Transfer }
import ./attempt { Attempt, Style, has_relays }
import ./network { Network }
import ./progress { Progress }

// Stops early if it reaches `lower_bound`.
pub fn search(network: Network, lower_bound: Int, options: Options) -> List<List<Transfer>> {
  start = Progress.new(network)
  is_relayed = has_relays(network)
  var rng = random.new(options.seed), best_style = Style {}
  (first, first_steps) = first_schedule(network, start, lower_bound, rng.next())
  var best = first, retry_steps = 0

  for _ in 0..options.retries {
    if best.size <= lower_bound or first_steps + retry_steps >= options.steps { break }
    var style = vary(best_style, edit rng)
    if not network.groups.is_empty() { style = vary_for_groups(style, edit rng) }
    if is_relayed and rng.chance(0.5) { style.passes_on_first = rng.chance(0.6) }
    kept = if rng.chance(0.4) { 0 } else { rng.below(best.size) }
    var attempt = Attempt.new(network, start, style, rng.next())
    attempt.follow(best[..kept])

    // Another style can take a thousand times the first one's work, so a retry may be cut short.
    found = attempt.finish(most_rounds: best.size, most_steps: options.steps - retry_steps)

    // A tie is taken too, so that the search keeps moving.
    if found is some(rounds) and cost(rounds) <= cost(best) {
      best = rounds
      best_style = style
    }

    retry_steps += attempt.steps
  }

  best
}

// Helpers that are kept on get this many steps, and thrice those of the attempt that dropped them,
// in which to show that they meet needs sooner.
const trial_steps = 200_000_000

// Returns the schedule, and the steps that it took. An attempt drops its helpers if they take too
// much work. But they can make a schedule many times shorter, so unless it ends within 1% of the
// bound anyway, another attempt keeps them on.
fn first_schedule(
  network: Network,
  start: Progress,
  lower_bound: Int,
  seed: u64,
) -> (List<List<Transfer>>, Int) {
  var first = Attempt.new(network, start, Style {}, seed)
  rounds = first.finish() else panic("the first attempt has no limit")
  if not first.has_dropped_helpers or rounds.size <= lower_bound + lower_bound / 100 {
    return (rounds, first.steps)
  }

  var helped = Attempt.new(network, start, Style { may_drop_helpers: false }, seed)
  most_steps = trial_steps + 3 * first.steps
  found = helped.finish(rounds.size, most_steps, rival: first.needs_met)
  best = if found is some(other) and cost(other) < cost(rounds) { other } else { rounds }
  (best, first.steps + helped.steps)
}

// Of two schedules of one length, the one with less in its last round is closer to a shorter one.
fn cost(rounds: [List<Transfer>]) -> (Int, Int) { (rounds.size, rounds.last()?.size else 0) }

// Draws about half of a style's settings afresh.
fn vary(style: Style, edit rng: Rng) -> Style {
  var varied = style
  if rng.chance(0.5) { varied.distance = any_weight(edit rng) }
  if rng.chance(0.5) { varied.rarity = any_weight(edit rng) }
  if rng.chance(0.5) { varied.backlog = any_weight(edit rng) }
  if rng.chance(0.5) { varied.strength = any_weight(edit rng) }
  if rng.chance(0.5) { varied.noise = any_weight(edit rng) }
  if rng.chance(0.5) { varied.recruits_helpers = rng.chance(0.3) }
  if rng.chance(0.5) { varied.merges_routes = rng.chance(0.5) }
  if rng.chance(0.5) { varied.displaces = rng.chance(0.8) }
  varied
}

fn vary_for_groups(style: Style, edit rng: Rng) -> Style {
  var varied = style
  if rng.chance(0.5) { varied.group_rarity = any_weight(edit rng) }
  if rng.chance(0.5) { varied.crosses_first = rng.chance(0.8) }
  if rng.chance(0.5) { varied.keeps_a_copy = rng.chance(0.6) }
  varied
}

// The least of these only settles ties, and the greatest overrules the other weights.
const weights = [0.001, 0.1, 0.5, 1.0, 2.0, 4.0, 16.0]

fn any_weight(edit rng: Rng) -> F64 { weights[rng.below(weights.size)] }
