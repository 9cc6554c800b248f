// Searches for a short schedule. Each attempt keeps the first few rounds of the best one so far,
// and plans the rest again with other weights, which picks other sets of transfers.

import random { Rng }
import ../spread { Options, Transfer }
import ./attempt { Attempt }
import ./budget { Budget }
import ./network { Network }
import ./progress { Progress }
import ./relaying { Relays }
import ./style { Style }

// Stops early if it reaches `lower_bound`.
pub fn search(network: Network, lower_bound: Int, options: Options) -> List<List<Transfer>> {
  start = Progress.new(network)
  is_relayed = Relays.new(network).are_any
  var rng = random.new(options.seed), best_style = Style {}
  (first, first_steps) = first_schedule(network, start, lower_bound, rng.next())
  var best = first, retry_steps = 0

  for _ in 0..options.retries {
    if best.size <= lower_bound or first_steps + retry_steps >= options.steps { break }
    var style = vary(best_style, edit rng)
    if not network.groups.is_empty() { style = vary_for_groups(style, edit rng) }
    if is_relayed and rng.chance(0.5) { style.passes_on_first = rng.chance(0.6) }
    kept = if rng.chance(0.4) { 0 } else { rng.below(best.size) }

    // Another style can take a thousand times the first one's work, so a retry may be cut short.
    budget = Budget.new(most_rounds: best.size, most_steps: options.steps - retry_steps)
    var attempt = Attempt.new(network, start, style, rng.next(), budget)
    attempt.follow(best[..kept])

    // A tie is taken too, so that the search keeps moving.
    if attempt.finish() is some(rounds) and cost(rounds) <= cost(best) {
      best = rounds
      best_style = style
    }

    retry_steps += attempt.budget.steps
  }

  best
}

// Returns the schedule, and the steps that it took. An attempt drops its helpers if they take too
// much work. But they can make a schedule many times shorter, so unless it ends within 1% of the
// bound anyway, a trial keeps them on.
fn first_schedule(
  network: Network,
  start: Progress,
  lower_bound: Int,
  seed: u64,
) -> (List<List<Transfer>>, Int) {
  var first = Attempt.new(network, start, Style {}, seed, Budget.new())
  var first_left = List<Int>()
  rounds = first.finish_with((edit _, _, needs_left) => first_left.push(needs_left))
    else panic("the first attempt has no limit")

  first_steps = first.budget.steps
  if not first.budget.has_dropped_helpers() or rounds.size <= lower_bound + lower_bound / 100 {
    return (rounds, first_steps)
  }

  var trial =
    Attempt.new(network, start, Style {}, seed, Budget.for_trial(rounds.size, first_steps))
  found = trial.finish_with((edit budget, rounds_done, needs_left) => {
    budget.note_lead(rounds_done, lead: first_left[rounds_done - 1] - needs_left)
  })

  best = if found is some(other) and cost(other) < cost(rounds) { other } else { rounds }
  (best, first_steps + trial.budget.steps)
}

// Of two schedules of one length, the one with less in its last round is closer to a shorter one.
fn cost(rounds: [List<Transfer>]) -> (Int, Int) { (rounds.size, rounds.last()?.size else 0) }

// Draws about half of a style's settings afresh.
fn vary(style: Style, edit rng: Rng) -> Style {
  var varied = style
  if rng.chance(0.5) { varied.distance = any_weight(edit rng) }
  if rng.chance(0.5) { varied.rarity = any_weight(edit rng) }
  if rng.chance(0.5) { varied.backlog = any_weight(edit rng) }
  if rng.chance(0.5) { varied.strength = any_weight(edit rng) }
  if rng.chance(0.5) { varied.noise = any_weight(edit rng) }
  if rng.chance(0.5) { varied.recruits_helpers = rng.chance(0.3) }
  if rng.chance(0.5) { varied.merges_routes = rng.chance(0.5) }
  if rng.chance(0.5) { varied.displaces = rng.chance(0.8) }
  varied
}

fn vary_for_groups(style: Style, edit rng: Rng) -> Style {
  var varied = style
  if rng.chance(0.5) { varied.group_rarity = any_weight(edit rng) }
  if rng.chance(0.5) { varied.crosses_first = rng.chance(0.8) }
  if rng.chance(0.5) { varied.keeps_a_copy = rng.chance(0.6) }
  varied
}

// The least of these only settles ties, and the greatest overrules the other weights.
const weights = [0.001, 0.1, 0.5, 1.0, 2.0, 4.0, 16.0]

fn any_weight(edit rng: Rng) -> F64 { weights[rng.below(weights.size)] }
