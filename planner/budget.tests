test "a round earns the steps for redrawing routes, which a long redrawing leaves owing" {
  var budget = Budget.new()
  expect not budget.allows_redrawing()

  budget.spend(500)
  budget.earn_for_drawing(since: 0)
  expect budget.allows_redrawing()

  budget.spend(500 + 2 * drawing_steps_per_round)
  budget.pay_for_drawing(since: 500)
  budget.earn_for_drawing(since: budget.steps)
  expect not budget.allows_redrawing()
}

test "helpers are dropped for good once their credit runs out, except in a trial" {
  (is_trial, steps_left) = (each(true, false), each(0, 1))
  var budget = if is_trial { Budget.for_trial(10, 0) } else { Budget.new() }
  budget.spend(100)
  budget.earn_for_helping(since: 0)

  budget.start_helping()
  budget.spend(free_helping_steps + 100 * helping_steps_per_route_step - steps_left)
  is_kept = is_trial or steps_left > 0
  expect budget.allows_turn() == is_kept

  budget.stop_helping()
  budget.earn_for_helping(since: 0)
  expect budget.has_dropped_helpers() != is_kept and budget.allows_turn()
}

test "a trial goes on past its steps only while its lead keeps growing" {
  var budget = Budget.for_trial(first_rounds: 1_000, first_steps: 10)
  budget.spend(trial_steps + 29)
  expect not budget.is_spent()

  budget.spend(1)
  expect budget.is_spent()

  budget.note_lead(rounds_done: 1, lead: 1)
  expect not budget.is_spent()

  budget.note_lead(rounds_done: rounds_per_gain, lead: 1)
  expect budget.is_spent()
}
