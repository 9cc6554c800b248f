// Single attempts, for the tests and the scripts that look inside the search.

import ../spread { Problem }
import ../planner/attempt { Attempt }
import ../planner/budget { Budget }
import ../planner/network { Network }
import ../planner/progress { Progress }
import ../planner/style { Style }

// An attempt from the very start, with the same seed every time.
pub fn new_attempt(
  network: Network,
  style: Style = Style {},
  take budget: Budget = Budget.new(),
) -> Attempt {
  Attempt.new(network, Progress.new(network), style, 1, budget)
}

// The steps that it takes to make a first schedule.
pub fn first_steps(problem: Problem) -> Int {
  network = Network.of(problem) catch _ { panic("the fleets have no unknown party") }
  var attempt = new_attempt(network)
  _ = attempt.finish()
  attempt.budget.steps
}
