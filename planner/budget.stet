// Counts an attempt's work, and says when each kind of work stops.
//
// A step is a small piece of work, such as looking at a link, scoring a piece or reading a word of
// a PieceTable. The count is the same on every machine, so a plan never depends on the clock.
//
// It does depend on the count. Adding, dropping or moving a call to `spend` changes when routes are
// redrawn, helpers are dropped and retries end, and so can change a caller's plan. A test in
// attempt.tests has the exact counts for a few fleets.

// Going through a row of pieces is quick, so it takes this many words to make one of the steps.
pub const words_per_step = 16

// Redrawing every route in every round would swamp a large problem. So each round earns as many
// steps for that as it took itself, and these besides, which keep a small problem's routes fresh.
const drawing_steps_per_round = 1_000

// Left to themselves, helpers would copy every piece to everyone, though few may need it. So they
// get these steps, which are plenty for a small problem, and a few for each that the routes take.
const free_helping_steps = 20_000_000
const helping_steps_per_route_step = 5

// Helpers that are kept on get this many steps, and thrice those of the attempt that dropped them,
// in which to show that they meet needs sooner.
const trial_steps = 200_000_000

// A trial is ahead if it has gained a need on the first attempt for each run of this many rounds.
const rounds_per_gain = 50

const no_limit = Int.max_value()

// How long the parties that are on no route for a piece go on getting the spare room.
type Helpers = kept_on | on_credit(Int) | dropped

pub type Budget {
  pub readonly steps: Int = 0,
  most_rounds: Int,
  most_steps: Int,
  // It's `most_steps`, except while a trial is ahead.
  step_limit: Int,
  drawing_credit: Int = 0,
  helpers: Helpers = :on_credit(free_helping_steps),
  // While helpers are being served, the step at which their credit runs out.
  turn_limit: Int = no_limit,
}

// An attempt gives up if it needs more than `most_rounds`, or as soon as it has taken `most_steps`,
// even in the middle of a round. The first attempt has neither limit, and a retry has both.
pub fn Budget.new(most_rounds: Int = no_limit, most_steps: Int = no_limit) -> Budget {
  Budget { most_rounds, most_steps, step_limit: most_steps }
}

// For an attempt that tries whether the first one should have kept its helpers on.
pub fn Budget.for_trial(first_rounds: Int, first_steps: Int) -> Budget {
  Budget { ..Budget.new(first_rounds, trial_steps + 3 * first_steps), helpers: :kept_on }
}

// Lifts a trial's limit on steps while it's ahead. `lead` is how many more needs it has met than
// the first attempt had after as many rounds. That has to keep growing to count, since a lead that
// stays the same saves next to nothing.
pub fn Budget.note_lead(edit self, rounds_done: Int, lead: Int) {
  @step_limit = if lead > rounds_done / rounds_per_gain { no_limit } else { @most_steps }
}

pub inline fn Budget.spend(edit self, steps: Int) { @steps += steps }

pub inline fn Budget.is_spent(self) -> Bool { @steps >= @step_limit }

pub fn Budget.allows_round(self, rounds_done: Int) -> Bool { rounds_done < @most_rounds }

// `since` is the count of steps when the round began.
pub fn Budget.earn_for_drawing(edit self, since: Int) {
  @drawing_credit += @steps - since + drawing_steps_per_round
}

pub fn Budget.allows_redrawing(self) -> Bool { @drawing_credit > 0 and not @is_spent() }

// `since` is the count of steps before a route was redrawn.
pub fn Budget.pay_for_drawing(edit self, since: Int) { @drawing_credit -= @steps - since }

// `since` is the count of steps before the parties on routes were served.
pub fn Budget.earn_for_helping(edit self, since: Int) {
  if edit @helpers is :on_credit(credit) {
    credit += (@steps - since) * helping_steps_per_route_step
  }
}

pub fn Budget.has_dropped_helpers(self) -> Bool { @helpers is :dropped }

// The steps from here to `stop_helping` come out of the helpers' credit.
pub fn Budget.start_helping(edit self) {
  if @helpers is :on_credit(credit) { @turn_limit = @steps + credit }
}

// Whether another party may take its turn to be served. Only a helper is ever refused.
pub inline fn Budget.allows_turn(self) -> Bool { @steps < @turn_limit }

// Drops the helpers for good if their credit has run out.
pub fn Budget.stop_helping(edit self) {
  if @helpers is :on_credit(_) {
    @helpers = if @allows_turn() { :on_credit(@turn_limit - @steps) } else { :dropped }
  }

  @turn_limit = no_limit
}
