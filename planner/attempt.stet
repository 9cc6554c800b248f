// Builds one schedule, a round at a time. This file decides who comes first, and matching.stet
// finds them senders.

part matching, relaying

import random { Rng }
import ../spread { Transfer }
import ./budget { Budget, words_per_step }
import ./choices { Choice, Choices, Scope }
import ./groups { Lane, group_of, is_inward }
import ./network { Network }
import ./piece_table { bit }
import ./progress { Progress }
import ./routes { Routes }
import ./scorer { Scorer }
import ./stocks { GroupPass, Stocks }
import ./style { Style }
import ./traffic { Traffic }

pub type Attempt {
  network: read Network,
  style: Style,
  rng: Rng,
  pub readonly budget: Budget,
  progress: Progress,
  routes: Routes,
  rounds: List<List<Transfer>>,
  round: Round,
  traffic: Traffic,
  stocks: Stocks,
  relays: Relays,
  scorer: Scorer,
  choices: Choices,
  // The parties that may have something to receive, so that a round needn't look at the others.
  waiting: List<Int> = [],
  is_waiting: List<Bool>,
  // A party's is kept until its choices change.
  priority: List<F64?>,
  // The urgency of the choice that gave each party its priority.
  urgency: List<Int>,
  // The pieces that have moved since their routes were drawn, oldest first.
  stale: Deque<Int> = Deque(),
  is_stale: List<Bool>,
}

// `start` is the network's progress before any round. Working that out visits each holder's links
// for each piece, which can take far longer than an attempt, so a search only does it once.
pub fn Attempt.new(
  network: Network,
  take start: Progress,
  style: Style,
  seed: u64,
  take budget: Budget,
) -> Attempt {
  // Taking stock goes through each group's members for each piece.
  budget.spend(network.pieces.size * network.groups.uplinks.sum(uplink => uplink.members.size))
  party_count = network.party_count()
  Attempt {
    network,
    style,
    rng: random.new(seed),
    budget,
    progress: start,
    routes: Routes.new(network, style.merges_routes),
    rounds: [],
    round: Round.new(party_count),
    traffic: Traffic.new(network.groups),
    stocks: Stocks.new(network),
    relays: Relays.new(network),
    scorer: Scorer.new(style, network.pieces.size),
    choices: Choices.new(),
    is_waiting: List.filled(party_count, false),
    priority: List.filled(party_count, none),
    urgency: List.filled(party_count, 0),
    is_stale: List.filled(network.pieces.size, false),
  }
}

// Begins with these rounds of another schedule.
pub fn Attempt.follow(edit self, rounds: [List<Transfer>]) {
  for transfers in rounds {
    for transfer in transfers {
      @progress.book(transfer.to, transfer.piece)
      @update_stocks(transfer, 1)
      @count_delivery_steps(transfer.to)
    }

    @end_round(transfers)
  }
}

// Plans rounds until every need is met, and returns them without the transfers that led nowhere. It
// gives up and returns none if the budget runs out.
pub fn Attempt.finish(edit self) -> List<List<Transfer>>? {
  @finish_with((edit _, _, _) => {})
}

// The same, but `after_round` is given the budget, the rounds so far and the needs that are left.
pub fn Attempt.finish_with(
  edit self,
  after_round: fn(edit Budget, Int, Int),
) -> List<List<Transfer>>? {
  for party in 0..@network.party_count() { @wake(party) }
  for piece in 0..@network.pieces.size {
    if @budget.is_spent() { return none }
    @scorer.update_rarity(@progress, piece)
    @draw_routes(piece)
  }

  while @progress.needs_left > 0 {
    if not @budget.allows_round(@rounds.size) { return none }
    steps_before = @budget.steps
    @rank_waiting()
    transfers = @choose_transfers()
    if @budget.is_spent() { return none }
    if transfers.is_empty() { panic("a need that can be met always has a next step") }
    @end_round(transfers)
    @budget.earn_for_drawing(since: steps_before)
    @redraw_stale_routes()
    after_round(edit @budget, @rounds.size, @progress.needs_left)
  }

  @progress.prune(replace(edit @rounds, []))
}

fn Attempt.end_round(edit self, take transfers: List<Transfer>) {
  var woken = List<Int>()
  for transfer in transfers {
    @progress.deliver(@network, transfer.to, transfer.piece, party => woken.push(party))
    if not @network.groups.is_empty() { @stocks.note_departure(transfer) }
    @priority[transfer.to] = none
    if not replace(edit @is_stale[transfer.piece], true) { @stale.push_back(transfer.piece) }
  }

  for party in woken { @wake(party) }
  @rounds.push(transfers)
}

fn Attempt.wake(edit self, party: Int) {
  @priority[party] = none
  if not replace(edit @is_waiting[party], true) { @waiting.push(party) }
}

fn Attempt.redraw_stale_routes(edit self) {
  while @budget.allows_redrawing() and @stale.pop_front() is some(piece) {
    @is_stale[piece] = false
    steps_before = @budget.steps
    @draw_routes(piece)
    @budget.pay_for_drawing(since: steps_before)
  }
}

fn Attempt.draw_routes(edit self, piece: Int) {
  steps = @routes.draw(@network, @progress, piece, edit @rng, party => { @priority[party] = none })
  @budget.spend(steps)
}

// `change` is 1 for a transfer that's booked, and -1 for one that's canceled.
inline fn Attempt.update_stocks(edit self, transfer: Transfer, change: Int) {
  if @network.groups.is_empty() { return }
  needs = if @progress.needed.has(transfer.to, transfer.piece) { -change } else { 0 }
  @stocks.count(transfer.to, transfer.piece, change, needs)
  @count_lane_steps(transfer.from, transfer.to)
}

inline fn Attempt.count_lane_steps(edit self, from: Int, to: Int) {
  @budget.spend(@network.groups.lane_steps(from, to))
}

// Delivering a piece goes through the receiver's links. That's counted as soon as it's booked, or
// a round that had kept to the step limit could go far past it as it ended.
inline fn Attempt.count_delivery_steps(edit self, to: Int) {
  @budget.spend(1 + @network.outgoing.successors(to).size)
}

// Puts the waiting parties in order of priority, and drops those with nothing to receive.
fn Attempt.rank_waiting(edit self) {
  var ranked = List<(F64, Int)>()
  for party in replace(edit @waiting, []) {
    if @budget.is_spent() { break }
    if @priority[party] is none { @priority[party] = @find_priority(party) }
    if @priority[party] is some(priority) {
      ranked.push((-priority, party))
    } else {
      @is_waiting[party] = false
    }
  }

  ranked.sort_by(entry => entry.0)
  @waiting = ranked.map(entry => entry.1)
  @budget.spend(ranked.size)
}

fn Attempt.find_priority(edit self, party: Int) -> F64? {
  @list_choices(party, :either)

  // The groups are left out, so that the score can be compared with that of a party in fewer.
  best = try @best_without_groups(party, 0)
  @urgency[party] = @routes.urgency(party, best.piece)
  @scorer.of_party(best.score, @progress.needs_of_party[party], @network.room[party])
}

// Sets `choices` to the pieces that a party could receive, and says if there are any.
inline fn Attempt.list_choices(edit self, party: Int, scope: Scope) -> ignorable Bool {
  @choices.list(@progress, @routes, party, scope, edit @budget)
  not @choices.is_empty()
}

// The best of the `choices` that are supplied, and urgent enough. `bonus` adds to a piece's score.
inline fn Attempt.best_choice(
  edit self,
  party: Int,
  least_urgency: Int,
  bonus: fn(Scorer, Stocks, Int) -> F64,
) -> Choice? {
  @choices.best(edit @budget, piece => {
    urgency = @routes.urgency(party, piece)
    if urgency < least_urgency { return none }
    some(@scorer.of_piece(piece, urgency, edit @rng) + bonus(@scorer, @stocks, piece))
  })
}

inline fn Attempt.best_without_groups(edit self, party: Int, least_urgency: Int) -> Choice? {
  @best_choice(party, least_urgency, (_, _, _) => 0.0)
}
