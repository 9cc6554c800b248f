// Builds one schedule, a round at a time. Each round ranks the parties that are waiting, finds them
// senders (matching.stet and displacing.stet), delivers the pieces and redraws some of the routes.
// budget.stet says when each of those stops.

part matching, displacing

import random { Rng }
import ../spread { Transfer }
import ./budget { Budget, words_per_step }
import ./choices { Choices, Scope }
import ./network { Network }
import ./piece_table { bit }
import ./progress { Progress }
import ./ranking { Rank, Ranking }
import ./relaying { Relays }
import ./round { Round }
import ./routes { Routes }
import ./scorer { Choice, Scorer }
import ./stocks { GroupPass, Stocks }
import ./style { Style }

pub type Attempt {
  network: read Network,
  style: Style,
  rng: Rng,
  pub readonly budget: Budget,
  progress: Progress,
  routes: Routes,
  rounds: List<List<Transfer>>,
  round: Round,
  stocks: Stocks,
  relays: Relays,
  scorer: Scorer,
  choices: Choices,
  ranking: Ranking,
}

// `start` is the network's progress before any round. Working that out visits each holder's links
// for each piece, which can take far longer than an attempt, so a search only does it once.
pub fn Attempt.new(
  network: Network,
  take start: Progress,
  style: Style,
  seed: u64,
  take budget: Budget,
) -> Attempt {
  // Taking stock goes through each group's members for each piece.
  budget.spend(network.pieces.size * network.groups.uplinks.sum(uplink => uplink.members.size))

  Attempt {
    network,
    style,
    rng: random.new(seed),
    budget,
    progress: start,
    routes: Routes.new(network, style.merges_routes),
    rounds: [],
    round: Round.new(network),
    stocks: Stocks.new(network),
    relays: Relays.new(network),
    scorer: Scorer.new(style, network.pieces.size),
    choices: Choices.new(),
    ranking: Ranking.new(network.party_count()),
  }
}

// Begins with these rounds of another schedule.
pub fn Attempt.follow(edit self, rounds: [List<Transfer>]) {
  for transfers in rounds {
    for transfer in transfers {
      @progress.book(transfer.to, transfer.piece)
      @update_stocks(transfer, 1)
      @count_delivery_steps(transfer.to)
    }

    @end_round(transfers)
  }
}

// Plans rounds until every need is met, and returns them without the transfers that led nowhere. It
// gives up and returns none if the budget runs out.
pub fn Attempt.finish(edit self) -> List<List<Transfer>>? {
  @finish_with((edit _, _, _) => {})
}

// The same, but `after_round` is given the budget, the rounds so far and the needs that are left.
pub fn Attempt.finish_with(
  edit self,
  after_round: fn(edit Budget, Int, Int),
) -> List<List<Transfer>>? {
  for party in 0..@network.party_count() { @ranking.wake(party) }
  for piece in 0..@network.pieces.size {
    if @budget.is_spent() { return none }
    @scorer.update_rarity(@progress, piece)
    @draw_routes(piece)
  }

  while @progress.needs_left > 0 {
    if not @budget.allows_round(@rounds.size) { return none }
    steps_before = @budget.steps
    @rank_waiting()
    transfers = @choose_transfers()
    if @budget.is_spent() { return none }
    if transfers.is_empty() { panic("a need that can be met always has a next step") }
    @end_round(transfers)
    @budget.earn_for_drawing(since: steps_before)
    @redraw_stale_routes()
    after_round(edit @budget, @rounds.size, @progress.needs_left)
  }

  @progress.prune(replace(edit @rounds, []))
}

fn Attempt.end_round(edit self, take transfers: List<Transfer>) {
  var woken = List<Int>()
  for transfer in transfers {
    @progress.deliver(@network, transfer.to, transfer.piece, party => woken.push(party))
    @stocks.note_departure(transfer)
    @ranking.forget(transfer.to)
    @routes.mark_stale(transfer.piece)
  }

  for party in woken { @ranking.wake(party) }
  @rounds.push(transfers)
}

fn Attempt.redraw_stale_routes(edit self) {
  while @budget.allows_redrawing() and @routes.next_stale() is some(piece) {
    steps_before = @budget.steps
    @draw_routes(piece)
    @budget.pay_for_drawing(since: steps_before)
  }
}

fn Attempt.draw_routes(edit self, piece: Int) {
  steps = @routes.draw(@network, @progress, piece, edit @rng, party => @ranking.forget(party))
  @budget.spend(steps)
}

// `change` is 1 for a transfer that's booked, and -1 for one that's canceled.
inline fn Attempt.update_stocks(edit self, transfer: Transfer, change: Int) {
  @stocks.count_transfer(transfer, change, @progress.needed)
  @count_lane_steps(transfer.from, transfer.to)
}

inline fn Attempt.count_lane_steps(edit self, from: Int, to: Int) {
  @budget.spend(@network.groups.lane_steps(from, to))
}

// Delivering a piece goes through the receiver's links. That's counted as soon as it's booked, or
// a round that had kept to the step limit could go far past it as it ended.
inline fn Attempt.count_delivery_steps(edit self, to: Int) {
  @budget.spend(1 + @network.outgoing.successors(to).size)
}

fn Attempt.rank_waiting(edit self) {
  @ranking.update(edit @budget, (party, edit budget) => {
    @choices.list(@progress, @routes, party, :either, edit budget)

    // There's no bonus from the groups, so that a party can be compared with one that's in fewer.
    best = try @scorer.best(@choices, @routes, party, 0, edit @rng, edit budget, _ => 0.0)
    some(Rank {
      priority: @scorer.of_party(best.score, @progress.needs_of_party[party], @network.room[party]),
      urgency: @routes.urgency(party, best.piece),
    })
  })
}
