// Builds one schedule, a round at a time. This file decides who comes first, and matching.stet
// finds them senders.

part matching, relaying

import random { Rng }
import ../spread { Transfer }
import ./budget { Budget, words_per_step }
import ./groups { Lane, group_of, is_inward }
import ./network { Network }
import ./piece_table { bit, each_piece }
import ./progress { Progress }
import ./routes { Routes }
import ./stocks { GroupPass, Stocks }
import ./traffic { Traffic }

// What an attempt favors. Each number weighs something that's measured in rounds.
pub data Style {
  // Pieces that have a long way still to go.
  distance: F64 = 1.0,
  // Pieces whose copies have to double many more times.
  rarity: F64 = 1.0,
  // Parties that have a lot still to receive.
  backlog: F64 = 1.0,
  // Parties that can pass a lot on.
  strength: F64 = 1.0,
  // Chance, which also settles ties.
  noise: F64 = 0.001,
  // A helper is a party that's on none of a piece's routes. Usually it only gets the piece if
  // there's room to spare, but with this it competes with the others.
  recruits_helpers: Bool = false,
  merges_routes: Bool = false,
  // Whether receivers move to other senders to make room. The fullest round isn't always the best.
  displaces: Bool = true,
  // Pieces that are rare in the receiver's groups, or that few groups have.
  group_rarity: F64 = 1.0,
  // Whether the pieces that have to cross a group's edge do so before the others take their
  // senders.
  crosses_first: Bool = true,
  // Whether a group gets a second copy of a piece before its first is sent out again and again.
  keeps_a_copy: Bool = true,
  // Whether a relay passes pieces on before it takes more. relaying.stet says what a relay is.
  passes_on_first: Bool = true,
}

pub type Attempt {
  network: read Network,
  style: Style,
  rng: Rng,
  pub readonly budget: Budget,
  progress: Progress,
  routes: Routes,
  rounds: List<List<Transfer>>,
  round: Round,
  traffic: Traffic,
  stocks: Stocks,
  relays: Relays,
  // For each piece, how many more times its copies have to double.
  rarity: List<F64>,
  // The parties that may have something to receive, so that a round needn't look at the others.
  waiting: List<Int> = [],
  is_waiting: List<Bool>,
  // A party's is kept until its choices change.
  priority: List<F64?>,
  // The urgency of the choice that gave each party its priority.
  urgency: List<Int>,
  // The pieces that have moved since their routes were drawn, oldest first.
  stale: Deque<Int> = Deque(),
  is_stale: List<Bool>,
}

// `start` is the network's progress before any round. Working that out visits each holder's links
// for each piece, which can take far longer than an attempt, so a search only does it once.
pub fn Attempt.new(
  network: Network,
  take start: Progress,
  style: Style,
  seed: u64,
  take budget: Budget,
) -> Attempt {
  // Taking stock goes through each group's members for each piece.
  budget.spend(network.pieces.size * network.groups.uplinks.sum(uplink => uplink.members.size))
  party_count = network.party_count()
  Attempt {
    network,
    style,
    rng: random.new(seed),
    budget,
    progress: start,
    routes: Routes.new(network, style.merges_routes),
    rounds: [],
    round: Round.new(party_count),
    traffic: Traffic.new(network.groups),
    stocks: Stocks.new(network),
    relays: Relays.new(network),
    rarity: List.filled(network.pieces.size, 0.0),
    is_waiting: List.filled(party_count, false),
    priority: List.filled(party_count, none),
    urgency: List.filled(party_count, 0),
    is_stale: List.filled(network.pieces.size, false),
  }
}

// Begins with these rounds of another schedule.
pub fn Attempt.follow(edit self, rounds: [List<Transfer>]) {
  for transfers in rounds {
    for transfer in transfers {
      @progress.book(transfer.to, transfer.piece)
      @update_stocks(transfer, 1)
      @count_delivery_steps(transfer.to)
    }

    @end_round(transfers)
  }
}

// Plans rounds until every need is met, and returns them without the transfers that led nowhere. It
// gives up and returns none if the budget runs out.
pub fn Attempt.finish(edit self) -> List<List<Transfer>>? {
  @finish_with((edit _, _, _) => {})
}

// The same, but `after_round` is given the budget, the rounds so far and the needs that are left.
pub fn Attempt.finish_with(
  edit self,
  after_round: fn(edit Budget, Int, Int),
) -> List<List<Transfer>>? {
  for party in 0..@network.party_count() { @wake(party) }
  for piece in 0..@network.pieces.size {
    if @budget.is_spent() { return none }
    @update_rarity(piece)
    @draw_routes(piece)
  }

  while @progress.needs_left > 0 {
    if not @budget.allows_round(@rounds.size) { return none }
    steps_before = @budget.steps
    @rank_waiting()
    transfers = @choose_transfers()
    if @budget.is_spent() { return none }
    if transfers.is_empty() { panic("a need that can be met always has a next step") }
    @end_round(transfers)
    @budget.earn_for_drawing(since: steps_before)
    @redraw_stale_routes()
    after_round(edit @budget, @rounds.size, @progress.needs_left)
  }

  @progress.prune(replace(edit @rounds, []))
}

fn Attempt.end_round(edit self, take transfers: List<Transfer>) {
  var woken = List<Int>()
  for transfer in transfers {
    @progress.deliver(@network, transfer.to, transfer.piece, party => woken.push(party))
    if not @network.groups.is_empty() { @stocks.note_departure(transfer) }
    @priority[transfer.to] = none
    if not replace(edit @is_stale[transfer.piece], true) { @stale.push_back(transfer.piece) }
  }

  for party in woken { @wake(party) }
  @rounds.push(transfers)
}

fn Attempt.wake(edit self, party: Int) {
  @priority[party] = none
  if not replace(edit @is_waiting[party], true) { @waiting.push(party) }
}

fn Attempt.redraw_stale_routes(edit self) {
  while @budget.allows_redrawing() and @stale.pop_front() is some(piece) {
    @is_stale[piece] = false
    steps_before = @budget.steps
    @draw_routes(piece)
    @budget.pay_for_drawing(since: steps_before)
  }
}

fn Attempt.draw_routes(edit self, piece: Int) {
  steps = @routes.draw(@network, @progress, piece, edit @rng, party => { @priority[party] = none })
  @budget.spend(steps)
}

fn Attempt.update_rarity(edit self, piece: Int) {
  copies = @progress.copies_of_piece[piece]
  @rarity[piece] = (F64(copies + @progress.needs_of_piece[piece]) / F64(copies)).log2()
}

// `change` is 1 for a transfer that's booked, and -1 for one that's canceled.
inline fn Attempt.update_stocks(edit self, transfer: Transfer, change: Int) {
  if @network.groups.is_empty() { return }
  needs = if @progress.needed.has(transfer.to, transfer.piece) { -change } else { 0 }
  @stocks.count(transfer.to, transfer.piece, change, needs)
  @count_lane_steps(transfer.from, transfer.to)
}

// Finding the lanes between two parties goes through the groups of both.
inline fn Attempt.count_lane_steps(edit self, from: Int, to: Int) {
  @budget.spend(@network.groups.of_party[from].size + @network.groups.of_party[to].size)
}

// Delivering a piece goes through the receiver's links. That's counted as soon as it's booked, or
// a round that had kept to the step limit could go far past it as it ended.
inline fn Attempt.count_delivery_steps(edit self, to: Int) {
  @budget.spend(1 + @network.outgoing.successors(to).size)
}

// Puts the waiting parties in order of priority, and drops those with nothing to receive.
fn Attempt.rank_waiting(edit self) {
  var ranked = List<(F64, Int)>()
  for party in replace(edit @waiting, []) {
    if @budget.is_spent() { break }
    if @priority[party] is none { @priority[party] = @find_priority(party) }
    if @priority[party] is some(priority) {
      ranked.push((-priority, party))
    } else {
      @is_waiting[party] = false
    }
  }

  ranked.sort_by(entry => entry.0)
  @waiting = ranked.map(entry => entry.1)
  @budget.spend(ranked.size)
}

fn Attempt.find_priority(edit self, party: Int) -> F64? {
  @list_choices(party, :either)

  // The groups are left out, so that the score can be compared with that of a party in fewer.
  best = try @best_without_groups(party, 0)
  @urgency[party] = @routes.urgency(party, best.piece)
  room = @network.room[party]
  backlog = F64(@progress.needs_of_party[party]) / F64(room.receives)
  best.score + @style.backlog * backlog + @style.strength * F64(1 + room.sends).log2()
}

// Which of a party's open pieces to consider.
type Scope = on_route | off_route | either

// Sets the round's `choices` to the pieces that a party could receive, and says if there are any.
inline fn Attempt.list_choices(edit self, party: Int, scope: Scope) -> ignorable Bool {
  @round.choices.clear()

  // Where few need each piece, most of the waiting parties are on no route at all.
  if scope is :on_route and @routes.counts[party] == 0 {
    @budget.spend(1)
    return false
  }

  for index in 0..@progress.held.width {
    open = @progress.open(party, index)
    on_route = @routes.on_route.word(party, index)
    word = match scope {
      :on_route => open & on_route
      :off_route => open & ~on_route
      :either => open
    }

    if word != 0 {
      @round.choices.push(Choices { index, pieces: word, supplied: word })
    }
  }

  @budget.spend(@progress.held.width)
  not @round.choices.is_empty()
}

// Keeps just the round's `choices` that a pass would bring to a party.
fn Attempt.narrow_choices(edit self, party: Int, pass: GroupPass) {
  @budget.spend(@round.choices.size * @network.groups.of_party[party].size)
  for edit choices in @round.choices {
    choices.pieces &= @stocks.pieces_for(pass, party, choices.index, @traffic)
    choices.supplied = choices.pieces
  }

  @round.choices.retain(choices => choices.pieces != 0)
}

data Choice { piece: Int, score: F64 }

// The best of the round's `choices` that are supplied, and urgent enough.
inline fn Attempt.best_choice(edit self, request: Request) -> Choice? {
  if @network.groups.is_empty() {
    return @best_without_groups(request.party, request.least_urgency)
  }

  @best_with_groups(request.party, request.least_urgency, request.pass)
}

inline fn Attempt.best_without_groups(edit self, party: Int, least_urgency: Int) -> Choice? {
  @best_with(party, least_urgency, (_, _) => 0.0)
}

fn Attempt.best_with_groups(
  edit self,
  party: Int,
  least_urgency: Int,
  pass: GroupPass?,
) -> Choice? {
  @budget.spend(
    @network.groups.of_party[party].size * @round.choices.sum(each => each.supplied.count_ones())
  )

  weight = @style.group_rarity
  @best_with(party, least_urgency, (stocks, piece) => {
    among_groups = if pass is some(:due) { stocks.rarity_among_groups(piece) } else { 0.0 }
    weight * (stocks.rarity_near(party, piece) + among_groups)
  })
}

inline fn Attempt.best_with(
  edit self,
  party: Int,
  least_urgency: Int,
  bonus: fn(Stocks, Int) -> F64,
) -> Choice? {
  var best: Choice? = none
  for choices in @round.choices {
    @budget.spend(choices.supplied.count_ones())
    each_piece(choices.index, choices.supplied, piece => {
      urgency = @routes.urgency(party, piece)
      if urgency < least_urgency { return }
      score = @style.distance * F64(urgency)
        + @style.rarity * @rarity[piece]
        + @style.noise * @rng.float()
        + bonus(@stocks, piece)

      if best is some(other) and other.score >= score { return }
      best = Choice { piece, score }
    })
  }

  best
}
