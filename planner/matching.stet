// Chooses the set of transfers for one round.

part of attempt

fn Attempt.choose_transfers(edit self) -> List<Transfer> {
  steps_before = @budget.steps
  if @style.passes_on_first and @relays.are_any {
    (ready, giving_way) = @split_waiting()
    @serve_routes(ready)
    @serve_routes(giving_way)
  } else {
    @serve_routes(@ranking.waiting)
  }

  @budget.earn_for_helping(since: steps_before)
  if not @style.recruits_helpers and not @budget.has_dropped_helpers() { @serve_helpers() }
  @round.end()
}

// Returns the waiting parties who can be served at once, and those who should give way to them.
fn Attempt.split_waiting(edit self) -> (List<Int>, List<Int>) {
  for party in @ranking.waiting {
    @choices.list(@progress, @routes, party, :on_route, edit @budget)
    if @choices.is_empty() { continue }
    strength = @ranking.urgency[party] + @routes.counts[party]
    @relays.pull_for(party, strength, @choices, @progress, edit @budget)
  }

  var ready = List<Int>(), giving_way = List<Int>()
  for party in @ranking.waiting {
    if @relays.gives_way(party, @ranking.urgency[party]) {
      giving_way.push(party)
    } else {
      ready.push(party)
    }
  }

  @relays.release()
  (ready, giving_way)
}

// Gives these parties the pieces that they're on a route for.
fn Attempt.serve_routes(edit self, take receivers: List<Int>) {
  if receivers.is_empty() { return }
  if not @network.groups.is_empty() {
    if @style.keeps_a_copy { @serve_first(receivers, :overdue) }
    if @style.crosses_first { @serve_first(receivers, :due) }
  }

  @serve_in_turn(receivers, if @style.recruits_helpers { :either } else { :on_route })
}

// Serves a pass. It matters more than the rest, so its receivers aren't moved for later ones.
fn Attempt.serve_first(edit self, take receivers: List<Int>, pass: GroupPass) {
  @serve_in_turn(receivers, :on_route, pass)
  @round.lock_senders()
}

// Gives the room that's left over to parties that are on no route for a piece.
fn Attempt.serve_helpers(edit self) {
  @budget.start_helping()
  @serve_in_turn(@ranking.waiting, :off_route)
  @budget.stop_helping()
}

// The parties take turns, a piece at a time, until none can get any more.
fn Attempt.serve_in_turn(
  edit self,
  take receivers: List<Int>,
  scope: Scope,
  pass: GroupPass? = none,
) {
  while not receivers.is_empty() {
    receivers.retain(party => {
      is_served = @budget.allows_turn()
        and @round.has_room(party, :receiving)
        and @serve(Request { party, scope, pass })
      if is_served { @count_delivery_steps(party) }
      is_served
    })
  }
}

// A party that wants one more piece. `depth` counts the transfers that have been put aside so far
// to make room.
data Request { party: Int, scope: Scope, pass: GroupPass?, least_urgency: Int = 0, depth: Int = 0 }

// Books a piece for a party. If there's no way to, it returns false and the round is as it was.
fn Attempt.serve(edit self, request: Request) -> Bool {
  party = request.party
  if @budget.is_spent() or not @list_requested(request) { return false }
  senders = @progress.holders.senders_to(@network, party)
  @find_supplied(party, senders.list(), request.pass)

  choice = @best_requested(request) else return @serve_by_displacing(request, senders.list())

  from = @free_sender(party, choice.piece, request.pass)
  transfer = Transfer { from, to: party, piece: choice.piece }
  @round.add(transfer)
  @book(transfer)
  true
}

// Sets `choices` to the pieces that would meet a request, and says if there are any.
inline fn Attempt.list_requested(edit self, request: Request) -> ignorable Bool {
  @choices.list(@progress, @routes, request.party, request.scope, edit @budget)
  if @choices.is_empty() { return false }
  if request.pass is some(pass) { @narrow_to_pass(request.party, pass) }
  not @choices.is_empty()
}

fn Attempt.narrow_to_pass(edit self, party: Int, pass: GroupPass) {
  @budget.spend(@choices.word_count() * @network.groups.of_party[party].size)
  @choices.narrow(index => @stocks.pieces_for(pass, party, index, @round.traffic))
}

// The best of the supplied `choices` for a request.
inline fn Attempt.best_requested(edit self, request: Request) -> Choice? {
  Request { party, pass, least_urgency, .. } = request
  if pass is not none or not @network.groups.of_party[party].is_empty() {
    return @best_with_groups(request)
  }

  @scorer.best(@choices, @routes, party, least_urgency, edit @rng, edit @budget, _ => 0.0)
}

fn Attempt.best_with_groups(edit self, request: Request) -> Choice? {
  Request { party, pass, least_urgency, .. } = request
  @budget.spend(@network.groups.of_party[party].size * @choices.supplied_count())
  @scorer.best(@choices, @routes, party, least_urgency, edit @rng, edit @budget, piece => {
    @scorer.group_bonus(@stocks, party, piece, pass)
  })
}

inline fn Attempt.book(edit self, transfer: Transfer) {
  @progress.book(transfer.to, transfer.piece)
  @scorer.update_rarity(@progress, transfer.piece)
  @update_stocks(transfer, 1)
}

inline fn Attempt.cancel(edit self, transfer: Transfer) {
  @progress.cancel(transfer.to, transfer.piece)
  @scorer.update_rarity(@progress, transfer.piece)
  @update_stocks(transfer, -1)
}

// Whether a sender and the groups have room for one more transfer to this receiver.
inline fn Attempt.can_send(edit self, from: Int, to: Int) -> Bool {
  if not @round.has_room(from, :sending) { return false }
  @count_lane_steps(from, to)
  @round.traffic.has_room(from, to)
}

// Marks as supplied just the `choices` that one of these neighbors has room to send.
inline fn Attempt.find_supplied(edit self, party: Int, senders: [u32], pass: GroupPass? = none) {
  @choices.narrow_supplied(_ => 0)
  last_asked =
    senders.find_where(sender => @can_send(sender, party) and @supply(sender, party, pass))
  @budget.spend(if last_asked is some(at) { at + 1 } else { senders.size })
}

// Marks the `choices` that a sender could send as supplied, and says if they all are now.
inline fn Attempt.supply(edit self, from: Int, to: Int, pass: GroupPass?) -> Bool {
  @budget.spend(@choices.word_count() / words_per_step)
  if pass is some(known) { return @supply_in_pass(from, to, known) }
  @choices.supply(@progress.held, from)
}

fn Attempt.supply_in_pass(edit self, from: Int, to: Int, pass: GroupPass) -> Bool {
  @choices.supply_allowed(@progress.held, from, index => {
    @budget.spend(@network.groups.lane_steps(from, to))
    @stocks.pieces_between(pass, from, to, index)
  })
}

// Picks at random among the neighbors that have room to send a piece, and take the fewest lanes.
fn Attempt.free_sender(edit self, party: Int, piece: Int, pass: GroupPass?) -> Int {
  senders = @network.incoming.successors(party)
  start = @rng.below(senders.size)
  var best: Int? = none, fewest_lanes = Int.max_value()
  for offset in 0..senders.size {
    sender = senders[(start + offset) % senders.size]
    @budget.spend(1)
    if not @progress.held.has(sender, piece) or not @can_send(sender, party) { continue }
    @count_lane_steps(sender, party)
    if pass is some(known)
        and (@stocks.pieces_between(known, sender, party, piece >> 6) & bit(piece)) == 0 {
      continue
    }

    var lanes = 0
    @network.groups.each_lane(sender, party, _ => { lanes += 1 })
    if lanes == 0 { return sender }
    if lanes < fewest_lanes { (best, fewest_lanes) = (Int(sender), lanes) }
  }

  best else panic("a piece that's supplied has a sender")
}
