// Chooses the set of transfers for one round.

part of attempt

// The round that's being planned. Its lists are used again for the next one.
type Round {
  // For each party, what it sends.
  sent: List<List<Transfer>>,
  received: List<Int>,
  senders: List<Int> = [],
  // The pieces that are being considered for one receiver.
  choices: List<Choices> = [],
}

// The word of a PieceTable's row at `index`, and the pieces in it that have a sender.
data Choices { index: Int, pieces: u64, supplied: u64 }

fn Round.new(party_count: Size) -> Round {
  Round { sent: List.filled(party_count, []), received: List.filled(party_count, 0) }
}

inline fn Round.can_send(self, network: Network, party: Int) -> Bool {
  room = network.room[party]
  @sent[party].size < room.sends and @sent[party].size + @received[party] < room.total
}

inline fn Round.can_receive(self, network: Network, party: Int) -> Bool {
  room = network.room[party]
  @received[party] < room.receives and @sent[party].size + @received[party] < room.total
}

// Returns the round's transfers, and starts the next one.
fn Round.end(edit self) -> List<Transfer> {
  var transfers = List<Transfer>()
  for sender in @senders {
    transfers.extend(@sent[sender])
    @sent[sender].clear()
  }

  for transfer in transfers { @received[transfer.to] = 0 }
  @senders.clear()
  transfers
}

fn Attempt.choose_transfers(edit self) -> List<Transfer> {
  if @style.recruits_helpers {
    @serve_waiting(:either)
  } else {
    @serve_waiting(:on_route)
    @serve_waiting(:off_route)
  }

  @round.end()
}

// The parties take turns, a piece at a time, until none can get any more.
fn Attempt.serve_waiting(edit self, scope: Scope) {
  var receivers = copy @waiting
  while not receivers.is_empty() {
    receivers.retain(party => @round.can_receive(@network, party) and @serve(party, scope))
  }
}

// Books the best piece that a neighbor has room to send, and returns false if there's none.
fn Attempt.serve(edit self, party: Int, scope: Scope) -> Bool {
  if not @list_choices(party, scope) { return false }
  @find_supplied(party)
  choice = @best_choice(party) else return false
  transfer = Transfer { from: @free_sender(party, choice.piece), to: party, piece: choice.piece }
  if @round.sent[transfer.from].is_empty() { @round.senders.push(transfer.from) }
  @round.sent[transfer.from].push(transfer)
  @book(transfer)
  true
}

fn Attempt.book(edit self, transfer: Transfer) {
  @round.received[transfer.to] += 1
  @progress.book(transfer.to, transfer.piece)
  @update_rarity(transfer.piece)
}

// Narrows the round's `choices` to the pieces that a neighbor has room to send.
fn Attempt.find_supplied(edit self, party: Int) {
  for edit choices in @round.choices { choices.supplied = 0 }
  for sender in @network.incoming.successors(party) {
    @steps += 1
    if not @round.can_send(@network, sender) { continue }
    var missing = u64(0)
    for edit choices in @round.choices {
      choices.supplied |= choices.pieces & @progress.held.word(sender, choices.index)
      missing |= choices.pieces ^ choices.supplied
    }

    if missing == 0 { return }
  }
}

// Picks at random among the neighbors that hold a piece and have room to send it.
fn Attempt.free_sender(edit self, party: Int, piece: Int) -> Int {
  senders = @network.incoming.successors(party)
  start = @rng.below(senders.size)
  for offset in 0..senders.size {
    sender = senders[(start + offset) % senders.size]
    @steps += 1
    if @progress.held.has(sender, piece) and @round.can_send(@network, sender) { return sender }
  }

  panic("a piece that's supplied has a sender")
}
