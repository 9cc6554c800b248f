// Who has what, partway through a schedule. Here a transfer's piece is an index in the network's
// list, as it is in all the planners.

import ../spread { Transfer }
import ./holders { Holders }
import ./network { Network }
import ./piece_table { PieceTable }

// Unless it says otherwise, each table has a row for each party.
pub type Progress {
  pub readonly held: PieceTable,
  // What a party needs, whether or not it has arrived.
  pub readonly needed: PieceTable,
  // What a party's neighbors could send it.
  pub readonly offered: PieceTable,
  // What a party holds or is receiving in this round.
  pub readonly booked: PieceTable,
  // One row, with the pieces that somebody still needs.
  unfinished: PieceTable,
  is_dead_end: List<Bool>,
  pub readonly holders: Holders,
  // These four counts treat a booked piece as if it had arrived.
  pub readonly copies_of_piece: List<Int>,
  pub readonly needs_of_piece: List<Int>,
  pub readonly needs_of_party: List<Int>,
  pub readonly needs_left: Int = 0,
}

pub fn Progress.new(network: Network) -> Progress {
  empty = PieceTable.new(network.party_count(), network.pieces.size)
  var progress = Progress {
    held: empty,
    needed: empty,
    offered: empty,
    booked: empty,
    unfinished: PieceTable.new(1, network.pieces.size),
    is_dead_end: List.filled_by(network.party_count(), party => is_dead_end(network, party)),
    holders: Holders.new(network.pieces.size),
    copies_of_piece: network.pieces.map(piece => Int(piece.holders.size)),
    needs_of_piece: network.pieces.map(piece => Int(piece.needers.size)),
    needs_of_party: List.filled(network.party_count(), 0),
  }

  for index, piece in network.pieces {
    progress.unfinished.add(0, index)
    progress.needs_left += piece.needers.size
    for needer in piece.needers {
      progress.needed.add(needer.party, index)
      progress.needs_of_party[needer.party] += 1
    }

    for holder in piece.holders {
      progress.booked.add(holder, index)
      progress.deliver(network, holder, index, _ => {})
    }
  }

  progress
}

// A party is a dead end if it could only send a piece back to where it came from.
fn is_dead_end(network: Network, party: Size) -> Bool {
  targets = network.outgoing.successors(party)
  targets.is_empty() or (targets.size == 1 and targets == network.incoming.successors(party))
}

// A word of the pieces that a party could receive now, and might have a use for.
pub inline fn Progress.open(self, party: Int, index: Int) -> u64 {
  useful = if @is_dead_end[party] { @needed.word(party, index) } else { @unfinished.word(0, index) }
  useful & @offered.word(party, index) & ~@booked.word(party, index)
}

pub inline fn Progress.still_needs(self, party: Int, piece: Int) -> Bool {
  @needed.has(party, piece) and not @booked.has(party, piece)
}

// Notes that a piece is on its way. The party can't send it until it's delivered.
pub fn Progress.book(edit self, party: Int, piece: Int) {
  @booked.add(party, piece)
  @count(party, piece, 1)
}

pub fn Progress.cancel(edit self, party: Int, piece: Int) {
  @booked.remove(party, piece)
  @count(party, piece, -1)
}

fn Progress.count(edit self, party: Int, piece: Int, change: Int) {
  @copies_of_piece[piece] += change
  if not @needed.has(party, piece) { return }

  @needs_of_piece[piece] -= change
  @needs_of_party[party] -= change
  @needs_left -= change
  if @needs_of_piece[piece] == 0 { @unfinished.remove(0, piece) } else { @unfinished.add(0, piece) }
}

// Hands over a booked piece, and brings `holders` up to date. It tells `on_offer` of each neighbor
// that had no way to get the piece before.
pub fn Progress.deliver(edit self, network: Network, party: Int, piece: Int, on_offer: fn(Int)) {
  if @needs_of_piece[piece] > 0 { @holders.add(party) } else { @holders.retire(piece, @held) }
  @held.add(party, piece)
  for neighbor in network.outgoing.successors(party) {
    if @offered.has(neighbor, piece) { continue }
    @offered.add(neighbor, piece)
    on_offer(neighbor)
  }
}

// Leaves out the transfers that lead to nobody who needs the piece, and any round that's then
// empty.
pub fn Progress.prune(self, take rounds: List<List<Transfer>>) -> List<List<Transfer>> {
  var has_use = copy @needed
  for at in reverse 0..rounds.size {
    rounds[at].retain(transfer => has_use.has(transfer.to, transfer.piece))
    for transfer in rounds[at] { has_use.add(transfer.from, transfer.piece) }
  }

  rounds.retain(round => not round.is_empty())
  rounds
}
