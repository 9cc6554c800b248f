// Cuts the needless go-betweens out of a finished schedule. A go-between is a party that gets a
// piece without needing it. The search hands out such copies freely, since one may save a round.

import ../spread { Transfer }
import ./network { Network }
import ./piece_table { PieceTable }
import ./traffic { Traffic }

// Who gives a go-between its copy of a piece, and how many times it passes that on.
data Stopover { supplier: Int, departures: Int = 0 }

// `stopovers` is keyed by party and piece. The rest is the load in the round that's being visited.
type Cutter {
  network: read Network,
  stopovers: Map<(Int, Int), Stopover>,
  sent: List<Int>,
  received: List<Int>,
  traffic: Traffic,
}

// Has a go-between's supplier send in its place, wherever a link and that round's limits allow.
// Each of the schedule's transfers has to lead to a need.
pub fn cut_out(network: Network, take rounds: List<List<Transfer>>) -> List<List<Transfer>> {
  claim result.size <= (old rounds).size

  var cutter = Cutter.new(network, rounds), is_backward = true
  if cutter.stopovers.is_empty() { return rounds }

  // A cut can make room in an earlier round, and can show a detour in a later one. Sweeping each
  // way in turn follows a long run of either at once. Going backward first clears a round of the
  // copies that aren't needed after all, before they can be in the way there.
  // allow(may-not-terminate): each cut takes a go-between out of a piece's path.
  while cutter.sweep(edit rounds, is_backward) { is_backward = not is_backward }

  rounds.retain(round => not round.is_empty())
  rounds
}

fn Cutter.new(network: Network, rounds: [List<Transfer>]) -> Cutter {
  idle = List.filled(network.party_count(), 0)
  Cutter {
    network,
    stopovers: find_stopovers(network, rounds),
    sent: idle,
    received: idle,
    traffic: Traffic.new(network.groups),
  }
}

fn find_stopovers(network: Network, rounds: [List<Transfer>]) -> Map<(Int, Int), Stopover> {
  var needed = PieceTable.new(network.party_count(), network.pieces.size)
  for index, piece in network.pieces {
    for needer in piece.needers { needed.add(needer.party, index) }
  }

  var stopovers = Map<(Int, Int), Stopover>()
  for round in rounds {
    for each in round {
      if edit stopovers.get((each.from, each.piece)) is some(stopover) { stopover.departures += 1 }
      if not needed.has(each.to, each.piece) {
        stopovers[(each.to, each.piece)] = Stopover { supplier: each.from }
      }
    }
  }

  stopovers
}

// Visits every round once, and says whether it cut anything.
fn Cutter.sweep(edit self, edit rounds: [List<Transfer>], is_backward: Bool) -> Bool {
  var has_cut = false
  for step in 0..rounds.size {
    at = if is_backward { rounds.size - 1 - step } else { step }
    if @visit(edit rounds[at]) { has_cut = true }
  }

  has_cut
}

// Drops the round's copies that are no longer passed on, and says whether it then cut anything.
fn Cutter.visit(edit self, edit round: List<Transfer>) -> Bool {
  round.retain(each => @stopovers.get((each.to, each.piece))?.departures != 0)
  for transfer in round { @add(transfer) }

  var has_cut = false
  for edit transfer in round {
    while @cut(edit transfer) { has_cut = true }
  }

  for transfer in round { @remove(transfer) }
  has_cut
}

// If the sender is a go-between whose supplier could send in its place, makes it so.
fn Cutter.cut(edit self, edit transfer: Transfer) -> Bool {
  stopover = @stopovers.get((transfer.from, transfer.piece)) else return false
  straight = Transfer { ..transfer, from: stopover.supplier }
  if not @network.has_way(straight.from, straight.to) { return false }

  // The go-between's own transfer may be what fills an uplink, so that's taken off first.
  @remove(transfer)
  has_room = @can_send(straight.from, straight.to)
  if has_room { @reroute(replace(edit transfer, straight), straight.from) }
  @add(transfer)
  has_room
}

// Notes that a go-between's transfer is now made by its supplier.
fn Cutter.reroute(edit self, transfer: Transfer, supplier: Int) {
  piece = transfer.piece
  if edit @stopovers.get((transfer.to, piece)) is some(next) { next.supplier = supplier }
  edit skipped = @stopovers.get((transfer.from, piece)) else panic("the sender was a go-between")
  skipped.departures -= 1

  // If the go-between no longer gets the piece, its supplier sends it as many times as before.
  if skipped.departures > 0 and edit @stopovers.get((supplier, piece)) is some(earlier) {
    earlier.departures += 1
  }
}

// Whether a sender and the groups have room for one more transfer to this receiver.
fn Cutter.can_send(self, from: Int, to: Int) -> Bool {
  room = @network.room[from]
  @sent[from] < room.sends
    and @sent[from] + @received[from] < room.total
    and @traffic.has_room(from, to)
}

fn Cutter.add(edit self, transfer: Transfer) {
  @sent[transfer.from] += 1
  @received[transfer.to] += 1
  @traffic.add(transfer)
}

fn Cutter.remove(edit self, transfer: Transfer) {
  @sent[transfer.from] -= 1
  @received[transfer.to] -= 1
  @traffic.remove(transfer)
}
