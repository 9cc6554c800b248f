// Cuts the needless go-betweens out of a finished schedule. A go-between is a party that gets a
// piece without needing it. The search hands out such copies freely, since one may save a round.
//
// A cut can show a detour in a later round, and make room in an earlier one, thousands of times in
// turn. So a transfer that can't go straight is only tried again when what stopped it changes.

import ../spread { Transfer }
import ./loads { Loads }
import ./network { Network }
import ./piece_table { PieceTable }
import ./stations { Station, each_station }

// A transfer's round, and its index there.
type Slot = (Int, Int)

// A go-between's copy of a piece. `waiting` has the departures to try again if it comes from
// somebody else. Once it has no departures, its arrival is no longer part of the schedule.
data Stopover { arrival: Slot, departures: Int = 0, waiting: List<Slot> = [] }

type Cutter {
  network: read Network,
  rounds: List<List<Transfer>>,
  // By party and piece.
  stopovers: Map<(Int, Int), Stopover> = Map(),
  loads: Loads,
  // The transfers to try again if a station gets more room in a round.
  blocked: Map<(Int, Station), List<Slot>> = Map(),
  to_try: List<Slot> = [],
}

// Has a go-between's supplier send in its place, wherever a link and that round's limits allow.
// Each of the schedule's transfers has to lead to a need.
pub fn cut_out(network: Network, take rounds: List<List<Transfer>>) -> List<List<Transfer>> {
  claim result.size <= (old rounds).size

  var cutter = Cutter { network, rounds, loads: Loads.new(network) }
  cutter.find_stopovers()

  // allow(may-not-terminate): only a cut adds to `to_try`, and each shortens a piece's path.
  while not cutter.to_try.is_empty() {
    var slots = replace(edit cutter.to_try, []).sorted()
    slots.dedup()

    // Going backward clears a round of the copies that aren't needed after all, before they can be
    // in the way there.
    for slot in reverse slots {
      while cutter.cut(slot) {}
    }
  }

  cutter.rounds
    .map(round => round.filter(transfer => not cutter.is_dropped(transfer)))
    .filter(round => not round.is_empty())
}

// Notes each go-between's copy, and that its departures have to be tried.
fn Cutter.find_stopovers(edit self) {
  var needed = PieceTable.new(@network.party_count(), @network.pieces.size)
  for index, piece in @network.pieces {
    for needer in piece.needers { needed.add(needer.party, index) }
  }

  for round, transfers in @rounds {
    for index, each in transfers {
      if edit @stopovers.get((each.from, each.piece)) is some(stopover) {
        stopover.departures += 1
        @to_try.push((round, index))
      }

      if not needed.has(each.to, each.piece) {
        @stopovers[(each.to, each.piece)] = Stopover { arrival: (round, index) }
      }
    }
  }
}

fn Cutter.is_dropped(self, transfer: Transfer) -> Bool {
  @stopovers.get((transfer.to, transfer.piece))?.departures == 0
}

// Skips a transfer's sender, if that's a go-between whose supplier could send in its place.
fn Cutter.cut(edit self, slot: Slot) -> Bool {
  (round, index) = slot
  transfer = @rounds[round][index]
  if @is_dropped(transfer) { return false }
  edit stopover = @stopovers.get((transfer.from, transfer.piece)) else return false
  arrival = stopover.arrival
  straight = Transfer { ..transfer, from: @rounds[arrival.0][arrival.1].from }
  if not @network.has_way(straight.from, straight.to) {
    stopover.waiting.push(slot)
    return false
  }

  // The go-between's own transfer may be what fills an uplink, so that's taken out first.
  @loads.track(round, @rounds[round])
  @loads.count(round, transfer, -1)
  if @loads.find_full(round, straight) is some(station) {
    @loads.count(round, transfer, 1)
    @blocked.get_or_insert((round, station), []).push(slot)
    stopover.waiting.push(slot)
    return false
  }

  @loads.count(round, straight, 1)
  @rounds[round][index] = straight
  stopover.departures -= 1
  if stopover.departures == 0 {
    // The supplier sends the piece as many times as before.
    @drop(arrival)
  } else if edit @stopovers.get((straight.from, straight.piece)) is some(earlier) {
    earlier.departures += 1
  }

  @unblock(round, transfer)
  if edit @stopovers.get((straight.to, straight.piece)) is some(later) {
    @to_try.append(replace(edit later.waiting, []))
  }

  true
}

// Frees the room that a go-between's arrival took.
fn Cutter.drop(edit self, slot: Slot) {
  (round, index) = slot
  transfer = @rounds[round][index]
  @loads.track(round, @rounds[round])
  @loads.count(round, transfer, -1)
  @unblock(round, transfer)
}

// Has those tried again that wait for the room which this transfer took.
fn Cutter.unblock(edit self, round: Int, transfer: Transfer) {
  each_station(@network, transfer, (station, _) => {
    if @blocked.swap_remove((round, station)) is some(slots) { @to_try.extend(slots) }
  })
}
