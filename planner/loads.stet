// What the parties and the groups carry in each round of a finished schedule, as it's edited.

import ../spread { Transfer }
import ./groups { group_of, is_inward }
import ./network { Network }

// Something that has limits.
pub type Station = party(Int) | group(Int)

data Load { sent: Int = 0, received: Int = 0 }

// `by_round` only has the rounds that are tracked, since most are never edited.
pub type Loads { network: read Network, by_round: Map<Int, Map<Station, Load>> }

pub fn Loads.new(network: Network) -> Loads { Loads { network, by_round: Map() } }

// Counts a round's transfers, unless that's been done. Call it before the other methods.
pub fn Loads.track(edit self, round: Int, transfers: [Transfer]) {
  if @by_round.has(round) { return }
  @by_round[round] = Map()
  for transfer in transfers { @count(round, transfer, 1) }
}

// `change` is 1 for a transfer that's added, and -1 for one that's taken out.
pub fn Loads.count(edit self, round: Int, transfer: Transfer, change: Int) {
  edit loads = @by_round.get(round) else panic("the round isn't tracked")
  each_station(@network, transfer, (station, is_inbound) => {
    edit load = loads.get_or_insert(station, Load {})
    if is_inbound { load.received += change } else { load.sent += change }
  })
}

// The sender, or else a group, if it has no room in a round for this transfer.
pub fn Loads.find_full(self, round: Int, transfer: Transfer) -> Station? {
  loads = @by_round.get(round) else panic("the round isn't tracked")
  own = loads.get(:party(transfer.from)) else Load {}
  room = @network.room[transfer.from]
  if own.sent >= room.sends or own.sent + own.received >= room.total {
    return :party(transfer.from)
  }

  groups = @network.groups
  full = try groups.find_lane(transfer.from, transfer.to, lane => {
    load = loads.get(:group(group_of(lane))) else Load {}
    carried = if is_inward(lane) { load.received } else { load.sent }
    carried >= groups.limit(lane)
      or (groups.total_limit(lane) is some(total) and load.sent + load.received >= total)
  })

  :group(group_of(full))
}

// Visits each station that a transfer counts against, and says if that one receives it.
pub fn each_station(network: Network, transfer: Transfer, visit: fn(Station, Bool)) {
  visit(:party(transfer.from), false)
  visit(:party(transfer.to), true)
  network.groups.each_lane(transfer.from, transfer.to, lane => {
    visit(:group(group_of(lane)), is_inward(lane))
  })
}
