// What the parties and the groups carry in each round of a finished schedule, as it's edited.

import ../spread { Transfer }
import ./groups { group_of }
import ./network { Network }
import ./stations { Side, Spare, Station, each_station, side_of }

// `by_round` only has the rounds that are tracked, since most are never edited.
pub type Loads { network: read Network, by_round: Map<Int, Map<Station, Spare>> }

pub fn Loads.new(network: Network) -> Loads { Loads { network, by_round: Map() } }

// Counts a round's transfers, unless that's been done. Call it before the other methods.
pub fn Loads.track(edit self, round: Int, transfers: [Transfer]) {
  if @by_round.has(round) { return }
  @by_round[round] = Map()
  for transfer in transfers { @count(round, transfer, 1) }
}

// `change` is 1 for a transfer that's added, and -1 for one that's taken out.
pub fn Loads.count(edit self, round: Int, transfer: Transfer, change: Int) {
  edit spare = @by_round.get(round) else panic("the round isn't tracked")
  each_station(@network, transfer, (station, side) => {
    spare.get_or_insert(station, Spare.of(@network, station)).count(side, change)
  })
}

// The sender, or else a group, if it has no room in a round for this transfer.
pub fn Loads.find_full(self, round: Int, transfer: Transfer) -> Station? {
  if not @has_room(round, :party(transfer.from), :sending) { return :party(transfer.from) }
  full = try @network.groups.find_lane(transfer.from, transfer.to, lane => {
    not @has_room(round, :group(group_of(lane)), side_of(lane))
  })

  :group(group_of(full))
}

fn Loads.has_room(self, round: Int, station: Station, side: Side) -> Bool {
  spare = @by_round.get(round) else panic("the round isn't tracked")
  (spare.get(station) else Spare.of(@network, station)).has_room(side)
}
