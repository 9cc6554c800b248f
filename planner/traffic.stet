// What the groups' uplinks carry in one round.

import ../spread { Transfer }
import ./groups { Groups, Lane, opposite }

// `loads` has the transfers on each lane.
pub type Traffic { groups: read Groups, loads: List<Int> }

pub fn Traffic.new(groups: Groups) -> Traffic {
  Traffic { groups, loads: List.filled(groups.lane_count(), 0) }
}

pub inline fn Traffic.is_full(self, lane: Lane) -> Bool {
  @loads[lane] >= @groups.limit(lane)
    or (@groups.total_limit(lane) is some(total) and @loads[lane] + @loads[opposite(lane)] >= total)
}

// Whether the groups have room for one more transfer between these parties.
pub inline fn Traffic.has_room(self, from: Int, to: Int) -> Bool {
  @groups.find_lane(from, to, lane => @is_full(lane)) is none
}

pub fn Traffic.add(edit self, transfer: Transfer) {
  @groups.each_lane(transfer.from, transfer.to, lane => { @loads[lane] += 1 })
}

pub fn Traffic.remove(edit self, transfer: Transfer) {
  @groups.each_lane(transfer.from, transfer.to, lane => { @loads[lane] -= 1 })
}

// Whether a schedule that was made without regard to the groups keeps their limits anyway.
pub fn fits(groups: Groups, rounds: [List<Transfer>]) -> Bool {
  var traffic = Traffic.new(groups)
  for round in rounds {
    for transfer in round {
      if not traffic.has_room(transfer.from, transfer.to) { return false }
      traffic.add(transfer)
    }

    for transfer in round { traffic.remove(transfer) }
  }

  true
}
