// What the groups' uplinks carry in one round.

import ../spread { Transfer }
import ./groups { Lane, group_of, lane_into, lane_out_of }
import ./network { Network }
import ./stations { Load, side_of }

// `loads` has the transfers on each lane.
pub type Traffic { network: read Network, loads: List<Int> }

pub fn Traffic.new(network: Network) -> Traffic {
  Traffic { network, loads: List.filled(network.groups.lane_count(), 0) }
}

pub inline fn Traffic.is_full(self, lane: Lane) -> Bool {
  group = group_of(lane)
  load = Load { sent: @loads[lane_out_of(group)], received: @loads[lane_into(group)] }
  not stations.has_room(@network, :group(group), load, side_of(lane))
}

// Whether the groups have room for one more transfer between these parties.
pub inline fn Traffic.has_room(self, from: Int, to: Int) -> Bool {
  @network.groups.find_lane(from, to, lane => @is_full(lane)) is none
}

// `change` is 1 for a transfer that's added, and -1 for one that's taken out.
pub inline fn Traffic.count(edit self, transfer: Transfer, change: Int) {
  @network.groups.each_lane(transfer.from, transfer.to, lane => { @loads[lane] += change })
}

// Whether a schedule that was made without regard to the groups keeps their limits anyway.
pub fn fits(network: Network, rounds: [List<Transfer>]) -> Bool {
  var traffic = Traffic.new(network)
  for round in rounds {
    for transfer in round {
      if not traffic.has_room(transfer.from, transfer.to) { return false }
      traffic.count(transfer, 1)
    }

    for transfer in round { traffic.count(transfer, -1) }
  }

  true
}
