// What the groups' uplinks carry in one round.

import ../spread { Transfer }
import ./groups { Groups, Lane, group_of }
import ./network { Network }
import ./stations { Spare, side_of }

// `spare` has an entry for each group.
pub type Traffic { groups: read Groups, spare: List<Spare> }

pub fn Traffic.new(network: Network) -> Traffic {
  groups = network.groups
  Traffic {
    groups,
    spare: List.filled_by(groups.uplinks.size, group => Spare.of(network, :group(group))),
  }
}

pub inline fn Traffic.is_full(self, lane: Lane) -> Bool {
  not @spare[group_of(lane)].has_room(side_of(lane))
}

// Whether the groups have room for one more transfer between these parties.
pub inline fn Traffic.has_room(self, from: Int, to: Int) -> Bool {
  @groups.find_lane(from, to, lane => @is_full(lane)) is none
}

// `change` is 1 for a transfer that's added, and -1 for one that's taken out.
pub inline fn Traffic.count(edit self, transfer: Transfer, change: Int) {
  @groups.each_lane(transfer.from, transfer.to, lane => {
    @spare[group_of(lane)].count(side_of(lane), change)
  })
}

// Whether a schedule that was made without regard to the groups keeps their limits anyway.
pub fn fits(network: Network, rounds: [List<Transfer>]) -> Bool {
  var traffic = Traffic.new(network)
  for round in rounds {
    for transfer in round {
      if not traffic.has_room(transfer.from, transfer.to) { return false }
      traffic.count(transfer, 1)
    }

    for transfer in round { traffic.count(transfer, -1) }
  }

  true
}
