// Treats parties and groups alike, and says whether one has room for another transfer in a round.

import ../spread { Transfer }
import ./groups { Lane, group_of, is_inward }
import ./network { Network, Room }

// Something that has limits.
pub type Station = party(Int) | group(Int)

// Which end of a transfer a station is at.
pub type Side = sending | receiving

// The room that a station has left in one round.
pub type Spare { room: Room }

// Before any transfer counts against it.
pub inline fn Spare.of(network: Network, station: Station) -> Spare {
  Spare { room: room_of(network, station) }
}

// Whether there's room for one more transfer on this side.
pub inline fn Spare.has_room(self, side: Side) -> Bool {
  match side {
    :sending => @room.sends > 0 and @room.total > 0
    :receiving => @room.receives > 0 and @room.total > 0
  }
}

// `change` is 1 for a transfer that's added, and -1 for one that's taken out.
pub inline fn Spare.count(edit self, side: Side, change: Int) {
  @room.total -= change
  match side {
    :sending => @room.sends -= change
    :receiving => @room.receives -= change
  }
}

pub inline fn room_of(network: Network, station: Station) -> Room {
  match station {
    :party(party) => network.room[party]
    :group(group) => {
      limits = network.groups.uplinks[group].limits
      Room {
        sends: limits.sends,
        receives: limits.receives,
        total: limits.total else Int.max_value(),
      }
    }
  }
}

// The side that a lane's group is on.
pub inline fn side_of(lane: Lane) -> Side {
  if is_inward(lane) { :receiving } else { :sending }
}

// Visits each station that a transfer counts against.
pub fn each_station(network: Network, transfer: Transfer, visit: fn(Station, Side)) {
  visit(:party(transfer.from), :sending)
  visit(:party(transfer.to), :receiving)
  network.groups.each_lane(transfer.from, transfer.to, lane => {
    visit(:group(group_of(lane)), side_of(lane))
  })
}

// A value for each of a network's stations.
pub type ByStation<T: Plain> { parties: List<T>, groups: List<T> }

pub fn ByStation.new(network: Network, value_of: fn(Station) -> T) -> ByStation<T> {
  ByStation {
    parties: List.filled_by(network.party_count(), party => value_of(:party(party))),
    groups: List.filled_by(network.groups.uplinks.size, group => value_of(:group(group))),
  }
}

pub inline fn ByStation.get(self, station: Station) -> T {
  match station {
    :party(party) => @parties[party]
    :group(group) => @groups[group]
  }
}

pub inline fn ByStation.set(edit self, station: Station, value: T) {
  match station {
    :party(party) => @parties[party] = value
    :group(group) => @groups[group] = value
  }
}

pub fn ByStation.any(self, test: fn(T) -> Bool) -> Bool { @parties.any(test) or @groups.any(test) }
