// A problem's groups in the form that the planners use.

import ../spread { Limits, Problem, UnknownParty }
import ./rules

// A group that has a party on each side of its edge. No transfer could count against any other.
pub data Uplink { members: Set<Int>, limits: Limits }

// The planners know a group by its index in `uplinks`. `of_party` has each party's, in order.
pub type Groups { pub readonly uplinks: List<Uplink>, pub readonly of_party: List<List<Int>> }

pub fn Groups.of(problem: Problem) -> Groups fails UnknownParty {
  claim fails == rules.has_unknown_member(problem)

  party_count = problem.parties.size
  for index, group in problem.groups {
    if group.members.first_where(party => not 0 <= party < party_count) is some(party) {
      fail UnknownParty { link: -1, party, group: index }
    }
  }

  uplinks = problem.groups
    .map(group => Uplink { members: Set.of(group.members), limits: group.limits })
    .filter(uplink => 0 < uplink.members.size < party_count)

  var of_party = List.filled(party_count, List<Int>())
  for group, uplink in uplinks {
    for party in uplink.members { of_party[party].push(group) }
  }

  Groups { uplinks, of_party }
}

pub inline fn Groups.is_empty(self) -> Bool { @uplinks.is_empty() }

// Whether no group's limit of 0 rules out a transfer between these parties.
pub fn Groups.is_open(self, from: Int, to: Int) -> Bool {
  @of_party[from].all(group => can_send(@uplinks[group].limits) or @uplinks[group].members.has(to))
    and @of_party[to].all(group => {
      can_receive(@uplinks[group].limits) or @uplinks[group].members.has(from)
    })
}

// One direction of a group's uplink, as a number below `lane_count`.
pub type Lane = Int

pub inline fn lane_into(group: Int) -> Lane { 2 * group }
pub inline fn lane_out_of(group: Int) -> Lane { 2 * group + 1 }
pub inline fn group_of(lane: Lane) -> Int { lane >> 1 }
pub inline fn opposite(lane: Lane) -> Lane { lane ^ 1 }
pub inline fn is_inward(lane: Lane) -> Bool { (lane & 1) == 0 }

pub fn Groups.lane_count(self) -> Size { 2 * @uplinks.size }

pub inline fn Groups.limit(self, lane: Lane) -> Int {
  limits = @uplinks[group_of(lane)].limits
  if is_inward(lane) { limits.receives } else { limits.sends }
}

// The limit that a lane shares with its opposite.
pub inline fn Groups.total_limit(self, lane: Lane) -> Size? {
  @uplinks[group_of(lane)].limits.total
}

// The first lane that passes a test, of those that a transfer between these parties would take.
pub inline fn Groups.find_lane(self, from: Int, to: Int, test: fn(Lane) -> Bool) -> Lane? {
  senders = @of_party[from]
  receivers = @of_party[to]
  var sender_at = 0, receiver_at = 0
  while sender_at < senders.size or receiver_at < receivers.size {
    left = senders.get(sender_at) else Int.max_value()
    entered = receivers.get(receiver_at) else Int.max_value()
    if left < entered and test(lane_out_of(left)) { return lane_out_of(left) }
    if entered < left and test(lane_into(entered)) { return lane_into(entered) }
    if left <= entered { sender_at += 1 }
    if entered <= left { receiver_at += 1 }
  }

  none
}

pub inline fn Groups.each_lane(self, from: Int, to: Int, visit: fn(Lane)) {
  _ = @find_lane(from, to, lane => {
    visit(lane)
    false
  })
}

pub fn can_send(limits: Limits) -> Bool { limits.sends > 0 and limits.total != 0 }

pub fn can_receive(limits: Limits) -> Bool { limits.receives > 0 and limits.total != 0 }
