// A problem's groups in the form that the planners use.

import ../spread { Group, Limits, Problem, UnknownParty }
import ./rules

// A group that has a party on each side of its edge. No transfer could count against any other.
pub data Uplink { members: Set<Int>, limits: Limits }

// The planners know a group by its index in `uplinks`. `of_party` has each party's, in order.
pub type Groups { pub readonly uplinks: List<Uplink>, pub readonly of_party: List<List<Int>> }
  claim are_listed(@uplinks, @of_party, @uplinks.size)

// `of_party` has the first `done` of the groups.
spec fn are_listed(uplinks: [Uplink], of_party: [List<Int>], done: Int) -> Bool {
  every party, listed in of_party {
    every group: Int {
      listed.has(group)
        == (group < done and uplinks.get(group) is some(uplink) and uplink.members.has(party))
    }
  }
}

// Each of the groups is one of the problem's.
pub spec fn Groups.are_from(self, problem: Problem) -> Bool {
  every uplink in @uplinks {
    any group in problem.groups { uplink.stands_for(group) }
  }
}

pub spec fn Uplink.stands_for(self, group: Group) -> Bool {
  @limits == group.limits and every party: Int { @members.has(party) == group.members.has(party) }
}

pub fn Groups.of(problem: Problem) -> Groups fails UnknownParty {
  claim fails == rules.has_unknown_member(problem)
  claim if succeeds {
    result.are_from(problem) and result.of_party.size == problem.parties.size
  }

  party_count = problem.parties.size
  for index, group in problem.groups {
    if group.members.first_where(party => not 0 <= party < party_count) is some(party) {
      fail UnknownParty { link: -1, party, group: index }
    }
  }

  uplinks = problem.groups
    .map(group => Uplink { members: Set.of(group.members), limits: group.limits })
    .filter(uplink => 0 < uplink.members.size < party_count)

  var of_party = List.filled(party_count, List<Int>())
  for group, uplink in uplinks {
    invariant are_listed(uplinks, of_party, group)

    join(edit of_party, group, uplink.members)
  }

  Groups { uplinks, of_party }
}

fn join(edit of_party: [List<Int>], group: Int, members: Set<Int>) {
  claim every party, listed in of_party {
    listed
      == if members.has(party) { (old of_party)[party] + [group] } else { (old of_party)[party] }
  }

  for member in members {
    invariant every party, listed in of_party {
      listed
        == if members.has(party) and not _rest.has(party) {
          (old of_party)[party] + [group]
        } else {
          (old of_party)[party]
        }
    }

    of_party[member].push(group)
  }
}

// The groups that have at least one of these parties.
pub fn Groups.of_any(self, parties: [Int]) -> Set<Int> {
  claim every group, uplink in @uplinks {
    result.has(group) == parties.any(party => uplink.members.has(party))
  }

  var found = Set<Int>()
  for at, party in parties {
    invariant every group, uplink in @uplinks {
      found.has(group) == parties[..at].any(done => uplink.members.has(done))
    }

    found.extend(@of_party[party])
  }

  found
}

pub inline fn Groups.is_empty(self) -> Bool { @uplinks.is_empty() }

// Leaves out each pair of a sender and a receiver that a group's limit of 0 keeps apart.
pub fn Groups.open_ways(self, ways: [(Int, Int)]) -> List<(Int, Int)> {
  claim every problem: Problem, from: Int, to: Int {
    if @are_from(problem) and ways.has((from, to)) and rules.is_open(problem, from, to) {
      result.has((from, to))
    }
  }

  ways.filter(((from, to)) => @is_open(from, to))
}

fn Groups.is_open(self, from: Int, to: Int) -> Bool {
  claim every problem: Problem {
    if @are_from(problem) and rules.is_open(problem, from, to) { result }
  }

  @of_party[from].all(group => can_send(@uplinks[group].limits) or @uplinks[group].members.has(to))
    and @of_party[to].all(group => {
      can_receive(@uplinks[group].limits) or @uplinks[group].members.has(from)
    })
}

// One direction of a group's uplink, as a number below `lane_count`.
pub type Lane = Int

pub inline fn lane_into(group: Int) -> Lane { 2 * group }
pub inline fn lane_out_of(group: Int) -> Lane { 2 * group + 1 }
pub inline fn group_of(lane: Lane) -> Int { lane >> 1 }
pub inline fn is_inward(lane: Lane) -> Bool { (lane & 1) == 0 }

pub fn Groups.lane_count(self) -> Size { 2 * @uplinks.size }

// The first lane that passes a test, of those that a transfer between these parties would take.
pub inline fn Groups.find_lane(self, from: Int, to: Int, test: fn(Lane) -> Bool) -> Lane? {
  // The search asks about every link that it tries, so a problem with no groups is spared the rest.
  if @is_empty() { return none }

  senders = @of_party[from]
  receivers = @of_party[to]
  var sender_at = 0, receiver_at = 0
  while sender_at < senders.size or receiver_at < receivers.size {
    left = senders.get(sender_at) else Int.max_value()
    entered = receivers.get(receiver_at) else Int.max_value()
    if left < entered and test(lane_out_of(left)) { return lane_out_of(left) }
    if entered < left and test(lane_into(entered)) { return lane_into(entered) }
    if left <= entered { sender_at += 1 }
    if entered <= left { receiver_at += 1 }
  }

  none
}

// The steps that it takes to find the lanes between two parties, by going through the groups of
// both.
pub inline fn Groups.lane_steps(self, from: Int, to: Int) -> Int {
  if @is_empty() { 0 } else { @of_party[from].size + @of_party[to].size }
}

pub inline fn Groups.each_lane(self, from: Int, to: Int, visit: fn(Lane)) {
  _ = @find_lane(from, to, lane => {
    visit(lane)
    false
  })
}

pub fn can_send(limits: Limits) -> Bool { limits.sends > 0 and limits.total != 0 }

pub fn can_receive(limits: Limits) -> Bool { limits.receives > 0 and limits.total != 0 }
