// A problem's groups in the form that the planners use.

import ../spread { Limits, Problem, UnknownParty }
import ./rules

// A group that has a party on each side of its edge. No transfer could count against any other.
pub data Uplink { members: Set<Int>, limits: Limits }

// The planners know a group by its index in `uplinks`. `of_party` has each party's, in order.
pub type Groups { pub readonly uplinks: List<Uplink>, pub readonly of_party: List<List<Int>> }

pub fn Groups.of(problem: Problem) -> Groups fails UnknownParty {
  claim fails == rules.has_unknown_member(problem)

  party_count = problem.parties.size
  for index, group in problem.groups {
    if group.members.first_where(party => not 0 <= party < party_count) is some(party) {
      fail UnknownParty { link: -1, party, group: index }
    }
  }

  uplinks = problem.groups
    .map(group => Uplink { members: Set.of(group.members), limits: group.limits })
    .filter(uplink => 0 < uplink.members.size < party_count)

  var of_party = List.filled(party_count, List<Int>())
  for group, uplink in uplinks {
    for party in uplink.members { of_party[party].push(group) }
  }

  Groups { uplinks, of_party }
}

// Whether no group's limit of 0 rules out a transfer between these parties.
pub fn Groups.is_open(self, from: Int, to: Int) -> Bool {
  @of_party[from].all(group => can_send(@uplinks[group].limits) or @uplinks[group].members.has(to))
    and @of_party[to].all(group => {
      can_receive(@uplinks[group].limits) or @uplinks[group].members.has(from)
    })
}

pub fn can_send(limits: Limits) -> Bool { limits.sends > 0 and limits.total != 0 }

pub fn can_receive(limits: Limits) -> Bool { limits.receives > 0 and limits.total != 0 }
