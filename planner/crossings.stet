// Finds the pieces that have to cross each group's edge, and the rounds that those take.

part crossing_proofs

import ../spread { Group, Limits, Problem, Transfer }
import ./counting
import ./groups { Groups, Uplink }
import ./network { Network, Piece }
import ./rules

// The rounds that the busiest uplink needs.
pub fn lower_bound(network: Network) -> Int {
  claim uplinks_take_at_least(network, result)

  groups = network.groups
  if groups.is_empty() { return 0 }

  var entering = List.filled(groups.uplinks.size, 0), leaving = List.filled(groups.uplinks.size, 0)
  for at, piece in network.pieces {
    invariant every group, uplink in groups.uplinks {
      entering[group] <= network.pieces[..at].count(done => must_cross(uplink, true, done))
        and leaving[group] <= network.pieces[..at].count(done => must_cross(uplink, false, done))
    }

    add_one_each(edit entering, groups_to_enter(groups, piece))
    add_one_each(edit leaving, groups_to_leave(groups, piece))
  }

  var bound = 0
  for group, uplink in groups.uplinks {
    bound = max(bound, rounds_to_handle(uplink.limits, leaving[group], entering[group]))
  }

  bound
}

fn add_one_each(edit counts: [Int], groups: Set<Int>) {
  claim every group, count in counts {
    count == (old counts)[group] + if groups.has(group) { 1 } else { 0 }
  }

  for group in groups {
    invariant every other, count in counts {
      count == (old counts)[other] + if groups.has(other) and not _rest.has(other) { 1 } else { 0 }
    }

    counts[group] += 1
  }
}

// The groups that have a needer of the piece, and no holder.
pub fn groups_to_enter(groups: Groups, piece: Piece) -> Set<Int> {
  claim every group, uplink in groups.uplinks {
    if result.has(group) { must_cross(uplink, true, piece) }
  }

  groups.of_any(piece.needers.map(needer => needer.party)).difference(groups.of_any(piece.holders))
}

// The groups that have all of the piece's holders, and not all of its needers.
pub fn groups_to_leave(groups: Groups, piece: Piece) -> Set<Int> {
  claim every group, uplink in groups.uplinks {
    if result.has(group) { must_cross(uplink, false, piece) }
  }

  Set.of(groups.of_party[piece.holders[0]].filter(group => {
    members = groups.uplinks[group].members
    piece.holders.all(holder => members.has(holder))
      and piece.needers.any(needer => not members.has(needer.party))
  }))
}

fn rounds_to_handle(limits: Limits, sent: Int, received: Int) -> Int {
  claim every length: Int {
    if can_handle(limits, sent, received, length) { result <= length }
  }

  apart = max(rounds_to_carry(sent, limits.sends), rounds_to_carry(received, limits.receives))
  if limits.total is some(total) {
    max(apart, rounds_to_carry(sent + received, total))
  } else {
    apart
  }
}

// No piece has to cross where the limit is 0, since a network only has needs that can be met.
fn rounds_to_carry(count: Int, per_round: Size) -> Int {
  claim every length: Int {
    if length >= 0 and count <= per_round * length { result <= length }
  }

  if count == 0 { 0 } else { count.ceil_div(per_round) }
}
