// Finds the pieces that have to cross each group's edge, and the rounds that those take.

import ../spread { Limits }
import ./groups { Groups }
import ./network { Network, Piece }

// The rounds that the busiest uplink needs.
pub fn lower_bound(network: Network) -> Int {
  groups = network.groups
  if groups.is_empty() { return 0 }

  var entering = List.filled(groups.uplinks.size, 0), leaving = List.filled(groups.uplinks.size, 0)
  for piece in network.pieces {
    for group in groups_to_enter(groups, piece) { entering[group] += 1 }
    for group in groups_to_leave(groups, piece) { leaving[group] += 1 }
  }

  var bound = 0
  for group, uplink in groups.uplinks {
    bound = max(bound, rounds_to_handle(uplink.limits, leaving[group], entering[group]))
  }

  bound
}

// The groups that have a needer of the piece, and no holder.
pub fn groups_to_enter(groups: Groups, piece: Piece) -> Set<Int> {
  var found = Set<Int>()
  for needer in piece.needers { found.extend(groups.of_party[needer.party]) }
  for holder in piece.holders {
    for group in groups.of_party[holder] { _ = found.swap_remove(group) }
  }

  found
}

// The groups that have all of the piece's holders, and not all of its needers.
pub fn groups_to_leave(groups: Groups, piece: Piece) -> Set<Int> {
  Set.of(groups.of_party[piece.holders[0]].filter(group => {
    members = groups.uplinks[group].members
    piece.holders.all(holder => members.has(holder))
      and piece.needers.any(needer => not members.has(needer.party))
  }))
}

fn rounds_to_handle(limits: Limits, sent: Int, received: Int) -> Int {
  apart = max(rounds_to_carry(sent, limits.sends), rounds_to_carry(received, limits.receives))
  if limits.total is some(total) {
    max(apart, rounds_to_carry(sent + received, total))
  } else {
    apart
  }
}

// No piece has to cross where the limit is 0, since a network only has needs that can be met.
fn rounds_to_carry(count: Int, per_round: Size) -> Int {
  if count == 0 { 0 } else { count.ceil_div(per_round) }
}
