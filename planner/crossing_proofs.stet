// Why no schedule beats the bound that comes from the uplinks. A timing knows nothing of groups, so
// this goes straight to the caller's own problem.

part of crossings

// The far side of a group's edge has a needer of the piece, and no holder.
spec fn must_cross(uplink: Uplink, is_inward: Bool, piece: Piece) -> Bool {
  (every holder in piece.holders { uplink.members.has(holder) != is_inward })
    and any needer in piece.needers { uplink.members.has(needer.party) == is_inward }
}

// Whether `length` rounds have room for this many transfers.
spec fn can_handle(limits: Limits, sent: Int, received: Int, length: Int) -> Bool {
  if limits.total is some(total) and sent + received > total * length { return false }
  length >= 0 and sent <= limits.sends * length and received <= limits.receives * length
}

spec fn is_cleared(network: Network, uplink: Uplink, length: Int) -> Bool {
  can_handle(
    uplink.limits,
    network.pieces.count(piece => must_cross(uplink, false, piece)),
    network.pieces.count(piece => must_cross(uplink, true, piece)),
    length,
  )
}

// In fewer rounds than this, some uplink has no room for the pieces that must cross it.
pub spec fn uplinks_take_at_least(network: Network, rounds: Int) -> Bool {
  every length: Int {
    if length >= 0 and network.groups.uplinks.all(uplink => is_cleared(network, uplink, length)) {
      rounds <= length
    }
  }
}

pub proof fn keeps_bound(problem: Problem, network: Network, bound: Int) {
  require network.is_fair_to(problem), uplinks_take_at_least(network, bound)
  claim rules.is_lower_bound(problem, network.unreachable, bound)

  prove every rounds: List<List<Transfer>> {
    every uplink in network.groups.uplinks {
      if solves(problem, network, rounds) { is_cleared(network, uplink, rounds.size) }
    }
  } by {
    if problem.groups.first_where(group => uplink.stands_for(group)) is some(group) {
      carries_each_piece(problem, network, uplink, group, true, rounds)
      carries_each_piece(problem, network, uplink, group, false, rounds)
      fills_rounds(problem, group, rounds, rounds.size)
    }
  }
}

spec fn solves(problem: Problem, network: Network, rounds: [List<Transfer>]) -> Bool {
  rules.is_possible(problem, rounds)
    and rules.meets_or_names_needs(problem, rounds, network.unreachable)
}

spec fn crosses(group: Group, is_inward: Bool, transfer: Transfer) -> Bool {
  if is_inward {
    rules.leaves(group, transfer.to, transfer.from)
  } else {
    rules.leaves(group, transfer.from, transfer.to)
  }
}

spec fn load(group: Group, is_inward: Bool, rounds: [List<Transfer>]) -> Int {
  rounds.sum(round => round.count(transfer => crosses(group, is_inward, transfer)))
}

spec fn carries(group: Group, is_inward: Bool, round: [Transfer], piece: Int) -> Bool {
  any transfer in round {
    crosses(group, is_inward, transfer) and transfer.piece == piece
  }
}

spec fn has_crossed(group: Group, is_inward: Bool, rounds: [List<Transfer>], piece: Int) -> Bool {
  any round in rounds { carries(group, is_inward, round, piece) }
}

proof fn fills_rounds(problem: Problem, group: Group, rounds: [List<Transfer>], done: Int) {
  require rules.keeps_limits(problem, rounds), problem.groups.has(group), 0 <= done <= rounds.size
  claim can_handle(
    group.limits,
    load(group, false, rounds[..done]),
    load(group, true, rounds[..done]),
    done,
  )

  if done > 0 {
    fills_rounds(problem, group, rounds, done - 1)
    last = rounds[done - 1]
    prove rules.allows(
      group.limits,
      last.count(transfer => crosses(group, false, transfer)),
      last.count(transfer => crosses(group, true, transfer)),
    )
  }
}

// Each piece that must cross takes a transfer of its own.
proof fn carries_each_piece(
  problem: Problem,
  network: Network,
  uplink: Uplink,
  group: Group,
  is_inward: Bool,
  rounds: [List<Transfer>],
) {
  require network.is_fair_to(problem), uplink.stands_for(group), solves(problem, network, rounds)
  claim network.pieces.count(piece => must_cross(uplink, is_inward, piece))
    <= load(group, is_inward, rounds)

  prove every piece in network.pieces {
    if must_cross(uplink, is_inward, piece) { has_crossed(group, is_inward, rounds, piece.id) }
  } by {
    gets_there_by_crossing(problem, group, is_inward, rounds, piece.id, rounds.size)
  }

  counts_crossed(network.pieces, group, is_inward, rounds, rounds.size)
}

proof fn gets_there_by_crossing(
  problem: Problem,
  group: Group,
  is_inward: Bool,
  rounds: [List<Transfer>],
  piece: Int,
  done: Int,
) {
  require rules.sends_in_turn(problem, rounds), 0 <= done <= rounds.size
  require every party: Int {
    if rules.starts_with(problem, party, piece) { group.members.has(party) != is_inward }
  }

  claim every party: Int {
    if group.members.has(party) == is_inward and rules.has(problem, rounds[..done], party, piece) {
      has_crossed(group, is_inward, rounds[..done], piece)
    }
  }

  if done > 0 {
    gets_there_by_crossing(problem, group, is_inward, rounds, piece, done - 1)
  }
}

proof fn counts_crossed(
  pieces: [Piece],
  group: Group,
  is_inward: Bool,
  rounds: [List<Transfer>],
  done: Int,
) {
  require pieces.all_distinct(piece => piece.id), 0 <= done <= rounds.size
  claim pieces.count(piece => has_crossed(group, is_inward, rounds[..done], piece.id))
    <= load(group, is_inward, rounds[..done])

  if done > 0 {
    counts_crossed(pieces, group, is_inward, rounds, done - 1)
    last = rounds[done - 1]
    counting.count_matches(
      pieces,
      piece => carries(group, is_inward, last, piece.id),
      piece => piece.id,
      last,
      transfer => crosses(group, is_inward, transfer),
      transfer => transfer.piece,
    )
  }
}
