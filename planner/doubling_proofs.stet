// Why no schedule beats the bounds that come from distances and doubling.

part of bounds

spec fn first_moves_after(timing: Timing, index: Int, start: Int) -> Bool {
  timing.start <= start <= timing.start + timing.length and every move in timing.moves {
    if move.piece == index { move.round > start }
  }
}

// However late a piece first moves, the schedule has this many rounds from there on.
spec fn piece_takes_at_least(network: Network, index: Int, rounds: Int) -> Bool {
  takes_at_least(network, rounds) and every timing: Timing {
    every start in timing.start..=timing.start + timing.length {
      if timing.solves(network) and first_moves_after(timing, index, start) {
        start + rounds <= timing.start + timing.length
      }
    }
  }
}

// The limits are kept, and each sender is a holder or has received something. Links don't matter.
spec fn is_spreading(rooms: [Room], holders: [Int], timing: Timing) -> Bool {
  timing.keeps_limits(rooms) and every move in timing.moves {
    holders.has(move.from) or has_received(timing, move.from, move.round - 1)
  }
}

spec fn has_received(timing: Timing, party: Int, until: Int) -> Bool {
  any move in timing.moves { move.to == party and move.round <= until }
}

spec fn spreading_takes_at_least(
  rooms: [Room],
  holders: [Int],
  move_count: Int,
  rounds: Int,
) -> Bool {
  every timing: Timing {
    if is_spreading(rooms, holders, timing) and timing.moves.size >= move_count {
      timing.length >= rounds
    }
  }
}

spec fn spreading_makes_at_most(
  rooms: [Room],
  holders: [Int],
  rounds: Int,
  move_count: Int,
) -> Bool {
  every timing: Timing {
    if is_spreading(rooms, holders, timing) {
      timing.moves.count(move => move.round <= timing.start + rounds) <= move_count
    }
  }
}

spec fn sends_of(rooms: [Room], party: Int) -> Int { rooms.get(party)?.sends else 0 }

spec fn most_sent(rooms: [Room], parties: [Int]) -> Int {
  parties.sum(party => sends_of(rooms, party))
}

spec fn is_fastest_first(rooms: [Room], parties: [Int]) -> Bool {
  every later in 0..parties.size {
    every earlier in 0..later {
      sends_of(rooms, parties[earlier]) >= sends_of(rooms, parties[later])
    }
  }
}

// The recruits are all who aren't holders, once each, with the fastest first.
spec fn are_recruits(rooms: [Room], holders: [Int], recruits: [Int]) -> Bool {
  is_fastest_first(rooms, recruits)
    and recruits.all_distinct(party => party)
    and (every party in recruits { 0 <= party < rooms.size })
    and every party in 0..rooms.size { holders.has(party) or recruits.has(party) }
}

spec fn most_in_round(rooms: [Room]) -> Int {
  min(rooms.sum(room => room.receives), rooms.sum(room => room.total) / 2)
}

spec fn Doubling.is_for(self, rooms: [Room]) -> Bool {
  are_recruits(rooms, [], @fastest_first) and @most_per_round == most_in_round(rooms)
}

proof fn bounds_piece(network: Network, index: Int, needer: Needer, doublings: Int) {
  require 0 <= index < network.pieces.size, network.pieces[index].needers.has(needer)
  require spreading_takes_at_least(
    network.room,
    network.pieces[index].holders,
    network.pieces[index].needers.size,
    doublings,
  )
  claim piece_takes_at_least(network, index, max(needer.distance, doublings))

  prove every timing: Timing {
    every start in timing.start..=timing.start + timing.length {
      if timing.solves(network) and first_moves_after(timing, index, start) {
        start + max(needer.distance, doublings) <= timing.start + timing.length
      }
    }
  } by {
    if timing.moves.first_where(move => move.piece == index and move.to == needer.party)
        is some(move) {
      timing.covers_distance(network, move, needer, start)
    }

    spreads_alone(network, timing, index, start)
  }

  prove every timing: Timing {
    if timing.solves(network) { first_moves_after(timing, index, timing.start) }
  }
}

// One piece's moves make a spreading of their own.
proof fn spreads_alone(network: Network, timing: Timing, index: Int, start: Int) {
  require timing.solves(network),
    0 <= index < network.pieces.size,
    first_moves_after(timing, index, start)

  spec piece = network.pieces[index]
  spec alone = Timing {
    start,
    length: timing.start + timing.length - start,
    moves: timing.moves.filter(move => move.piece == index),
  }

  claim is_spreading(network.room, piece.holders, alone), alone.moves.size >= piece.needers.size

  counting.count_matches(
    piece.needers,
    _ => true,
    needer => needer.party,
    timing.moves,
    move => move.piece == index,
    move => move.to,
  )
  prove every round in start + 1..=start + alone.length {
    every party in 0..network.room.size {
      alone.sent(party, round) <= timing.sent(party, round)
        and alone.received(party, round) <= timing.received(party, round)
    }
  }
}

proof fn bounds_all_pieces(network: Network, holders: [Int], rounds: Int) {
  require every piece in network.pieces {
    every holder in piece.holders { holders.has(holder) }
  }

  require spreading_takes_at_least(
    network.room,
    holders,
    network.pieces.sum(piece => piece.needers.size),
    rounds,
  )
  claim takes_at_least(network, rounds)

  prove every timing: Timing {
    if timing.solves(network) { timing.length >= rounds }
  } by {
    timing.counts_needs(network, _ => true, _ => true, network.pieces.size)
  }
}

// After at most `made` moves, the best senders are the holders and the first `made` recruits.
proof fn bounds_next_round(
  network: Network,
  holders: [Int],
  recruits: [Int],
  rounds: Int,
  made: Int,
  in_round: Int,
) {
  require are_recruits(network.room, holders, recruits), made >= 0, rounds >= 0
  require spreading_makes_at_most(network.room, holders, rounds, made)
  require in_round == min(
    most_sent(network.room, holders)
      + most_sent(network.room, recruits[..min(made, recruits.size)]),
    most_in_round(network.room),
  )

  claim in_round >= 0, spreading_makes_at_most(network.room, holders, rounds + 1, made + in_round)

  prove every timing: Timing {
    if is_spreading(network.room, holders, timing) {
      timing.moves.count(move => move.round <= timing.start + rounds + 1) <= made + in_round
    }
  } by {
    round = timing.start + rounds + 1
    limits_senders(network, timing, holders, recruits, round, made)
    limits_round(network, timing, round)
  }
}

proof fn limits_senders(
  network: Network,
  timing: Timing,
  holders: [Int],
  recruits: [Int],
  round: Int,
  made: Int,
) {
  require are_recruits(network.room, holders, recruits), is_spreading(network.room, holders, timing)
  require timing.moves.count(move => move.round <= round - 1) <= made
  claim timing.moves.count(move => move.round == round)
    <= most_sent(network.room, holders)
      + most_sent(network.room, recruits[..min(made, recruits.size)])

  senders = recruits.filter(party => has_received(timing, party, round - 1))
  counting.count_matches(
    recruits,
    party => has_received(timing, party, round - 1),
    party => party,
    timing.moves,
    move => move.round <= round - 1,
    move => move.to,
  )
  first_are_fastest(
    network,
    recruits,
    party => has_received(timing, party, round - 1),
    min(made, recruits.size),
  )
  prove every party in holders + senders {
    timing.sent(party, round) <= sends_of(network.room, party)
  }

  counting.count_by_key(
    timing.moves,
    move => move.round == round,
    move => move.from,
    holders + senders,
    party => sends_of(network.room, party),
  )
}

// No choice of at most `most` parties can send more than the first `most` can.
proof fn first_are_fastest(
  network: Network,
  parties: [Int],
  is_chosen: fn(Int) -> Bool,
  most: Int,
) {
  decreases parties.size
  require is_fastest_first(network.room, parties), parties.count(is_chosen) <= most <= parties.size
  claim most_sent(network.room, parties.filter(is_chosen))
    <= most_sent(network.room, parties[..most])

  if most < parties.size {
    last = parties.size - 1
    first_are_fastest(
      network,
      parties[..last],
      is_chosen,
      if is_chosen(parties[last]) { most - 1 } else { most },
    )
  }
}

// Each move takes a receiver's room, and some of two parties' totals.
proof fn limits_round(network: Network, timing: Timing, round: Int) {
  require timing.keeps_limits(network.room)
  claim timing.moves.count(move => move.round == round) <= most_in_round(network.room)

  limits_first_parties(network, timing, round, network.room.size)
}

proof fn limits_first_parties(network: Network, timing: Timing, round: Int, done: Int) {
  require timing.keeps_limits(network.room), 0 <= done <= network.room.size

  spec sent = timing.moves.count(move => move.round == round and move.from < done)
  spec received = timing.moves.count(move => move.round == round and move.to < done)
  claim received <= network.room[..done].sum(room => room.receives)
  claim sent + received <= network.room[..done].sum(room => room.total)

  if done > 0 {
    limits_first_parties(network, timing, round, done - 1)
    prove timing.received(done - 1, round) <= network.room[done - 1].receives
  }
}
