// Why no schedule beats the bounds that come from a party's queue of transfers.

part of bounds

// Whether `length` rounds could be enough for a queue: the transfers whose bounds are `least` or
// more fit in the rounds from `least` on.
spec fn is_cleared(queue: [Int], per_round: Int, length: Int) -> Bool {
  per_round >= 0 and every least in queue {
    queue.count(rounds => rounds >= least) <= per_round * max(length - least + 1, 0)
  }
}

spec fn is_only_supplier(network: Network, supplier: Int, party: Int) -> Bool {
  0 <= party < network.room.size
    and network.incoming.successors(party) is [only]
    and only == supplier
}

// The queues have the distances of these pieces' needers, and of `more`.
spec fn are_queued(
  network: Network,
  to_receive: [List<Int>],
  to_send: [List<Int>],
  pieces: [Piece],
  more: [Needer],
) -> Bool {
  to_receive.size == network.room.size
    and to_send.size == network.room.size
    and every party in 0..network.room.size {
      every least: Int {
        to_receive[party].count(rounds => rounds >= least)
            == pieces.sum(
              piece => piece.needers.count(
                needer => needer.party == party and needer.distance >= least
              )
            ) + more.count(needer => needer.party == party and needer.distance >= least)
          and to_send[party].count(rounds => rounds >= least)
            == pieces.sum(
              piece => piece.needers.count(
                needer => is_only_supplier(network, party, needer.party)
                  and needer.distance >= least
              )
            )
              + more.count(
                needer => is_only_supplier(network, party, needer.party)
                  and needer.distance >= least
              )
      }
    }
}

proof fn clears_arrivals(
  network: Network,
  timing: Timing,
  to_receive: [List<Int>],
  to_send: [List<Int>],
  party: Int,
) {
  require timing.solves(network), 0 <= party < network.room.size
  require are_queued(network, to_receive, to_send, network.pieces, [])
  claim is_cleared(to_receive[party], network.room[party].receives, timing.length)
  claim is_cleared(to_send[party], network.room[party].sends, timing.length)

  prove every move in timing.moves {
    every needer in network.pieces[move.piece].needers {
      if needer.party == move.to { move.round >= timing.start + needer.distance }
    }
  } by {
    timing.covers_distance(network, move, needer, timing.start)
  }

  end = timing.start + timing.length
  prove every least in to_receive[party] {
    to_receive[party].count(rounds => rounds >= least)
      <= network.room[party].receives * max(timing.length - least + 1, 0)
  } by {
    after = min(timing.start + least - 1, end)
    timing.fills_span(network.room, party, after, end)
    timing.counts_needs(
      network,
      needer => needer.party == party and needer.distance >= least,
      move => move.to == party and after < move.round <= end,
      network.pieces.size,
    )
  }

  prove every least in to_send[party] {
    to_send[party].count(rounds => rounds >= least)
      <= network.room[party].sends * max(timing.length - least + 1, 0)
  } by {
    after = min(timing.start + least - 1, end)
    timing.fills_span(network.room, party, after, end)
    timing.counts_needs(
      network,
      needer => is_only_supplier(network, party, needer.party) and needer.distance >= least,
      move => move.from == party and after < move.round <= end,
      network.pieces.size,
    )
  }
}

spec fn are_piece_bounds(network: Network, alone: [Int]) -> Bool {
  alone.size == network.pieces.size
    and every index, rounds in alone { piece_takes_at_least(network, index, rounds) }
}

// Whether a piece has just this holder, and takes `least` rounds or more.
spec fn waits_for(network: Network, alone: [Int], index: Int, party: Int, least: Int) -> Bool {
  network.pieces.get(index)?.holders is some([holder])
    and holder == party
    and alone.get(index) is some(rounds)
    and rounds >= least
}

// The queues have the bounds of the first `done` pieces.
spec fn are_releases(network: Network, alone: [Int], queues: [List<Int>], done: Int) -> Bool {
  queues.size == network.room.size and every party, queue in queues {
    every least: Int {
      queue.count(rounds => rounds >= least)
        == range_list(0, done).count(index => waits_for(network, alone, index, party, least))
    }
  }
}

proof fn clears_releases(
  network: Network,
  timing: Timing,
  alone: [Int],
  queues: [List<Int>],
  party: Int,
) {
  require timing.solves(network), 0 <= party < network.room.size
  require are_piece_bounds(network, alone),
    are_releases(network, alone, queues, network.pieces.size)
  claim is_cleared(queues[party], network.room[party].sends, timing.length)

  indexes = range_list(0, network.pieces.size)
  prove every least in queues[party] {
    queues[party].count(rounds => rounds >= least)
      <= network.room[party].sends * max(timing.length - least + 1, 0)
  } by {
    until = timing.start + max(timing.length - least + 1, 0)
    prove every index in indexes {
      if waits_for(network, alone, index, party, least) {
        any move in timing.moves {
          move.from == party and timing.start < move.round <= until and move.piece == index
        }
      }
    } by {
      leaves_in_time(network, timing, index, alone[index])
    }

    timing.fills_span(network.room, party, timing.start, until)
    counting.count_matches(
      indexes,
      index => waits_for(network, alone, index, party, least),
      index => index,
      timing.moves,
      move => move.from == party and timing.start < move.round <= until,
      move => move.piece,
    )
  }
}

// A piece's first move comes from a holder, and leaves time for the rounds that the piece takes.
proof fn leaves_in_time(network: Network, timing: Timing, index: Int, rounds: Int) {
  require timing.solves(network),
    0 <= index < network.pieces.size,
    piece_takes_at_least(network, index, rounds)
  claim any move in timing.moves {
    move.piece == index
      and network.pieces[index].holders.has(move.from)
      and move.round - 1 + rounds <= timing.start + timing.length
  }

  prove any move in timing.moves {
    move.piece == index and move.to == network.pieces[index].needers[0].party
  }

  if timing.moves.first_where(move => move.piece == index) is some(move) {
    first = first_move(timing, move)
    prove first_moves_after(timing, index, first.round - 1)
  }
}

spec fn first_move(timing: Timing, move: Move) -> Move {
  decreases move.round - timing.start
  claim result.piece == move.piece, if timing.moves.has(move) { timing.moves.has(result) }
  claim every other in timing.moves {
    if other.piece == move.piece and other.round > timing.start { other.round >= result.round }
  }

  earlier = timing.moves.first_where(
    other => other.piece == move.piece and timing.start < other.round < move.round
  ) else return move
  first_move(timing, earlier)
}
