// Why no schedule beats each of the bounds.

part of bounds

// Whether `length` rounds could be enough for a queue: the transfers whose bounds are `least` or
// more fit in the rounds from `least` on.
spec fn is_cleared(queue: [Int], per_round: Int, length: Int) -> Bool {
  per_round >= 0 and every least in queue {
    queue.count(rounds => rounds >= least) <= per_round * max(length - least + 1, 0)
  }
}

spec fn is_only_supplier(network: Network, supplier: Int, party: Int) -> Bool {
  0 <= party < network.room.size
    and network.incoming.successors(party) is [only]
    and only == supplier
}

// The queues have the distances of these pieces' needers, and of `more`.
spec fn are_queued(
  network: Network,
  to_receive: [List<Int>],
  to_send: [List<Int>],
  pieces: [Piece],
  more: [Needer],
) -> Bool {
  to_receive.size == network.room.size
    and to_send.size == network.room.size
    and every party in 0..network.room.size {
      every least: Int {
        to_receive[party].count(rounds => rounds >= least)
            == pieces.sum(
              piece => piece.needers.count(
                needer => needer.party == party and needer.distance >= least
              )
            ) + more.count(needer => needer.party == party and needer.distance >= least)
          and to_send[party].count(rounds => rounds >= least)
            == pieces.sum(
              piece => piece.needers.count(
                needer => is_only_supplier(network, party, needer.party)
                  and needer.distance >= least
              )
            )
              + more.count(
                needer => is_only_supplier(network, party, needer.party)
                  and needer.distance >= least
              )
      }
    }
}

proof fn clears_arrivals(
  network: Network,
  timing: Timing,
  to_receive: [List<Int>],
  to_send: [List<Int>],
  party: Int,
) {
  require timing.solves(network), 0 <= party < network.room.size
  require are_queued(network, to_receive, to_send, network.pieces, [])
  claim is_cleared(to_receive[party], network.room[party].receives, timing.length)
  claim is_cleared(to_send[party], network.room[party].sends, timing.length)

  prove every move in timing.moves {
    every needer in network.pieces[move.piece].needers {
      if needer.party == move.to { move.round >= timing.start + needer.distance }
    }
  } by {
    timing.covers_distance(network, move, needer, timing.start)
  }

  end = timing.start + timing.length
  prove every least in to_receive[party] {
    to_receive[party].count(rounds => rounds >= least)
      <= network.room[party].receives * max(timing.length - least + 1, 0)
  } by {
    after = min(timing.start + least - 1, end)
    timing.fills_span(network.room, party, after, end)
    timing.counts_needs(
      network,
      needer => needer.party == party and needer.distance >= least,
      move => move.to == party and after < move.round <= end,
      network.pieces.size,
    )
  }

  prove every least in to_send[party] {
    to_send[party].count(rounds => rounds >= least)
      <= network.room[party].sends * max(timing.length - least + 1, 0)
  } by {
    after = min(timing.start + least - 1, end)
    timing.fills_span(network.room, party, after, end)
    timing.counts_needs(
      network,
      needer => is_only_supplier(network, party, needer.party) and needer.distance >= least,
      move => move.from == party and after < move.round <= end,
      network.pieces.size,
    )
  }
}
