// Works out a number of rounds that no schedule can beat.

part doubling_proofs, queue_proofs

import ./counting
import ./network { Needer, Network, Piece, Room }
import ./timing { Move, Timing, takes_at_least }

pub fn lower_bound(network: Network) -> Int {
  claim takes_at_least(network, result)

  doubling = Doubling.new(network)
  alone = List.filled_by(network.pieces.size, index => piece_bound(network, doubling, index))
  together = joint_bound(network, doubling)
  max(max(alone.max() else 0, together), max(release_bound(network, alone), arrival_bound(network)))
}

// The rounds that one piece takes from its first transfer on, even with the network to itself.
fn piece_bound(network: Network, doubling: Doubling, index: Size) -> Int {
  proved require doubling.is_for(network.room), index < network.pieces.size
  claim piece_takes_at_least(network, index, result)

  piece = network.pieces[index]
  farthest = piece.needers.max_by(needer => needer.distance) else panic("a piece has a needer")
  doublings = doubling.rounds(network, piece.holders, piece.needers.size)
  proof bounds_piece(network, index, farthest, doublings)
  max(farthest.distance, doublings)
}

// The rounds that it would take to meet every need if any piece would do.
fn joint_bound(network: Network, doubling: Doubling) -> Int {
  proved require doubling.is_for(network.room)
  claim takes_at_least(network, result)

  var holders = Set<Int>()
  for at, piece in network.pieces {
    invariant every done in network.pieces[..at] {
      every holder in done.holders { holders.has(holder) }
    }

    invariant every holder in holders { 0 <= holder < network.room.size }

    holders.extend(piece.holders)
  }

  need_count = network.pieces.sum(piece => piece.needers.size)
  senders = holders.keys()
  rounds = doubling.rounds(network, senders, need_count)
  proof bounds_all_pieces(network, senders, rounds)
  rounds
}

// The parties in order of how much they can send, and the most transfers that fit in any round.
type Doubling { fastest_first: List<Int>, most_per_round: Int }

fn Doubling.new(network: Network) -> Doubling {
  claim result.is_for(network.room)

  parties = List.filled_by(network.party_count(), party => Int(party))
  Doubling {
    fastest_first: parties.sorted_by(party => -network.room[party].sends),
    most_per_round: min(
      network.room.sum(room => room.receives),
      network.room.sum(room => room.total) / 2,
    ),
  }
}

// The rounds that it would take to make this many transfers if everybody were linked, and each
// transfer made a sender of the fastest party that wasn't one yet.
fn Doubling.rounds(self, network: Network, holders: [Int], transfer_count: Int) -> Int {
  proved require @is_for(network.room), every holder in holders { 0 <= holder < network.room.size }
  claim spreading_takes_at_least(network.room, holders, transfer_count, result)

  is_holder = Set.of(holders)
  recruits = @fastest_first.filter(party => not is_holder.has(party))
  prove are_recruits(network.room, holders, recruits)
  var capacity = holders.sum(holder => network.room[holder].sends), made = 0, rounds = 0
  while made < transfer_count {
    invariant made >= 0, rounds >= 0
    invariant capacity
      == most_sent(network.room, holders)
        + most_sent(network.room, recruits[..min(made, recruits.size)])
    invariant spreading_takes_at_least(network.room, holders, transfer_count, rounds)
    invariant spreading_makes_at_most(network.room, holders, rounds, made)

    in_round = min(capacity, @most_per_round)
    if in_round == 0 { panic("a network only has needs that can be met") }
    proof bounds_next_round(network, holders, recruits, rounds, made, in_round)
    for at in made..min(made + in_round, recruits.size) {
      invariant capacity
        == most_sent(network.room, holders)
          + most_sent(network.room, recruits[..min(at, recruits.size)])

      capacity += network.room[recruits[at]].sends
    }

    made += in_round
    rounds += 1
  }

  rounds
}

// A piece with one holder can't start to spread until that holder has had a turn to send it.
// `alone` is each piece's bound if it could start at once.
fn release_bound(network: Network, alone: [Int]) -> Int {
  proved require are_piece_bounds(network, alone)
  claim takes_at_least(network, result)

  var queues = List.filled(network.party_count(), List<Int>())
  for index, piece in network.pieces {
    invariant are_releases(network, alone, queues, index)

    if piece.holders is [holder] { queues[holder].push(alone[index]) }
  }

  prove every timing: Timing {
    every party, room in network.room {
      if timing.solves(network) { is_cleared(queues[party], room.sends, timing.length) }
    }
  } by {
    clears_releases(network, timing, alone, queues, party)
  }

  slowest_queue(queues, party => network.room[party].sends)
}

// A piece can't arrive sooner than its distance allows, and then has to wait for the needer to have
// room. If only one neighbor can send to the needer, it has to wait for that one too.
fn arrival_bound(network: Network) -> Int {
  claim takes_at_least(network, result)

  var to_receive = List.filled(network.party_count(), List<Int>())
  var to_send = List.filled(network.party_count(), List<Int>())
  for index, piece in network.pieces {
    invariant are_queued(network, to_receive, to_send, network.pieces[..index], [])

    for at, needer in piece.needers {
      invariant are_queued(
        network,
        to_receive,
        to_send,
        network.pieces[..index],
        piece.needers[..at],
      )

      to_receive[needer.party].push(needer.distance)
      if network.incoming.successors(needer.party) is [supplier] {
        to_send[supplier].push(needer.distance)
      }
    }
  }

  prove every timing: Timing {
    every party, room in network.room {
      if timing.solves(network) {
        is_cleared(to_receive[party], room.receives, timing.length)
          and is_cleared(to_send[party], room.sends, timing.length)
      }
    }
  } by {
    clears_arrivals(network, timing, to_receive, to_send, party)
  }

  max(
    slowest_queue(to_receive, party => network.room[party].receives),
    slowest_queue(to_send, party => network.room[party].sends),
  )
}

// Each party has a queue of transfers, each with a bound of its own. Of any n of them, one comes at
// least (n - 1) / per_round rounds later than the least of their bounds.
fn slowest_queue(take queues: List<List<Int>>, per_round: fn(Int) -> Int) -> Int {
  claim every length: Size {
    if every party, queue in old queues { is_cleared(queue, per_round(party), length) } {
      result <= length
    }
  }

  var bound = 0
  for party, queue in take queues { bound = max(bound, queue_bound(queue, per_round(party))) }
  bound
}

fn queue_bound(take queue: List<Int>, per_round: Int) -> Int {
  claim every length: Size {
    if is_cleared(old queue, per_round, length) { result <= length }
  }

  queue.sort_by(rounds => -rounds)
  var bound = 0
  for ahead, rounds in queue {
    prove queue[..ahead + 1].count(other => other >= rounds) == ahead + 1
    bound = max(bound, rounds + ahead / per_round)
  }

  bound
}
