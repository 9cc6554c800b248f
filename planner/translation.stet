// Turns any schedule for the caller's problem into a timing for its network, so that a lower bound
// for the network is one for the problem. Only proofs use this.

import ../spread { Problem, Transfer }
import ./counting
import ./network { Network }
import ./paths
import ./rules
import ./timing { Move, Timing, fits, takes_at_least }

pub proof fn keeps_bound(problem: Problem, network: Network, bound: Int) {
  require network.is_fair_to(problem), takes_at_least(network, bound)
  claim rules.is_lower_bound(problem, network.unreachable, bound)

  prove every rounds: List<List<Transfer>> {
    if rules.is_possible(problem, rounds)
        and rules.meets_or_names_needs(problem, rounds, network.unreachable) {
      rounds.size >= bound
    }
  } by {
    timing = Timing { start: 0, length: rounds.size, moves: new_arrivals(network, rounds) }
    translates_rounds(problem, network, rounds, rounds.size)
    prove every round in 1..=rounds.size {
      every party, room in network.room {
        fits(room, timing.sent(party, round), timing.received(party, round))
      }
    } by {
      moves_each_piece_once(network, timing, party, round)
    }
  }
}

// The transfers that take one of the network's pieces to a party for the first time.
spec fn new_arrivals(network: Network, rounds: [List<Transfer>]) -> List<Move> {
  last = rounds.last() else return []
  with_round(network, new_arrivals(network, rounds[..rounds.size - 1]), last, rounds.size)
}

spec fn with_round(
  network: Network,
  moves: List<Move>,
  transfers: [Transfer],
  round: Int,
) -> List<Move> {
  last = transfers.last() else return moves
  before = with_round(network, moves, transfers[..transfers.size - 1], round)
  piece = network.pieces.find_where(each => each.id == last.piece) else return before
  if has(network, before, last.to, piece) { return before }
  before + [Move { round, from: last.from, to: last.to, piece }]
}

spec fn has(network: Network, moves: [Move], party: Int, piece: Int) -> Bool {
  (network.pieces.get(piece) is some(known) and known.holders.has(party))
    or any move in moves { move.to == party and move.piece == piece }
}

spec fn is_among(network: Network, move: Move, transfers: [Transfer]) -> Bool {
  network.pieces.get(move.piece) is some(piece)
    and not piece.holders.has(move.to)
    and any transfer in transfers {
      transfer.from == move.from and transfer.to == move.to and transfer.piece == piece.id
    }
}

proof fn translates_round(network: Network, moves: List<Move>, transfers: [Transfer], round: Int) {
  decreases transfers.size
  require network.pieces.all_distinct(piece => piece.id),
    moves.all_distinct(move => (move.to, move.piece))

  spec after = with_round(network, moves, transfers, round)
  claim after.all_distinct(move => (move.to, move.piece))
  claim every move in moves { after.has(move) }
  claim every move in after {
    moves.has(move) or (move.round == round and is_among(network, move, transfers))
  }

  claim every transfer in transfers {
    every index, piece in network.pieces {
      if piece.id == transfer.piece { has(network, after, transfer.to, index) }
    }
  }

  if transfers.size > 0 {
    translates_round(network, moves, transfers[..transfers.size - 1], round)
  }
}

proof fn translates_rounds(
  problem: Problem,
  network: Network,
  rounds: [List<Transfer>],
  done: Int,
) {
  require network.is_fair_to(problem),
    rules.is_possible(problem, rounds),
    0 <= done <= rounds.size <= 1 << 56

  spec timing = Timing { start: 0, length: done, moves: new_arrivals(network, rounds[..done]) }
  claim timing.follows_links(network)
  claim every move in timing.moves { 1 <= move.round <= done }
  claim every index, piece in network.pieces {
    every party in 0..network.room.size {
      if rules.has(problem, rounds[..done], party, piece.id) {
        has(network, timing.moves, party, index)
      }
    }
  }

  claim every round in 1..=done {
    every party in 0..network.room.size {
      timing.sent(party, round) <= rounds[round - 1].count(each => each.from == party)
        and timing.received(party, round) <= rounds[round - 1].count(each => each.to == party)
    }
  }

  if done > 0 {
    translates_rounds(problem, network, rounds, done - 1)
    before = new_arrivals(network, rounds[..done - 1])
    transfers = rounds[done - 1]
    prove timing.moves == with_round(network, before, transfers, done)
    translates_round(network, before, transfers, done)
    prove every transfer in transfers {
      rules.can_pass(problem, transfer.from, transfer.to)
        and rules.has(problem, rounds[..done - 1], transfer.from, transfer.piece)
    }

    prove every move in timing.moves {
      if move.round == done {
        is_among(network, move, transfers)
          and has(network, before, move.from, move.piece)
          and move.from != move.to
      }
    }

    prove every round in 1..=done {
      every party in 0..network.room.size {
        timing.sent(party, round) <= rounds[round - 1].count(each => each.from == party)
          and timing.received(party, round) <= rounds[round - 1].count(each => each.to == party)
      }
    } by {
      adds_no_transfers(network, before, transfers, done, party, round)
    }
  }
}

proof fn adds_no_transfers(
  network: Network,
  moves: List<Move>,
  transfers: [Transfer],
  round: Int,
  party: Int,
  counted: Int,
) {
  decreases transfers.size

  spec after = with_round(network, moves, transfers, round)
  claim after.count(move => move.round == counted and move.from == party)
    <= moves.count(move => move.round == counted and move.from == party)
      + if counted == round { transfers.count(each => each.from == party) } else { 0 }
  claim after.count(move => move.round == counted and move.to == party)
    <= moves.count(move => move.round == counted and move.to == party)
      + if counted == round { transfers.count(each => each.to == party) } else { 0 }

  if transfers.size > 0 {
    adds_no_transfers(network, moves, transfers[..transfers.size - 1], round, party, counted)
  }
}

// A party receives each piece at most once, and sends it at most once along each link.
proof fn moves_each_piece_once(network: Network, timing: Timing, party: Int, round: Int) {
  require timing.follows_links(network), 0 <= party < network.room.size

  spec targets = network.outgoing.successors(party)
  claim timing.received(party, round) <= network.pieces.size
  claim timing.sent(party, round) <= targets.size * network.pieces.size

  pieces = range_list(0, network.pieces.size)
  link_count = targets.size
  pigeonhole_in_range(
    timing.moves.filter(move => move.round == round and move.to == party),
    move => move.piece,
    0,
    network.pieces.size,
  )
  prove every piece in pieces {
    timing.moves.count(move => move.round == round and move.from == party and move.piece == piece)
      <= link_count
  } by {
    pigeonhole(
      timing.moves.filter(
        move => move.round == round and move.from == party and move.piece == piece
      ),
      move => move.to,
      targets.map(target => Int(target)),
    )
  }

  prove every move in timing.moves { pieces[move.piece] == move.piece }
  counting.count_by_key(
    timing.moves,
    move => move.round == round and move.from == party,
    move => move.piece,
    pieces,
    _ => link_count,
  )
}
