// Any schedule at all, as the proofs of the lower bounds see it: just the transfers that take one
// of a network's pieces somewhere new. Only proofs use this.

import ./counting
import ./network { Needer, Network, Room }
import ./paths

// `piece` is an index in the network's list.
pub spec data Move { round: Int, from: Int, to: Int, piece: Int }

// The moves come in the `length` rounds that follow round `start`.
pub spec data Timing { start: Int, length: Size, moves: List<Move> }

// No schedule meets the network's needs in fewer rounds than this.
pub spec fn takes_at_least(network: Network, rounds: Int) -> Bool {
  every timing: Timing {
    if timing.solves(network) { timing.length >= rounds }
  }
}

pub spec fn Timing.solves(self, network: Network) -> Bool {
  @keeps_limits(network.room) and @follows_links(network) and @meets_needs(network)
}

pub spec fn Timing.keeps_limits(self, rooms: [Room]) -> Bool {
  (every move in @moves {
    @start < move.round <= @start + @length
      and 0 <= move.from < rooms.size
      and 0 <= move.to < rooms.size
  })
    and every round in @start + 1..=@start + @length {
      every party, room in rooms { fits(room, @sent(party, round), @received(party, round)) }
    }
}

pub spec fn fits(room: Room, sent: Int, received: Int) -> Bool {
  sent <= room.sends and received <= room.receives and sent + received <= room.total
}

pub spec fn Timing.sent(self, party: Int, round: Int) -> Int {
  @moves.count(move => move.round == round and move.from == party)
}

pub spec fn Timing.received(self, party: Int, round: Int) -> Int {
  @moves.count(move => move.round == round and move.to == party)
}

// Each move goes along a link, from a party that has the piece to one that gets it in no other way.
pub spec fn Timing.follows_links(self, network: Network) -> Bool {
  @moves.all_distinct(move => (move.to, move.piece)) and every move in @moves {
    0 <= move.piece < network.pieces.size
      and paths.leads(network.outgoing, move.from, move.to)
      and not network.pieces[move.piece].holders.has(move.to)
      and (network.pieces[move.piece].holders.has(move.from) or @supplies(move))
  }
}

// Whether an earlier move brings the piece to this one's sender.
pub spec fn Timing.supplies(self, move: Move) -> Bool {
  any earlier in @moves {
    earlier.to == move.from and earlier.piece == move.piece and earlier.round < move.round
  }
}

// That earlier move, if there is one.
pub spec fn Timing.supply_of(self, move: Move) -> Move {
  claim if @supplies(move) {
    @moves.has(result)
      and result.to == move.from
      and result.piece == move.piece
      and result.round < move.round
  }

  @moves.first_where(
    earlier => earlier.to == move.from
      and earlier.piece == move.piece
      and earlier.round < move.round
  ) else move
}

// The holder whose copy this move passes on.
pub spec fn Timing.source_of(self, move: Move) -> Int {
  decreases move.round - @start

  if move.round > @start and @supplies(move) { @source_of(@supply_of(move)) } else { move.from }
}

pub proof fn Timing.starts_at_holder(self, network: Network, move: Move) {
  decreases move.round - @start
  require @solves(network), @moves.has(move)
  claim network.pieces[move.piece].holders.has(@source_of(move))

  if @supplies(move) { @starts_at_holder(network, @supply_of(move)) }
}

pub spec fn Timing.meets_needs(self, network: Network) -> Bool {
  every index, piece in network.pieces {
    every needer in piece.needers {
      any move in @moves { move.piece == index and move.to == needer.party }
    }
  }
}

// A piece crosses one link in a round.
pub proof fn Timing.goes_link_by_link(self, network: Network, move: Move, start: Int) {
  decreases move.round - @start
  require @solves(network), @moves.has(move)
  require every other in @moves {
    if other.piece == move.piece { other.round > start }
  }

  claim paths.is_within(
    network.outgoing,
    network.pieces[move.piece].holders,
    move.to,
    move.round - start,
  )

  holders = network.pieces[move.piece].holders
  if @supplies(move) {
    earlier = @supply_of(move)
    @goes_link_by_link(network, earlier, start)
    paths.stays_within(
      network.outgoing,
      holders,
      move.from,
      earlier.round - start,
      move.round - start - 1,
    )
  }
}

// If a piece first moves after round `start`, it can't reach a needer sooner than its distance.
pub proof fn Timing.covers_distance(
  self,
  network: Network,
  move: Move,
  needer: Needer,
  start: Int,
) {
  require @solves(network), @moves.has(move)
  require network.pieces[move.piece].needers.has(needer), needer.party == move.to
  require every other in @moves {
    if other.piece == move.piece { other.round > start }
  }

  claim move.round >= start + needer.distance

  @goes_link_by_link(network, move, start)
  if move.round < start + needer.distance {
    paths.stays_within(
      network.outgoing,
      network.pieces[move.piece].holders,
      move.to,
      move.round - start,
      needer.distance - 1,
    )
  }
}

// What a party can send and receive in the rounds from `after + 1` to `until`.
pub proof fn Timing.fills_span(self, rooms: [Room], party: Int, after: Int, until: Int) {
  decreases until - after
  require @keeps_limits(rooms), 0 <= party < rooms.size, after <= until
  require rooms[party].sends >= 0, rooms[party].receives >= 0
  claim @moves.count(move => move.from == party and after < move.round <= until)
    <= rooms[party].sends * (until - after)
  claim @moves.count(move => move.to == party and after < move.round <= until)
    <= rooms[party].receives * (until - after)

  if after < until {
    @fills_span(rooms, party, after, until - 1)
    prove @sent(party, until) <= rooms[party].sends
      and @received(party, until) <= rooms[party].receives
  }
}

// Each need of the first `done` pieces takes a move of its own.
pub proof fn Timing.counts_needs(
  self,
  network: Network,
  is_counted: fn(Needer) -> Bool,
  is_match: fn(Move) -> Bool,
  done: Int,
) {
  require @solves(network), 0 <= done <= network.pieces.size
  require every move in @moves {
    every needer in network.pieces[move.piece].needers {
      if needer.party == move.to and is_counted(needer) { is_match(move) }
    }
  }

  claim network.pieces[..done].sum(piece => piece.needers.count(is_counted))
    <= @moves.count(move => is_match(move) and move.piece < done)

  if done > 0 {
    @counts_needs(network, is_counted, is_match, done - 1)
    counting.count_matches(
      network.pieces[done - 1].needers,
      is_counted,
      needer => needer.party,
      @moves,
      move => is_match(move) and move.piece == done - 1,
      move => move.to,
    )
  }
}
