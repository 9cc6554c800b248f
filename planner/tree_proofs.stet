// Why no schedule is shorter than a tree's. From the leaves up, every schedule that ends in time
// does each duty by its deadline, and sends no piece up to a parent sooner than the best offer.
// Rounds are counted from the timing's start.

part of trees

spec fn Forest.is_in_order(self) -> Bool {
  @order.all_distinct(party => party) and every party in @order { 0 <= party < @nodes.size }
}

// Every schedule for the network is one for the forest, once the moves that it wastes are left out.
spec fn Forest.stands_for(self, network: Network) -> Bool {
  @is_in_order() and every timing: Timing {
    if timing.solves(network) { @is_served(trimmed(network, timing), timing.length) }
  }
}

// A schedule that meets the forest's needs by `last_round`, along its links and within its limits.
spec fn Forest.is_served(self, timing: Timing, last_round: Int) -> Bool {
  timing.length <= last_round
    and timing.moves.all_distinct(move => move.to)
    and (every move in timing.moves { timing.start < move.round <= timing.start + timing.length })
    and every place in 0..@order.size { @is_served_at(timing, place) }
}

spec fn Forest.is_served_at(self, timing: Timing, place: Int) -> Bool {
  party = @order.get(place) else return false
  node = @nodes.get(party) else return false
  end = timing.start + timing.length
  node.sends >= 0
    and (not node.is_needer or node.is_holder or any move in timing.moves { move.to == party })
    and (every move in timing.moves {
      if move.to == party { not node.is_holder and @is_way_in(place, move.from) }
    })
    and (every move in timing.moves {
      if move.from == party { node.is_holder or timing.supplies(move) }
    })
    and (every move in timing.moves {
      if move.to == party {
        every back in timing.moves { not (back.from == party and back.to == move.from) }
      }
    })
    and every after in timing.start..=end {
      every until in after..=end {
        sent_in(timing, party, after, until) <= node.sends * (until - after)
      }
    }
}

spec fn sent_in(timing: Timing, party: Int, after: Int, until: Int) -> Int {
  timing.moves.count(move => move.from == party and after < move.round <= until)
}

spec fn Forest.is_way_in(self, place: Int, from: Int) -> Bool {
  party = @order.get(place) else return false
  node = @nodes.get(party) else return false
  (node.parent == some(from) and node.can_receive_from_parent)
    or (@order[place + 1..].has(from) and @sends_up(from, party))
}

spec fn Forest.sends_up(self, child: Int, parent: Int) -> Bool {
  @nodes.get(child) is some(node) and node.parent == some(parent) and node.can_send_to_parent
}

spec fn Forest.includes(self, way: Way) -> Bool {
  any place, party in @order { party == way.1 and @is_way_in(place, way.0) }
}

spec fn Forest.is_true_at(self, network: Network, place: Int) -> Bool {
  party = @order.get(place) else return false
  node = @nodes.get(party) else return false
  [piece] = network.pieces else return false
  network.room.get(party)?.sends == some(node.sends)
    and node.is_holder == piece.holders.has(party)
    and (not node.is_needer or piece.needers.any(needer => needer.party == party))
}

proof fn Forest.serves_as(self, network: Network, ways: [Way]) {
  require network.pieces.size == 1, ways.all(way => @includes(way)), @is_in_order()
  require helpful.are_enough(network, network.pieces[0].holders, ways)
  require every place in 0..@order.size { @is_true_at(network, place) }
  claim @stands_for(network)

  prove every timing: Timing {
    every place in 0..@order.size {
      if solves_without_waste(network, timing) { @is_served_at(timing, place) }
    }
  } by {
    @serves_at(network, ways, timing, place)
  }

  prove every timing: Timing {
    if timing.solves(network) { @is_served(trimmed(network, timing), timing.length) }
  } by {
    trimming.still_solves(network, timing)
  }
}

proof fn Forest.serves_at(self, network: Network, ways: [Way], timing: Timing, place: Int) {
  require network.pieces.size == 1, ways.all(way => @includes(way)), @is_in_order()
  require helpful.are_enough(network, network.pieces[0].holders, ways),
    solves_without_waste(network, timing)
  require @is_true_at(network, place)
  claim @is_served_at(timing, place)

  party = @order[place]
  prove every move in timing.moves {
    if move.to == party { @is_way_in(place, move.from) }
  } by {
    timing.starts_at_holder(network, move)
  }

  end = timing.start + timing.length
  prove every after in timing.start..=end {
    every until in after..=end {
      sent_in(timing, party, after, until) <= @nodes[party].sends * (until - after)
    }
  } by {
    timing.fills_span(network.room, party, after, until)
  }
}

// Each duty is to a different one of the parties from `place` on, which have been settled.
spec fn Forest.are_settled(self, duties: [List<Duty>], place: Int) -> Bool {
  duties.size == @nodes.size and every list in duties { @is_settled(list, place) }
}

spec fn Forest.is_settled(self, duties: [Duty], place: Int) -> Bool {
  0 <= place <= @order.size
    and duties.all_distinct(duty => duty.to)
    and every duty in duties { @order[place..].has(duty.to) }
}

spec fn does(timing: Timing, party: Int, duty: Duty) -> Bool {
  any move in timing.moves {
    move.from == party and move.to == duty.to and move.round <= timing.start + duty.by
  }
}

spec fn does_all(timing: Timing, duties: [List<Duty>]) -> Bool {
  every party, list in duties {
    every duty in list { does(timing, party, duty) }
  }
}

// No settled child sends the piece up to an unsettled parent sooner than that parent's best offer.
spec fn Forest.beats_no_offer(self, timing: Timing, best_offer: [Offer?], place: Int) -> Bool {
  0 <= place <= @order.size and every move in timing.moves {
    if @sends_up(move.from, move.to)
        and @order[place..].has(move.from)
        and @order[..place].has(move.to) {
      best_offer.get(move.to) is some(some(offer)) and timing.start + offer.round <= move.round
    }
  }
}

// A party has to have the piece by this round, for its own need or for a duty and those before it.
spec fn is_due(node: Node, duties: [Duty], last_round: Int, by: Int) -> Bool {
  by <= last_round
    and (node.is_needer or duties.size > 0)
    and (by == last_round
      or any ahead, duty in duties { node.sends != 0 and by == duty.by - 1 - ahead / node.sends })
}

// The duties take all of a party's room from the piece's arrival to this round.
spec fn is_full_until(node: Node, duties: [Duty], arrival: Int, round: Int) -> Bool {
  round == arrival or any ahead, duty in duties {
    node.sends != 0 and round == duty.by and arrival + 1 + (ahead + 1) / node.sends > duty.by
  }
}

spec fn is_by_deadline(duties: [Duty]) -> Bool {
  every later in 0..duties.size {
    every earlier in 0..later { duties[earlier].by <= duties[later].by }
  }
}

// Either the party has to get the piece from its parent in time, or it can only send it up once it
// has it from below, and has a round to spare.
spec fn Forest.follows_from(
  self,
  timing: Timing,
  place: Int,
  duties: [Duty],
  due: Int?,
  from_below: Int?,
) -> Bool {
  party = @order.get(place) else return false
  node = @nodes.get(party) else return false
  if due is some(by) and (from_below else Int.max_value()) > by {
    return not node.is_holder
      and node.can_receive_from_parent
      and node.parent is some(parent)
      and does(timing, parent, Duty { by, to: party })
      and every move in timing.moves { not (move.from == party and move.to == parent) }
  }

  every move in timing.moves {
    if move.from == party and @sends_up(party, move.to) and @order[..place].has(move.to) {
      from_below is some(arrival) and every round: Int {
        if is_full_until(node, duties, arrival, round) { timing.start + round < move.round }
      }
    }
  }
}

proof fn Forest.settles(
  self,
  timing: Timing,
  last_round: Size,
  place: Int,
  duties: [Duty],
  best_offer: [Offer?],
  due: Int?,
  from_below: Int?,
) {
  require @is_in_order(),
    @is_served(timing, last_round),
    0 <= place < @order.size,
    best_offer.size == @nodes.size

  spec party = @order[place]
  spec node = @nodes[party]

  require @is_settled(duties, place + 1),
    is_by_deadline(duties),
    every duty in duties { does(timing, party, duty) }
  require @beats_no_offer(timing, best_offer, place + 1)
  require if due is some(by) { is_due(node, duties, last_round, by) }
  require from_below == if node.is_holder { some(0) } else { best_offer[party]?.round }

  claim @follows_from(timing, place, duties, due, from_below)

  arrival = timing.moves.first_where(move => move.to == party)
  got = arrival?.round else timing.start

  // It got the piece soon enough to do each duty and those before it.
  prove every ahead, duty in duties {
    node.sends > 0 and got + ahead / node.sends < timing.start + duty.by
  } by {
    @fits_duties(timing, last_round, place, party, duties[..ahead + 1], got, duty.by)
  }

  // If it sends the piece up before a deadline, it had room for that transfer too.
  prove every move in timing.moves {
    every ahead, duty in duties {
      if move.from == party
          and @order[..place].has(move.to)
          and move.round <= timing.start + duty.by {
        got + (ahead + 1) / node.sends < timing.start + duty.by
      }
    }
  } by {
    @fits_duties(
      timing,
      last_round,
      place,
      party,
      duties[..ahead + 1] + [Duty { by: duty.by, to: move.to }],
      got,
      duty.by,
    )
  }
}

// A party that gets the piece in round `got` needs room for each of the duties that it does.
proof fn Forest.fits_duties(
  self,
  timing: Timing,
  last_round: Int,
  place: Int,
  party: Int,
  duties: [Duty],
  got: Int,
  by: Int,
) {
  require @is_in_order(), @is_served(timing, last_round), 0 <= place < @order.size

  require party == @order[place]

  spec sends = @nodes[party].sends

  require duties.size > 0, duties.all_distinct(duty => duty.to)
  require every duty in duties { duty.by <= by and does(timing, party, duty) }
  require got >= timing.start,
    every move in timing.moves {
      if move.from == party { move.round > got }
    }

  claim sends > 0 and got + (duties.size - 1) / sends < timing.start + by

  until = timing.start + min(by, timing.length)
  counting.count_matches(
    duties,
    _ => true,
    duty => duty.to,
    timing.moves,
    move => move.from == party and got < move.round <= until,
    move => move.to,
  )
}
