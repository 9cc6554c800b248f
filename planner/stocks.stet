// What each group has of each piece, partway through a schedule. A booked piece counts as arrived.
//
// A piece is due on a lane while it still has to cross there: somebody on the far side needs it,
// and nobody on that side has it.
//
// A piece is overdue in a group if other members need its only copy there, and that copy was there
// from the start or has been sent out already. If its holder kept on serving other groups, the rest
// of its own would have nothing to pass on, and might have to wait until everyone else was done.

import ../spread { Transfer }
import ./crossings
import ./groups { Groups, Lane, group_of, is_inward, lane_into, lane_out_of }
import ./network { Network }
import ./piece_table { PieceTable }
import ./traffic { Traffic }

// Before the rest of a round is planned, each of these passes serves the pieces that it's named
// for.
pub type GroupPass = overdue | due

pub type Stocks {
  groups: read Groups,
  // For each piece. It's empty if there are no groups.
  journeys: List<Journey> = [],
  // These two have a row for each group.
  present: PieceTable,
  overdue: PieceTable,
  // A row for each lane, and how many pieces it has.
  due: PieceTable,
  due_counts: List<Int>,
  // One row, with the pieces that are due to leave some group.
  exports: PieceTable,
}

// How far one piece has got. `stocks` has an entry for each group.
data Journey {
  stocks: List<Stock>,
  to_leave: List<Int>,
  copies: Int = 0,
  lanes_at_first: Int = 0,
  lanes_left: Int = 0,
}

// `rarity` is how many more times the group's copies have to double. A piece `is_new` until it has
// been sent out of the group, unless it started there.
data Stock { copies: Int = 0, needs: Int = 0, rarity: F64 = 0.0, is_new: Bool = true }

fn Stock.is_overdue(self) -> Bool { @copies == 1 and @needs > 0 and not @is_new }

pub fn Stocks.new(network: Network) -> Stocks {
  (group_count, piece_count) = (network.groups.uplinks.size, network.pieces.size)
  var stocks = Stocks {
    groups: network.groups,
    present: PieceTable.new(group_count, piece_count),
    overdue: PieceTable.new(group_count, piece_count),
    due: PieceTable.new(network.groups.lane_count(), piece_count),
    due_counts: List.filled(network.groups.lane_count(), 0),
    exports: PieceTable.new(1, piece_count),
  }

  if group_count == 0 { return stocks }
  for index, piece in network.pieces {
    stocks.journeys.push(Journey {
      stocks: List.filled(group_count, Stock {}),
      to_leave: crossings.groups_to_leave(network.groups, piece).keys(),
    })

    for needer in piece.needers { stocks.count(needer.party, index, copies: 0, needs: 1) }
    for holder in piece.holders {
      for group in network.groups.of_party[holder] {
        stocks.journeys[index].stocks[group].is_new = false
      }

      stocks.count(holder, index, copies: 1, needs: 0)
    }

    stocks.journeys[index].lanes_at_first = stocks.journeys[index].lanes_left
  }

  stocks
}

// `change` is 1 for a transfer that's booked, and -1 for one that's canceled. `needed` has a row
// for each party.
pub inline fn Stocks.count_transfer(
  edit self,
  transfer: Transfer,
  change: Int,
  needed: PieceTable,
) {
  if @journeys.is_empty() { return }
  needs = if needed.has(transfer.to, transfer.piece) { -change } else { 0 }
  @count(transfer.to, transfer.piece, change, needs)
}

// Adds to a party's copies of a piece, and to its needs for it.
fn Stocks.count(edit self, party: Int, piece: Int, copies: Int, needs: Int) {
  for group in @groups.of_party[party] {
    edit stock = @journeys[piece].stocks[group]
    stock.copies += copies
    stock.needs += needs
    stock.rarity = doublings(stock.copies, stock.needs)
    is_due = stock.copies == 0 and stock.needs > 0
    @present.set(group, piece, stock.copies > 0)
    @overdue.set(group, piece, stock.is_overdue())
    @set_due(lane_into(group), piece, is_due)
  }

  @journeys[piece].copies += copies
  @exports.remove(0, piece)
  for at in 0..@journeys[piece].to_leave.size {
    group = @journeys[piece].to_leave[at]
    is_due = @journeys[piece].stocks[group].copies == @journeys[piece].copies
    if is_due { @exports.add(0, piece) }
    @set_due(lane_out_of(group), piece, is_due)
  }
}

// Call this once a transfer can no longer be canceled.
pub inline fn Stocks.note_departure(edit self, transfer: Transfer) {
  @groups.each_lane(transfer.from, transfer.to, lane => {
    if is_inward(lane) { return }
    edit stock = @journeys[transfer.piece].stocks[group_of(lane)]
    stock.is_new = false
    @overdue.set(group_of(lane), transfer.piece, stock.is_overdue())
  })
}

// Getting a first copy takes a round, as doubling does.
fn doublings(copies: Int, needs: Int) -> F64 {
  if needs == 0 { return 0.0 }
  if copies == 0 { 1.0 + F64(needs).log2() } else { (F64(copies + needs) / F64(copies)).log2() }
}

fn Stocks.set_due(edit self, lane: Lane, piece: Int, is_due: Bool) {
  if @due.has(lane, piece) == is_due { return }
  @due.set(lane, piece, is_due)
  change = if is_due { 1 } else { -1 }
  @due_counts[lane] += change
  @journeys[piece].lanes_left += change
}

// How rare a piece is in a party's own groups. A newcomer there may be common everywhere else.
pub inline fn Stocks.rarity_near(self, party: Int, piece: Int) -> F64 {
  var sum = 0.0
  for group in @groups.of_party[party] { sum += @journeys[piece].stocks[group].rarity }
  sum
}

// How many more times the lanes that a piece has crossed have to double.
pub fn Stocks.rarity_among_groups(self, piece: Int) -> F64 {
  journey = @journeys[piece]
  doublings(1 + journey.lanes_at_first - journey.lanes_left, journey.lanes_left)
}

// A word of the pieces that a pass would bring to a party.
pub inline fn Stocks.pieces_for(
  self,
  pass: GroupPass,
  party: Int,
  index: Int,
  traffic: Traffic,
) -> u64 {
  match pass {
    :overdue => @overdue_for(party, index)
    :due => @due_for(party, index, traffic)
  }
}

// A word of the pieces that a pass lets one party send to another.
pub inline fn Stocks.pieces_between(self, pass: GroupPass, from: Int, to: Int, index: Int) -> u64 {
  match pass {
    :overdue => @at_home_between(from, to, index)
    :due => @due_between(from, to, index)
  }
}

// A word of the pieces that are due to enter one of a party's groups, or to leave any group. It
// leaves out those that would have to take a lane that's full.
fn Stocks.due_for(self, party: Int, index: Int, traffic: Traffic) -> u64 {
  var due = @exports.word(0, index), blocked = u64(0)
  for group in @groups.of_party[party] {
    due |= @due.word(lane_into(group), index)
    if traffic.is_full(lane_into(group)) { blocked |= ~@present.word(group, index) }
  }

  due & ~blocked
}

// A word of the pieces that are due on a lane between these parties. It leaves out those that would
// enter a group which has them already, while it waits for others.
fn Stocks.due_between(self, from: Int, to: Int, index: Int) -> u64 {
  var due = u64(0), wasteful = u64(0)
  @groups.each_lane(from, to, lane => {
    due |= @due.word(lane, index)
    if is_inward(lane) and @due_counts[lane] > 0 {
      wasteful |= @present.word(group_of(lane), index)
    }
  })

  due & ~wasteful
}

// A word of the pieces that are overdue in one of a party's groups.
inline fn Stocks.overdue_for(self, party: Int, index: Int) -> u64 {
  var overdue = u64(0)
  for group in @groups.of_party[party] { overdue |= @overdue.word(group, index) }
  overdue
}

// A word of the pieces that could go between these parties without leaving a group in which they're
// overdue, or entering one that has them.
fn Stocks.at_home_between(self, from: Int, to: Int, index: Int) -> u64 {
  var astray = u64(0)
  @groups.each_lane(from, to, lane => {
    group = group_of(lane)
    astray |= if is_inward(lane) {
      @present.word(group, index)
    } else {
      @overdue.word(group, index)
    }
  })

  ~astray
}
