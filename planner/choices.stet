// The pieces that are being considered for one receiver. They're listed, and then those that have a
// sender are marked as supplied.

import ./budget { Budget }
import ./piece_table { PieceTable, each_piece }
import ./progress { Progress }
import ./routes { Routes }

// Which of a party's open pieces to consider.
pub type Scope = on_route | off_route | either

// The word of a PieceTable's row at `index`, and the pieces in it that have a sender.
data Word { index: Int, pieces: u64, supplied: u64 }

// It leaves out the words that have no piece. The list is used again for each receiver.
pub type Choices { words: List<Word> }

pub fn Choices.new() -> Choices { Choices { words: [] } }

pub inline fn Choices.is_empty(self) -> Bool { @words.is_empty() }

pub inline fn Choices.word_count(self) -> Size { @words.size }

pub fn Choices.supplied_count(self) -> Int { @words.sum(word => word.supplied.count_ones()) }

// Starts afresh with the pieces that a party could receive, which all count as supplied.
pub inline fn Choices.list(
  edit self,
  progress: Progress,
  routes: Routes,
  party: Int,
  scope: Scope,
  edit budget: Budget,
) {
  @words.clear()

  // Where few need each piece, most of the waiting parties are on no route at all.
  if scope is :on_route and routes.counts[party] == 0 {
    budget.spend(1)
    return
  }

  for index, on_route in routes.on_route.row(party) {
    open = progress.open(party, index)
    pieces = match scope {
      :on_route => open & on_route
      :off_route => open & ~on_route
      :either => open
    }

    if pieces != 0 { @words.push(Word { index, pieces, supplied: pieces }) }
  }

  budget.spend(progress.held.width)
}

// Drops the pieces that aren't allowed. Here and below, `allowed` gives the word at an index.
pub inline fn Choices.narrow(edit self, allowed: fn(Int) -> u64) {
  for edit word in @words {
    word.pieces &= allowed(word.index)
    word.supplied = word.pieces
  }

  @words.retain(word => word.pieces != 0)
}

pub inline fn Choices.narrow_supplied(edit self, allowed: fn(Int) -> u64) {
  for edit word in @words { word.supplied &= allowed(word.index) }
}

// Marks the pieces that a sender holds as supplied, and says if they all are now.
pub inline fn Choices.supply(edit self, held: PieceTable, sender: Int) -> Bool {
  var missing = u64(0)
  for edit word in @words {
    word.supplied |= word.pieces & held.word(sender, word.index)
    missing |= word.pieces ^ word.supplied
  }

  missing == 0
}

// The same, for just the pieces that are allowed. It only asks about a word to which the sender has
// something to add, and is apart to keep the loop above fast.
pub inline fn Choices.supply_allowed(
  edit self,
  held: PieceTable,
  sender: Int,
  allowed: fn(Int) -> u64,
) -> Bool {
  var missing = u64(0)
  for edit word in @words {
    found = word.pieces & ~word.supplied & held.word(sender, word.index)
    if found != 0 { word.supplied |= found & allowed(word.index) }
    missing |= word.pieces ^ word.supplied
  }

  missing == 0
}

pub inline fn Choices.any_held_by(self, held: PieceTable, sender: Int) -> Bool {
  @words.any(word => (word.pieces & held.word(sender, word.index)) != 0)
}

pub inline fn Choices.each_supplied(self, edit budget: Budget, visit: fn(Int)) {
  for word in @words {
    budget.spend(word.supplied.count_ones())
    each_piece(word.index, word.supplied, visit)
  }
}
