// An index of the parties that hold a piece which is in play. If they're few, a receiver with many
// links finds its senders sooner here than by going through its links.
//
// A piece goes out of play when it's delivered with no need for it left.

import ./network { Network }
import ./piece_table { PieceTable }

// Looking up one link takes about as long as going through this many.
const links_per_lookup = 16

// `counts` has how many pieces in play each of those parties holds.
pub type Holders { counts: Map<Int, Int> = Map(), is_in_play: List<Bool> }

pub fn Holders.new(piece_count: Size) -> Holders {
  Holders { is_in_play: List.filled(piece_count, true) }
}

// Notes that a party has got a piece that's in play.
pub inline fn Holders.add(edit self, party: Int) { @counts.increment(party) }

// Takes a piece out of play, unless it's out already. `held` has just the copies that were added.
pub fn Holders.retire(edit self, piece: Int, held: PieceTable) {
  if not replace(edit @is_in_play[piece], false) { return }
  for holder, edit count in @counts { count -= Int(held.has(holder, piece)) }
  @counts.retain((_, count) => count > 0)
}

// The neighbors to ask for a piece. `few` has just those in the index, if they were quick to find.
pub type Senders { all: [u32], few: List<u32>? }

// They're in order, and include all who could send something in play.
pub inline fn Senders.list(self) -> [u32] {
  if @few is some(few) { few[..] } else { @all }
}

pub inline fn Holders.senders_to(self, network: Network, party: Int) -> Senders {
  from network

  all = network.incoming.successors(party)
  is_quick = @counts.size * links_per_lookup < all.size
  Senders { all, few: if is_quick { @linked_to(network, party) } else { none } }
}

fn Holders.linked_to(self, network: Network, party: Int) -> List<u32> {
  var senders = List<u32>()
  for sender, _ in @counts {
    if network.has_way(sender, party) { senders.push(u32(sender)) }
  }

  senders.sort()
  senders
}
