// The round that's being planned: its transfers, the room that they leave, and which of them may
// still be displaced.

import ../spread { Transfer }
import ./groups { Lane }
import ./network { Network }
import ./stations { Side, Spare }
import ./traffic { Traffic }

// Its lists are used again for the next round.
pub type Round {
  network: read Network,
  // For each party, what it sends. A transfer's index there is its slot.
  pub readonly sent: List<List<Transfer>>,
  spare: List<Spare>,
  senders: List<Int> = [],
  pub readonly traffic: Traffic,
  // How many of each sender's transfers take each lane.
  lane_uses: Map<(Int, Lane), Int> = Map(),
  // The senders whose transfers may not be displaced. Either they sent in a groups' pass, or
  // displacing one of their transfers is under way or has failed.
  is_locked: List<Bool>,
  // The receivers who couldn't be moved to another sender, and so aren't tried again.
  pub readonly is_fixed: List<Bool>,
}

pub fn Round.new(network: Network) -> Round {
  party_count = network.party_count()
  Round {
    network,
    sent: List.filled(party_count, []),
    spare: List.filled_by(party_count, party => Spare.of(network, :party(party))),
    traffic: Traffic.new(network),
    is_locked: List.filled(party_count, false),
    is_fixed: List.filled(party_count, false),
  }
}

pub inline fn Round.has_room(self, party: Int, side: Side) -> Bool { @spare[party].has_room(side) }

pub fn Round.add(edit self, transfer: Transfer) {
  if @sent[transfer.from].is_empty() { @senders.push(transfer.from) }
  @sent[transfer.from].push(transfer)
  @count(transfer, 1)
}

// Puts a transfer in one of its sender's slots, and returns the one that was there.
pub inline fn Round.swap_in(edit self, slot: Int, transfer: Transfer) -> Transfer {
  displaced = replace(edit @sent[transfer.from][slot], transfer)
  @count(displaced, -1)
  @count(transfer, 1)
  displaced
}

// `change` is 1 for a transfer that's added, and -1 for one that's taken out.
inline fn Round.count_room(edit self, transfer: Transfer, change: Int) {
  @spare[transfer.from].count(:sending, change)
  @spare[transfer.to].count(:receiving, change)
  @traffic.count(transfer, change)
}

inline fn Round.count(edit self, transfer: Transfer, change: Int) {
  @count_room(transfer, change)
  @network.groups.each_lane(transfer.from, transfer.to, lane => {
    @lane_uses.get_or_insert((transfer.from, lane), 0) += change
  })
}

// The position of the first of these parties that sends something, and isn't locked.
pub inline fn Round.find_displaceable(self, parties: [u32]) -> Int? {
  parties.find_where(party => not @sent[party].is_empty() and not @is_locked[party])
}

// Whether a sender has a transfer on each full lane between it and this receiver. If not, none of
// its transfers could be redirected there.
pub inline fn Round.takes_full_lanes(self, from: Int, to: Int) -> Bool {
  @network.groups.find_lane(from, to, lane => {
    @traffic.is_full(lane) and (@lane_uses.get((from, lane)) else 0) == 0
  }) is none
}

// Whether the groups would have room for one of the round's transfers if it went to this receiver.
// It leaves the round as it was.
pub inline fn Round.could_redirect(edit self, transfer: Transfer, to: Int) -> Bool {
  @traffic.count(transfer, -1)
  has_room = @traffic.has_room(transfer.from, to)
  @traffic.count(transfer, 1)
  has_room
}

pub inline fn Round.lock(edit self, sender: Int) { @is_locked[sender] = true }
pub inline fn Round.unlock(edit self, sender: Int) { @is_locked[sender] = false }
pub inline fn Round.fix(edit self, receiver: Int) { @is_fixed[receiver] = true }

// Protects the transfers so far, and any more that their senders make.
pub fn Round.lock_senders(edit self) {
  for sender in @senders { @is_locked[sender] = true }
}

// Returns the round's transfers, and starts the next one.
pub fn Round.end(edit self) -> List<Transfer> {
  var transfers = List<Transfer>()
  for sender in @senders {
    transfers.extend(@sent[sender])
    @sent[sender].clear()
    @is_locked[sender] = false
  }

  for transfer in transfers {
    @is_fixed[transfer.to] = false
    @count_room(transfer, -1)
  }

  @lane_uses.clear()
  @senders.clear()
  transfers
}
