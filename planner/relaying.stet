// Has relays pass pieces on before they take more. A relay is a party or a group whose `total` is
// too low for it to keep up, if it receives all that it may.
//
// Those nearest a source have the furthest still to go, so priority alone would serve them first. A
// relay would then take in every piece before it passed one on, and so would each one after it.

import ./budget { Budget, words_per_step }
import ./choices { Choices }
import ./groups { group_of, is_inward }
import ./network { Network, Room }
import ./progress { Progress }
import ./stations { ByStation, Station, room_of }

// A party that waits for a piece from a relay pulls on it, and the relay's own parties give way
// unless what they'd receive is more urgent than the pull.
pub type Relays {
  network: read Network,
  pub readonly are_any: Bool,
  // The strongest pull on each station. It's none for one that's no relay.
  pulls: ByStation<Int?>,
  // The relays whose pulls are above 0.
  pulled: List<Station> = [],
}

pub fn Relays.new(network: Network) -> Relays {
  pulls = ByStation<Int?>.new(network, station => {
    if is_relay(room_of(network, station)) { some(0) } else { none }
  })

  Relays { network, are_any: pulls.any(pull => pull is not none), pulls }
}

fn is_relay(room: Room) -> Bool { room.total - room.receives < min(room.sends, room.receives) }

// Has a party pull on each relay that could send it one of these choices. `strength` is their
// urgency, plus a round for each piece that's to come this way. The pull adds the most rounds that
// crossing the relay takes, so it outdoes a piece that's following the same route.
pub fn Relays.pull_for(
  edit self,
  party: Int,
  strength: Int,
  choices: Choices,
  progress: Progress,
  edit budget: Budget,
) {
  network = @network
  groups = network.groups
  senders = progress.holders.senders_to(network, party)
  for sender in senders.list() {
    budget.spend(1)
    @pull(
      :party(sender),
      strength + 1,
      () => holds_a_choice(sender, choices, progress, edit budget),
    )
    budget.spend(groups.lane_steps(sender, party))
    groups.each_lane(sender, party, lane => {
      if is_inward(lane) { return }
      group = group_of(lane)
      @pull(:group(group), strength + groups.uplinks[group].members.size, () => {
        holds_a_choice(sender, choices, progress, edit budget)
      })
    })
  }
}

// Raises the pull on a station, if it's a relay and has something to send.
inline fn Relays.pull(edit self, station: Station, strength: Int, has_a_piece: fn() -> Bool) {
  pull = @pulls.get(station) else return
  if pull >= strength or not has_a_piece() { return }
  if pull == 0 { @pulled.push(station) }
  @pulls.set(station, strength)
}

inline fn holds_a_choice(
  sender: Int,
  choices: Choices,
  progress: Progress,
  edit budget: Budget,
) -> Bool {
  budget.spend(choices.word_count() / words_per_step)
  choices.any_held_by(progress.held, sender)
}

// Whether a party should wait until those who pull on it, or on one of its groups, have been
// served.
pub inline fn Relays.gives_way(self, party: Int, urgency: Int) -> Bool {
  @pulls_harder(:party(party), urgency)
    or @network.groups.of_party[party].any(group => @pulls_harder(:group(group), urgency))
}

inline fn Relays.pulls_harder(self, station: Station, urgency: Int) -> Bool {
  @pulls.get(station) is some(pull) and pull > urgency
}

// Lets go of every relay, ready for the next round.
pub fn Relays.release(edit self) {
  while @pulled.pop() is some(relay) { @pulls.set(relay, 0) }
}
