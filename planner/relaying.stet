// Has relays pass pieces on before they take more. A relay is a party or a group whose `total` is
// too low for it to keep up, if it receives all that it may.
//
// Those nearest a source have the furthest still to go, so priority alone would serve them first. A
// relay would then take in every piece before it passed one on, and so would each one after it.

part of attempt

// A party that waits for a piece from a relay pulls on it, and the relay's own parties give way
// unless what they'd receive is more urgent than the pull.
type Relays {
  are_any: Bool,
  // The strongest pull on each party, and then on each group. It's none for one that's no relay.
  pulls: List<Int?>,
  // The indexes of the pulls that are above 0.
  pulled: List<Int> = [],
}

fn Relays.new(network: Network) -> Relays {
  flags = relay_flags(network)
  Relays { are_any: flags.has(true), pulls: flags.map(flag => if flag { some(0) } else { none }) }
}

pub fn has_relays(network: Network) -> Bool { relay_flags(network).has(true) }

// Whether each party is a relay, and then each group.
fn relay_flags(network: Network) -> List<Bool> {
  parties = network.room.map(room => is_relay(room.sends, room.receives, room.total))
  parties + network.groups.uplinks.map(uplink => {
    limits = uplink.limits
    limits.total is some(total) and is_relay(limits.sends, limits.receives, total)
  })
}

fn is_relay(sends: Int, receives: Int, total: Int) -> Bool {
  total - receives < min(sends, receives)
}

// Returns the waiting parties who can be served at once, and those who should give way to them.
fn Attempt.split_waiting(edit self) -> (List<Int>, List<Int>) {
  for at in 0..@ranking.waiting.size { @pull_on_relays(@ranking.waiting[at]) }
  var ready = List<Int>(), giving_way = List<Int>()
  for party in @ranking.waiting {
    if @gives_way(party) { giving_way.push(party) } else { ready.push(party) }
  }

  while @relays.pulled.pop() is some(relay) { @relays.pulls[relay] = 0 }
  (ready, giving_way)
}

inline fn Attempt.gives_way(self, party: Int) -> Bool {
  @is_outpulled(party, party)
    or @network.groups.of_party[party].any(group => @is_outpulled(party, @group_relay(group)))
}

inline fn Attempt.is_outpulled(self, party: Int, relay: Int) -> Bool {
  @relays.pulls[relay] is some(pull) and pull > @ranking.urgency[party]
}

inline fn Attempt.group_relay(self, group: Int) -> Int { @network.party_count() + group }

// Has a party pull on each relay that could send it a piece that it's on a route for. The pull is
// as strong as the piece's urgency, plus a round for each piece that's to come this way, plus the
// most rounds that crossing the relay takes. So it outdoes a piece that's following the same route.
fn Attempt.pull_on_relays(edit self, party: Int) {
  if not @list_choices(party, :on_route) { return }
  groups = @network.groups
  strength = @ranking.urgency[party] + @routes.counts[party]
  few = @progress.few_senders(@network, party)
  senders = if few is some(list) { list[..] } else { @network.incoming.successors(party) }
  for sender in senders {
    @budget.spend(1)
    @pull(sender, sender, strength + 1)
    if groups.is_empty() { continue }
    @count_lane_steps(sender, party)
    groups.each_lane(sender, party, lane => {
      if is_inward(lane) { return }
      group = group_of(lane)
      @pull(@group_relay(group), sender, strength + groups.uplinks[group].members.size)
    })
  }
}

// Raises the pull on a relay, if this sender there holds one of the `choices`.
inline fn Attempt.pull(edit self, relay: Int, sender: Int, strength: Int) {
  pull = @relays.pulls[relay] else return
  if pull >= strength { return }
  @budget.spend(@choices.word_count() / words_per_step)
  if not @choices.any_held_by(@progress.held, sender) { return }
  if pull == 0 { @relays.pulled.push(relay) }
  @relays.pulls[relay] = strength
}
