// Keeps the parties that may have something to receive in order of priority, so that a round
// needn't look at the others.

import ./budget { Budget }

// `urgency` is that of the choice that gave the party its priority.
pub data Rank { priority: F64, urgency: Int }

pub type Ranking {
  // It's only in order just after `update`.
  pub readonly waiting: List<Int> = [],
  is_waiting: List<Bool>,
  // A party's is kept until its choices change.
  priority: List<F64?>,
  pub readonly urgency: List<Int>,
}

pub fn Ranking.new(party_count: Size) -> Ranking {
  Ranking {
    is_waiting: List.filled(party_count, false),
    priority: List.filled(party_count, none),
    urgency: List.filled(party_count, 0),
  }
}

// Notes that a party's choices have changed, so its rank has to be found again.
pub inline fn Ranking.forget(edit self, party: Int) { @priority[party] = none }

// Notes that a party may have something new to receive.
pub fn Ranking.wake(edit self, party: Int) {
  @forget(party)
  if not replace(edit @is_waiting[party], true) { @waiting.push(party) }
}

// Puts the waiting parties in order. `find_rank` is asked for each rank that isn't known, and gives
// none for a party with nothing to receive, which then stops waiting. If the budget runs out, some
// parties are lost, so the attempt has to give up.
pub inline fn Ranking.update(
  edit self,
  edit budget: Budget,
  find_rank: fn(Int, edit Budget) -> Rank?,
) {
  var ranked = List<(F64, Int)>()
  for party in replace(edit @waiting, []) {
    if budget.is_spent() { break }
    if @priority[party] is none and find_rank(party, edit budget) is some(rank) {
      @priority[party] = rank.priority
      @urgency[party] = rank.urgency
    }

    if @priority[party] is some(priority) {
      ranked.push((-priority, party))
    } else {
      @is_waiting[party] = false
    }
  }

  ranked.sort_by(entry => entry.0)
  @waiting = ranked.map(entry => entry.1)
  budget.spend(ranked.size)
}
