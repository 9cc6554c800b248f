// Draws small problems with every kind of oddity, for the other tests.

import random { Rng }
import ../spread { Group, Limits, Link, Party, Problem }
import ../test/fleets { complete }

// Any small problem, with odd limits, one-way links, repeats and needs that can't be met.
pub fn any_problem(edit rng: Rng, party_count: Size, piece_count: Size) -> Problem {
  var all = List<Link>()
  for _ in 0..rng.between(party_count - 1, 3 * party_count) {
    from = rng.below(party_count)
    all.push(Link { from, to: rng.below(party_count), is_one_way: rng.chance(0.2) })
  }

  Problem { parties: any_parties(edit rng, party_count, piece_count), links: all }
}

pub fn any_parties(edit rng: Rng, party_count: Size, piece_count: Size) -> List<Party> {
  var parties = List.filled_by(party_count, _ => Party { limits: any_limits(edit rng) })
  for index in 0..piece_count {
    piece = 10 * index - 10
    for _ in 0..rng.between(1, 3) { parties[rng.below(party_count)].holds.push(piece) }
    share = 0.3 + rng.float()
    for edit party in parties {
      if rng.chance(share) { party.needs.push(piece) }
    }
  }

  parties
}

// A few groups that nest and overlap by chance, with odd limits and repeated members.
pub fn any_groups(edit rng: Rng, party_count: Size) -> List<Group> {
  List.filled_by(rng.between(1, 4), _ => Group {
    members: List.filled_by(rng.between(1, party_count + 1), _ => Int(rng.below(party_count))),
    limits: any_limits(edit rng),
  })
}

pub fn any_grouped_problem(edit rng: Rng, party_count: Size, piece_count: Size) -> Problem {
  problem = any_problem(edit rng, party_count, piece_count)
  Problem { ..problem, groups: any_groups(edit rng, party_count) }
}

// Many links, and pieces that only a few parties need, which leaves the rest free to be
// go-betweens. The pieces are numbered from 0, and half of the problems have groups.
pub fn any_errands(edit rng: Rng, party_count: Size, piece_count: Size) -> Problem {
  var parties = List.filled_by(party_count, _ => Party { limits: any_limits(edit rng) })
  collectors = rng.between(1, party_count)
  for piece in 0..piece_count {
    parties[rng.below(party_count)].holds.push(piece)
    for _ in 0..rng.between(1, 4) { parties[rng.below(collectors)].needs.push(piece) }
  }

  share = 0.3 + rng.float()
  all = complete(party_count)
    .filter(_ => rng.chance(share))
    .map(link => Link { ..link, is_one_way: rng.chance(0.1) })

  groups = if rng.chance(0.5) { any_groups(edit rng, party_count) } else { [] }
  Problem { parties, links: all, groups }
}

fn any_limits(edit rng: Rng) -> Limits {
  Limits {
    sends: any_limit(edit rng),
    receives: any_limit(edit rng),
    total: if rng.chance(0.3) { any_limit(edit rng) } else { none },
  }
}

fn any_limit(edit rng: Rng) -> Size {
  match rng.below(30) {
    0 => 0
    1 => 1 << 56
    2..=6 => 2
    else => 1
  }
}
