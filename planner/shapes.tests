// Problems of familiar shapes, for the other tests.

import random { Rng }
import ../spread { Group, Limits, Link, Party, Problem }

pub const telephone = Limits { total: 1 }

pub fn links(pairs: [(Int, Int)]) -> List<Link> { pairs.map(((from, to)) => Link { from, to }) }

pub fn one_way(pairs: [(Int, Int)]) -> List<Link> {
  pairs.map(((from, to)) => Link { from, to, is_one_way: true })
}

// Two-way links from each of these parties to the next.
pub fn chain(parties: [Int]) -> List<Link> {
  List.filled_by(parties.size - 1, i => Link { from: parties[i], to: parties[i + 1] })
}

pub fn line(size: Size) -> List<Link> { List.filled_by(size - 1, i => Link { from: i, to: i + 1 }) }

// Party 0 holds every piece, and all the others need them.
pub fn broadcast(
  party_count: Size,
  take links: List<Link>,
  piece_count: Size = 1,
  limits: Limits = Limits {},
) -> Problem {
  pieces = List.filled_by(piece_count, piece => Int(piece))
  var parties = List.filled(party_count, Party { needs: pieces, limits })
  parties[0] = Party { holds: pieces, limits }
  Problem { parties, links }
}

// Party 0 holds every piece, and only these parties need them.
pub fn shipment(
  party_count: Size,
  take links: List<Link>,
  piece_count: Size,
  needers: [Int],
  limits: Limits = Limits {},
) -> Problem {
  var problem = broadcast(party_count, links, piece_count, limits)
  for index, edit party in problem.parties {
    if not needers.has(index) { party.needs = [] }
  }

  problem
}

// Party 0 holds piece 0, and only these parties need it.
pub fn delivery(party_count: Size, take links: List<Link>, needers: [Int]) -> Problem {
  one_piece(party_count, links, [0], needers)
}

pub fn one_piece(
  party_count: Size,
  take links: List<Link>,
  holders: [Int],
  needers: [Int],
) -> Problem {
  var parties = List.filled(party_count, Party {})
  for party in holders { parties[party].holds.push(0) }
  for party in needers { parties[party].needs.push(0) }
  Problem { parties, links }
}

pub fn star(size: Size) -> List<Link> { List.filled_by(size - 1, i => Link { from: 0, to: i + 1 }) }

pub fn complete(size: Size) -> List<Link> {
  var all = List<Link>()
  for from in 0..size {
    for to in 0..from { all.push(Link { from, to }) }
  }

  all
}

// The parties are numbered row by row, and linked to those beside, above and below them.
pub fn grid(size: Size, width: Size) -> List<Link> {
  complete(size).filter(link => {
    link.from - link.to == width or (link.from - link.to == 1 and link.from % width > 0)
  })
}

// Each party is linked to all of its own run of this many, and of the next.
pub fn linked_runs(size: Size, run_size: Size) -> List<Link> {
  complete(size).filter(link => link.from / run_size - link.to / run_size <= 1)
}

// A group for each run of this many parties.
pub fn runs(party_count: Size, size: Size, limits: Limits = Limits {}) -> List<Group> {
  parties = List.filled_by(party_count, party => Int(party))
  parties.chunks(size).map(members => Group { members: copy members, limits })
}

// Any small problem, with odd limits, one-way links, repeats and needs that can't be met.
pub fn any_problem(edit rng: Rng, party_count: Size, piece_count: Size) -> Problem {
  var all = List<Link>()
  for _ in 0..rng.between(party_count - 1, 3 * party_count) {
    from = rng.below(party_count)
    all.push(Link { from, to: rng.below(party_count), is_one_way: rng.chance(0.2) })
  }

  Problem { parties: any_parties(edit rng, party_count, piece_count), links: all }
}

pub fn any_parties(edit rng: Rng, party_count: Size, piece_count: Size) -> List<Party> {
  var parties = List.filled_by(party_count, _ => Party { limits: any_limits(edit rng) })
  for index in 0..piece_count {
    piece = 10 * index - 10
    for _ in 0..rng.between(1, 3) { parties[rng.below(party_count)].holds.push(piece) }
    share = 0.3 + rng.float()
    for edit party in parties {
      if rng.chance(share) { party.needs.push(piece) }
    }
  }

  parties
}

// A few groups that nest and overlap by chance, with odd limits and repeated members.
pub fn any_groups(edit rng: Rng, party_count: Size) -> List<Group> {
  List.filled_by(rng.between(1, 4), _ => Group {
    members: List.filled_by(rng.between(1, party_count + 1), _ => Int(rng.below(party_count))),
    limits: any_limits(edit rng),
  })
}

pub fn any_grouped_problem(edit rng: Rng, party_count: Size, piece_count: Size) -> Problem {
  problem = any_problem(edit rng, party_count, piece_count)
  Problem { ..problem, groups: any_groups(edit rng, party_count) }
}

// Many links, and pieces that only a few parties need, which leaves the rest free to be
// go-betweens. The pieces are numbered from 0, and half of the problems have groups.
pub fn any_errands(edit rng: Rng, party_count: Size, piece_count: Size) -> Problem {
  var parties = List.filled_by(party_count, _ => Party { limits: any_limits(edit rng) })
  collectors = rng.between(1, party_count)
  for piece in 0..piece_count {
    parties[rng.below(party_count)].holds.push(piece)
    for _ in 0..rng.between(1, 4) { parties[rng.below(collectors)].needs.push(piece) }
  }

  share = 0.3 + rng.float()
  all = complete(party_count)
    .filter(_ => rng.chance(share))
    .map(link => Link { ..link, is_one_way: rng.chance(0.1) })

  groups = if rng.chance(0.5) { any_groups(edit rng, party_count) } else { [] }
  Problem { parties, links: all, groups }
}

fn any_limits(edit rng: Rng) -> Limits {
  Limits {
    sends: any_limit(edit rng),
    receives: any_limit(edit rng),
    total: if rng.chance(0.3) { any_limit(edit rng) } else { none },
  }
}

fn any_limit(edit rng: Rng) -> Size {
  match rng.below(30) {
    0 => 0
    1 => 1 << 56
    2..=6 => 2
    else => 1
  }
}
