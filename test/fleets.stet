// The fleets that the tests, the scripts and the benchmark plan for. Most are made of some links, a
// job for the parties that those join, and perhaps racks. planner/drawn.tests draws small odd ones.
//
// The tests have ceilings and counts for these very fleets, so add a new one rather than change
// one.

import random { Rng }
import ../spread { Group, Limits, Link, Party, Problem, Transfer }

pub const telephone = Limits { total: 1 }

pub fn each_way(limit: Size) -> Limits { Limits { sends: limit, receives: limit } }

pub fn numbers(count: Size) -> List<Int> { List.filled_by(count, number => Int(number)) }

pub fn pass(from: Int, to: Int, piece: Int = 0) -> Transfer { Transfer { from, to, piece } }

// Links

pub fn links(pairs: [(Int, Int)]) -> List<Link> { pairs.map(((from, to)) => Link { from, to }) }

pub fn one_way(pairs: [(Int, Int)]) -> List<Link> {
  pairs.map(((from, to)) => Link { from, to, is_one_way: true })
}

// Two-way links from each of these parties to the next.
pub fn chain(parties: [Int]) -> List<Link> {
  List.filled_by(parties.size - 1, i => Link { from: parties[i], to: parties[i + 1] })
}

pub fn line(size: Size) -> List<Link> { chain(numbers(size)) }

pub fn star(size: Size) -> List<Link> { List.filled_by(size - 1, i => Link { from: 0, to: i + 1 }) }

// Party i's parent is (i - 1) / 2.
pub fn binary_tree(size: Size) -> List<Link> {
  List.filled_by(size - 1, i => Link { from: i + 1, to: i / 2 })
}

// `neighbors` lists some of a party's neighbors. The others list it.
fn links_by(size: Size, neighbors: fn(Int) -> List<Int>) -> List<Link> {
  numbers(size).flat_map(from => neighbors(from).map(to => Link { from, to }))
}

pub fn complete(size: Size) -> List<Link> { links_by(size, party => numbers(party)) }

// Each party is linked to those that are these many places further on, round a circle.
pub fn circle(size: Size, strides: [Int]) -> List<Link> {
  links_by(size, party => strides.map(stride => (party + stride) % size))
}

pub fn ring(size: Size) -> List<Link> { circle(size, [1]) }

// The parties are numbered row by row, and linked to those beside, above and below them.
pub fn grid(size: Size, width: Size) -> List<Link> {
  links_by(size, party => {
    left = if party % width > 0 { party - 1 } else { -1 }
    [party - width, left].filter(other => other >= 0)
  })
}

// The size has to be a power of two.
pub fn hypercube(size: Size) -> List<Link> {
  bits = numbers(u64(size).trailing_zeros())
  links_by(size, party => bits.map(bit => party ^ (1 << bit)))
}

// Each party is linked to all of its own rack, and of the next.
pub fn row_of_racks(size: Size, rack_size: Size) -> List<Link> {
  complete(size).filter(link => link.from / rack_size - link.to / rack_size <= 1)
}

// Each party from `first` on links to one that came before it, which makes a tree, and then to any
// others.
pub fn any_mesh(edit rng: Rng, size: Size, links_each: Size, first: Int = 1) -> List<Link> {
  links_by(size, party => {
    count = if party < first { 0 } else { links_each }
    List.filled_by(count, nth => rng.below(if nth == 0 { max(party, 1) } else { size }))
  })
}

// The same mesh every time.
pub fn mesh(size: Size, links_each: Size) -> List<Link> {
  var rng = random.new(1)
  any_mesh(edit rng, size, links_each, first: 0)
}

// Each party links to the next in its rack, to two others there, and to one anywhere.
pub fn racked_mesh(size: Size, rack_size: Size) -> List<Link> {
  var rng = random.new(1)
  links_by(size, party => {
    first = party - party % rack_size
    in_rack = [(party + 1) % rack_size, rng.below(rack_size), rng.below(rack_size)]
    in_rack.map(place => first + place) + [rng.below(size)]
  })
}

// Jobs

// Party 0 holds every piece, and all the others need them.
pub fn broadcast(
  size: Size,
  take links: List<Link>,
  piece_count: Size = 1,
  limits: Limits = Limits {},
) -> Problem {
  var parties = List.filled(size, Party { needs: numbers(piece_count), limits })
  parties[0] = Party { holds: numbers(piece_count), limits }
  Problem { parties, links }
}

// Party 0 holds every piece, and only these parties need them.
pub fn shipment(
  size: Size,
  take links: List<Link>,
  piece_count: Size,
  needers: [Int],
  limits: Limits = Limits {},
) -> Problem {
  var parties = List.filled(size, Party { limits })
  parties[0].holds = numbers(piece_count)
  for party in needers { parties[party].needs = numbers(piece_count) }
  Problem { parties, links }
}

// Party 0 holds piece 0, and only these parties need it.
pub fn delivery(size: Size, take links: List<Link>, needers: [Int]) -> Problem {
  one_piece(size, links, [0], needers)
}

pub fn one_piece(size: Size, take links: List<Link>, holders: [Int], needers: [Int]) -> Problem {
  var parties = List.filled(size, Party {})
  for party in holders { parties[party].holds.push(0) }
  for party in needers { parties[party].needs.push(0) }
  Problem { parties, links }
}

// Each party holds a piece of its own, and party 0 needs them all.
pub fn collection(size: Size, take links: List<Link>) -> Problem {
  var parties = numbers(size).map(party => Party { holds: [party] })
  parties[0].needs = numbers(size)
  Problem { parties, links }
}

// Party 0 holds a piece for each of the others.
pub fn handout(size: Size, take links: List<Link>) -> Problem {
  var parties = numbers(size).map(party => Party { needs: [party] })
  parties[0].holds = numbers(size)
  Problem { parties, links }
}

// Each party holds a piece of its own, and needs them all.
pub fn all_to_all(size: Size, take links: List<Link>) -> Problem {
  parties = numbers(size).map(party => Party { holds: [party], needs: numbers(size) })
  Problem { parties, links }
}

// Each piece has one holder and one needer.
pub fn errands(size: Size, take links: List<Link>, piece_count: Size) -> Problem {
  var rng = random.new(1), parties = List.filled(size, Party {})
  for piece in 0..piece_count {
    parties[rng.below(size)].holds.push(piece)
    parties[rng.below(size)].needs.push(piece)
  }

  Problem { parties, links }
}

// Racks

// Adds a group for each run of this many parties. Call it again with a larger size for sites.
pub fn in_racks(take problem: Problem, rack_size: Size, limits: Limits = Limits {}) -> Problem {
  parties = numbers(problem.parties.size)
  for members in parties.chunks(rack_size) {
    problem.groups.push(Group { members: copy members, limits })
  }

  problem
}
