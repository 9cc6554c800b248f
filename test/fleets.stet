// Large fleets, for the scripts beside this file.

import ../spread { Group, Limits, Link, Party, Problem }

pub fn numbers(count: Size) -> List<Int> { List.filled_by(count, number => Int(number)) }

pub fn each_way(limit: Size) -> Limits { Limits { sends: limit, receives: limit } }

pub fn complete(size: Size) -> List<Link> {
  numbers(size).flat_map(from => numbers(from).map(to => Link { from, to }))
}

// All are linked. Party 0 holds every piece, and the next few need them.
pub fn shipment(size: Size, piece_count: Size, needer_count: Size, limits: Limits) -> Problem {
  var parties = List.filled(size, Party { limits })
  parties[0].holds = numbers(piece_count)
  for party in 1..=needer_count { parties[party].needs = numbers(piece_count) }
  Problem { parties, links: complete(size) }
}

// Each party is linked to those that are these many places further on, round a circle.
pub fn circle(size: Size, strides: [Int]) -> List<Link> {
  numbers(size).flat_map(from => strides.map(stride => Link { from, to: (from + stride) % size }))
}

// Each party holds a piece of its own, and party 0 needs them all.
pub fn collection(size: Size, take links: List<Link>) -> Problem {
  var parties = numbers(size).map(party => Party { holds: [party] })
  parties[0].needs = numbers(size)
  Problem { parties, links }
}

// Party 0 holds a piece for each of the others.
pub fn handout(size: Size, take links: List<Link>) -> Problem {
  var parties = numbers(size).map(party => Party { needs: [party] })
  parties[0].holds = numbers(size)
  Problem { parties, links }
}

// A group for each run of this many parties.
pub fn racks(size: Size, rack_size: Size, limits: Limits) -> List<Group> {
  parties = numbers(size)
  parties.chunks(rack_size).map(members => Group { members: copy members, limits })
}
