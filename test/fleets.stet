// Large fleets, for the scripts beside this file.

import ../spread { Limits, Link, Party, Problem }

pub fn numbers(count: Size) -> List<Int> { List.filled_by(count, number => Int(number)) }

pub fn each_way(limit: Size) -> Limits { Limits { sends: limit, receives: limit } }

pub fn complete(size: Size) -> List<Link> {
  numbers(size).flat_map(from => numbers(from).map(to => Link { from, to }))
}

// All are linked. Party 0 holds every piece, and the next few need them.
pub fn shipment(size: Size, piece_count: Size, needer_count: Size, limits: Limits) -> Problem {
  var parties = List.filled(size, Party { limits })
  parties[0].holds = numbers(piece_count)
  for party in 1..=needer_count { parties[party].needs = numbers(piece_count) }
  Problem { parties, links: complete(size) }
}
