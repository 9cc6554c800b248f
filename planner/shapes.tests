// Problems of familiar shapes, for the other tests.

import ../spread { Limits, Link, Party, Problem }

pub fn links(pairs: [(Int, Int)]) -> List<Link> { pairs.map(((from, to)) => Link { from, to }) }

pub fn line(size: Size) -> List<Link> { List.filled_by(size - 1, i => Link { from: i, to: i + 1 }) }

// Party 0 holds every piece, and all the others need them.
pub fn broadcast(
  party_count: Size,
  take links: List<Link>,
  piece_count: Size = 1,
  limits: Limits = Limits {},
) -> Problem {
  pieces = List.filled_by(piece_count, piece => Int(piece))
  var parties = List.filled(party_count, Party { needs: pieces, limits })
  parties[0] = Party { holds: pieces, limits }
  Problem { parties, links }
}

// Party 0 holds piece 0, and only these parties need it.
pub fn delivery(party_count: Size, take links: List<Link>, needers: [Int]) -> Problem {
  var parties = List.filled(party_count, Party {})
  parties[0].holds.push(0)
  for party in needers { parties[party].needs.push(0) }
  Problem { parties, links }
}
