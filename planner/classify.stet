// Tells the problems that have to be solved exactly from those that may be searched. Like
// checks.stet, it works from the caller's own problem, and shares no code with the planners.

import graph { Graph, UnionFind }
import ../spread { Problem, Transfer }
import ./checks
import ./rules

// Whether the problem has needs for two pieces, a cycle or a narrow group. If not, its plan has to
// be optimal.
pub fn may_be_searched(problem: Problem) -> Bool {
  claim if result {
    not (rules.is_one_piece_on_a_forest(problem) and rules.has_wide_groups(problem))
  }

  first =
    problem.parties.first_where(party => not party.needs.is_empty())?.needs[0] else return false
  if problem.parties.any(party => party.needs.any(piece => piece != first)) { return true }
  (find_cycle(problem) is some(parties) and check_cycle(problem, parties))
    or has_narrow_group(problem)
}

fn has_narrow_group(problem: Problem) -> Bool {
  claim if result { not rules.has_wide_groups(problem) }

  forward = problem.links.map(link => Transfer { from: link.from, to: link.to, piece: 0 })
  back = problem.links
    .filter(link => not link.is_one_way)
    .map(link => Transfer { from: link.to, to: link.from, piece: 0 })

  memberships = checks.all_memberships(problem)
  all = forward + back
  open = all.filter(each => checks.is_open(problem, memberships, each.from, each.to))
  prove open == all.filter(each => rules.is_open(problem, each.from, each.to))
  not checks.fits_groups(problem, memberships, open)
}

// Adds links until one joins two parties that already had a path between them.
fn find_cycle(problem: Problem) -> List<Int>? {
  var clusters = UnionFind.new(), ways = Set<(Int, Int)>()
  for link in problem.links {
    if link.from == link.to or ways.has((link.from, link.to)) { continue }
    if not clusters.union(link.from, link.to) {
      forest = try Graph.from_edges(problem.parties.size, ways.keys())
      return forest.shortest_path(link.from, party => party == link.to)
    }

    ways.extend([(link.from, link.to), (link.to, link.from)])
  }

  none
}

fn check_cycle(problem: Problem, parties: [Int]) -> Bool {
  claim if result { rules.is_cycle(problem, parties) }

  ways = checks.all_ways(problem)
  var seen = Set<Int>()
  for at, party in parties {
    next = parties[(at + 1) % parties.size]
    if not seen.add(party) or not (ways.has((party, next)) or ways.has((next, party))) {
      return false
    }
  }

  parties.size >= 3
}
