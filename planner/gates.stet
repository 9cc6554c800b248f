// Finds the links that lead back to where a piece has to have been already. A party is another's
// gate if every path from a holder to that other goes through it, so gates are dominators.

import graph { Dominators, Graph }

// `source` is an extra party that's linked to each holder.
pub type Gates { dominators: Dominators, source: Size }

pub fn Gates.of(links: Graph, holders: [Int]) -> Gates {
  var with_source = copy links
  with_source.add_all(holders)
  with_source.end_node()
  Gates { dominators: with_source.dominators(links.node_count), source: links.node_count }
}

// Whether the piece could reach `from` without going through `to`.
pub fn Gates.is_onward(self, from: Int, to: Int) -> Bool {
  @dominators.dominates(@source, from) and not @dominators.dominates(to, from)
}
