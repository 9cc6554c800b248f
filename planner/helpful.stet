// Finds the links that could help a network's only piece, if they form no cycle. A link could help
// if it's on a path from a holder to a need that visits nobody twice, and no other holder.
//
// The gates rule out most of the other links. For one holder, what they leave only has a cycle if
// the helpful links do. For several, a link may be onward for one holder's copy, and lead on to a
// need just for another's. So if they leave a cycle, the holders are taken in smaller batches.

part helpful_proofs

import graph { Components, Graph }
import ./gates { Gates }
import ./network { Network }
import ./paths
import ./timing { Move, Timing }
import ./trimming { solves_without_waste }

// A link in one direction: its sender, and then its receiver.
pub type Way = (Int, Int)

// The ways that could help the copies that start at `sources`, in order, or none if they form a
// cycle. It may also give the way back along one of them.
pub fn forest_ways(network: Network, sources: [Int]) -> List<Way>? {
  require network.pieces.size == 1
  claim if result is some(ways) { are_enough(network, sources, ways) }

  onward = onward_ways(network, sources)
  links = paths.graph_of(network.party_count(), onward)
  clusters = links.connected_components()
  if is_forest(links, clusters) { return onward }

  // If no two sources share a cluster, then the cycle is one source's own.
  (some_sources, others) = deal(sources, clusters)
  if others.is_empty() { return none }

  // Where there are many cycles, any one source is likely to show one, so a lone one goes first.
  var ways = List<Way>()
  batches = [others[..1], others[1..], some_sources]
  for at, batch in batches {
    invariant every done in batches[..at] { are_enough(network, done, ways) }

    // allow(may-not-terminate): each level halves the sources that share a cluster.
    if not batch.is_empty() { ways.append(try forest_ways(network, batch)) }
  }

  ways.sort()
  ways.dedup()
  joined = paths.graph_of(network.party_count(), ways)
  if is_forest(joined, joined.connected_components()) { ways } else { none }
}

// The ways that could take a source's copy somewhere new, and that lead on to a need by such ways.
fn onward_ways(network: Network, sources: [Int]) -> List<Way> {
  require network.pieces.size == 1
  claim are_enough(network, sources, result)

  gates = Gates.of(network, 0, sources)
  is_holder = network.holder_flags(0)
  var leads_to_need = List.filled(network.party_count(), false), ways = List<Way>()
  needers = network.pieces[0].needers.map(needer => needer.party)

  // allow(slow-guard): the search goes through the needers anyway.
  _ = network.incoming.mark_reached(
    edit leads_to_need,
    needers,
    (to, from) => not is_holder[to] and gates.is_onward(from, to),
  )

  prove marks_ways_to_needs(network, gates, leads_to_need)
  for from in 0..network.party_count() {
    invariant every sender in 0..from {
      every to, is_marked in leads_to_need {
        if is_marked and may_cross(network, gates, sender, to) { ways.has((sender, to)) }
      }
    }

    for to in network.outgoing.successors(from) {
      if leads_to_need[to] and not is_holder[to] and gates.is_onward(from, to) {
        ways.push((from, to))
      }
    }
  }

  prove every timing: Timing {
    every move in timing.moves {
      if solves_without_waste(network, timing) and sources.has(timing.source_of(move)) {
        ways.has((move.from, move.to))
      }
    }
  } by {
    reaches_marked(network, sources, gates, leads_to_need, timing, move)
  }

  ways
}

// Whether the links form no cycle, whichever way they point. Each party's are in order.
fn is_forest(links: Graph, clusters: Components) -> Bool {
  var pairs = 0
  for from in 0..links.node_count {
    for to in links.successors(from) {
      back = links.successors(to)
      if from < to or back.get(back.partition_point(party => party < from)) != u32(from) {
        pairs += 1
      }
    }
  }

  pairs == links.node_count - clusters.count
}

// Deals each cluster's sources into two batches in turn. Those in different clusters can stay
// together, since their copies never meet.
fn deal(sources: [Int], clusters: Components) -> (List<Int>, List<Int>) {
  claim every source in sources { result.0.has(source) or result.1.has(source) }

  var first = List<Int>(), second = List<Int>(), is_second_next = List.filled(clusters.count, false)
  for source in sources {
    edit is_second = is_second_next[clusters.labels[source]]
    if is_second { second.push(source) } else { first.push(source) }
    is_second = not is_second
  }

  (first, second)
}
