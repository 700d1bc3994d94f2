// Finds the most entries that can stay where they were typed. The rest are the misplaced ones.
//
// Two entries clash if the later one had to come first. Clashing is transitive, so by Dilworth's
// theorem the entries split into chains, in which every two clash, such that one entry from each
// chain can stay. No more than one can, so the chains show that there's no better answer.
import graph
import ./precedence { Item, Placing, Precedence, bears_out, satisfies }

// Some of the entries, by their positions.
pub data Selection { positions: List<Size> }

pub spec fn is_selection(positions: [Size], size: Int) -> Bool {
  every j in 0..positions.size {
    positions[j] < size and every i in 0..j { positions[i] < positions[j] }
  }
}

// Whether `placing` can be reached while the entries at `positions` stay as they were typed.
pub spec fn leaves_alone(placing: Placing, entries: [Item], positions: [Size]) -> Bool {
  is_selection(positions, entries.size)
    and (every entry in entries { entry < placing.places.size })
    and every j in 0..positions.size {
      every i in 0..j {
        placing.places[entries[positions[i]]] < placing.places[entries[positions[j]]]
      }
    }
}

// Whether the entries at these two positions are in an order that the requirements forbid.
pub spec fn is_clash(precedence: Precedence, entries: [Item], a: Int, b: Int) -> Bool {
  0 <= min(a, b)
    and max(a, b) < entries.size
    and precedence.must_precede(entries[max(a, b)], entries[min(a, b)])
}

// Returns the positions of the entries that stay. In a tie, those that came too early are blamed.
pub fn staying(precedence: Precedence, entries: [Item]) -> List<Size> {
  claim is_selection(result, entries.size)
  claim every j in 0..result.size {
    every i in 0..j {
      not precedence.must_precede(entries[result[j]], entries[result[i]])
    }
  }

  // Each entry that's blamed is on the wrong side of one that stays.
  claim every at in 0..entries.size {
    result.has(at) or any other in result { is_clash(precedence, entries, at, other) }
  }

  // No valid order can be reached by moving fewer entries.
  claim every placing: Placing {
    every other: Selection {
      if satisfies(placing, precedence.size, precedence.stated)
          and leaves_alone(placing, entries, other.positions) {
        other.positions.size <= result.size
      }
    }
  }

  anchors = checked_anchors(precedence, entries)
  var positions = List<Size>()
  for at, anchor in anchors {
    invariant is_selection(positions, at)
    invariant every position in positions { anchors[position] == position }
    invariant every done in 0..at {
      if anchors[done] == done { positions.has(done) }
    }

    if anchor == at { positions.push(at) }
  }

  prove every placing: Placing {
    every other: Selection {
      if satisfies(placing, precedence.size, precedence.stated)
          and leaves_alone(placing, entries, other.positions) {
        other.positions.size <= positions.size
      }
    }
  } by {
    one_from_each_chain(precedence, entries, anchors, positions, placing, other.positions)
  }

  positions
}

// An entry's anchor is the position of the entry in its chain that stays.
spec fn is_anchored(precedence: Precedence, entries: [Item], anchors: [Size]) -> Bool {
  anchors.size == entries.size
    and (every anchor in anchors { anchor < anchors.size and anchors[anchor] == anchor })
    and every late in 0..entries.size {
      every early in 0..late {
        if precedence.must_precede(entries[late], entries[early]) {
          anchors[early] != early or anchors[late] != late
        } else {
          anchors[early] != anchors[late]
        }
      }
    }
}

// Entries that stay in a valid order don't clash, so no two of them share an anchor.
proof fn one_from_each_chain(
  precedence: Precedence,
  entries: [Item],
  anchors: [Size],
  kept: [Size],
  placing: Placing,
  others: [Size],
) {
  require is_anchored(precedence, entries, anchors), every anchor in anchors { kept.has(anchor) }
  require bears_out(placing, precedence.later), leaves_alone(placing, entries, others)
  claim others.size <= kept.size

  pigeonhole(others, at => anchors.get(at) else 0, kept)
}

fn checked_anchors(precedence: Precedence, entries: [Item]) -> List<Size> {
  claim is_anchored(precedence, entries, result)

  anchors = propose_anchors(precedence, entries)
  if not are_anchors(precedence, entries, anchors) { panic("each chain has one entry that stays") }
  anchors
}

fn are_anchors(precedence: Precedence, entries: [Item], anchors: [Size]) -> Bool {
  claim result == is_anchored(precedence, entries, anchors)

  if anchors.size != entries.size { return false }
  for late, anchor in anchors {
    if anchors.get(anchor) != anchor { return false }
    for early in 0..late {
      if precedence.must_precede(entries[late], entries[early]) {
        if anchors[early] == early and anchor == late { return false }
      } else if anchors[early] == anchor {
        return false
      }
    }
  }

  true
}

// A maximum matching of entries to later ones that they clash with links them into the fewest
// chains, and its minimum cut picks one entry from each (Kőnig's theorem). Node `at` stands for an
// entry as the earlier of a pair, and node `size + at` for the same entry as the later.
fn propose_anchors(precedence: Precedence, entries: [Item]) -> List<Size> {
  size = entries.size
  (source, sink) = (2 * size, 2 * size + 1)
  pairs = clashes(precedence, entries)
  var edges: List<(Int, Int)> = pairs.map(((early, late)) => (early, size + late))
  for at in 0..size { edges.extend([(source, at), (size + at, sink)]) }
  network = graph.Network.from_edges(sink + 1, edges) else panic("the clashes fit in a graph")
  flow = network.max_flow(source, sink, List.filled(edges.size, u32(1)))

  // A chain is known by the position of its first entry.
  var chains = List.filled_by(size, at => Size(at))
  for edge, (early, late) in pairs {
    if flow.edge_flows[edge] > 0 { chains[late] = chains[early] }
  }

  var anchor_of = Map<Size, Size>()
  for at, chain in chains {
    if flow.is_source_side[at] and not flow.is_source_side[size + at] { anchor_of[chain] = at }
  }

  chains.map(chain => anchor_of.get(chain) else panic("the cut crosses every chain"))
}

// Returns the positions of each two entries that clash, in order of the earlier one.
fn clashes(precedence: Precedence, entries: [Item]) -> List<(Size, Size)> {
  var pairs = List<(Size, Size)>()
  for early in 0..entries.size {
    for late in early + 1..entries.size {
      if precedence.must_precede(entries[late], entries[early]) { pairs.push((early, late)) }
    }
  }

  pairs
}
