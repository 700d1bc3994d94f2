// What must come before what, both as it was stated and as it follows from that. Items are numbered
// from 0, and their names are kept elsewhere.
import bitset { BitSet }
import graph

pub type Item = Size

// `first` has to come somewhere before `second`.
pub data Requirement { first: Item, second: Item }

// Items that no order can hold, as `is_circle` says.
pub data Circle { items: List<Item> }

// One way to line the items up: `places[item]` is where that item stands.
pub spec data Placing { places: List<Int> }

pub spec fn satisfies(placing: Placing, size: Int, requirements: [Requirement]) -> Bool {
  placing.places.size == size and every stated in requirements {
    stated.first < size
      and stated.second < size
      and placing.places[stated.first] < placing.places[stated.second]
  }
}

// Each item is required to come before the next, and the last before the first.
pub spec fn is_circle(items: [Item], requirements: [Requirement]) -> Bool {
  items.size > 0 and every at in 0..items.size {
    requirements.has(Requirement { first: items[at], second: items[(at + 1) % items.size] })
  }
}

// `later[item]` holds all that must come after that item, directly or by way of others.
pub type Precedence {
  pub readonly size: Size,
  pub readonly stated: List<Requirement>,
  pub readonly later: List<BitSet>,
} where later.size == size
  // Nothing that was stated is lost.
  claim every stated in @stated {
    stated.first < @size and stated.second < @size and @later[stated.first].has(stated.second)
  }
  // Nothing is made up: every valid order bears out all of `later`.
  claim every placing: Placing {
    if satisfies(placing, @size, @stated) { bears_out(placing, @later) }
  }
  claim every item in 0..@size { not @later[item].has(item) }
  claim is_transitive(@later)

pub spec fn bears_out(placing: Placing, later: [BitSet]) -> Bool {
  placing.places.size == later.size and every a in 0..later.size {
    every b in 0..later.size {
      if later[a].has(b) { placing.places[a] < placing.places[b] }
    }
  }
}

pub spec fn is_transitive(later: [BitSet]) -> Bool {
  every a in 0..later.size {
    every b in 0..later.size {
      every c in 0..later.size {
        if later[a].has(b) and later[b].has(c) { later[a].has(c) }
      }
    }
  }
}

// Fails with the first circle that the requirements close, taking them in the order given.
pub fn Precedence.new(size: Size, requirements: [Requirement]) -> Precedence {
  require every stated in requirements { stated.first < size and stated.second < size }
  claim if succeeds { result.size == size and result.stated == requirements }

  // A list is rejected exactly when it can't be satisfied, and with a circle of its own.
  claim if fails {
    every placing: Placing { not satisfies(placing, size, requirements) }
  }

  claim if succeeds { satisfies(some_placing(result), size, requirements) }
  claim if fails circle { is_circle(circle.items, requirements) }

  var precedence = Precedence { size, stated: [], later: List.filled(size, BitSet.new()) }
  for at, stated in requirements {
    invariant precedence.size == size and precedence.stated == requirements[..at]

    if stated.first == stated.second or precedence.must_precede(stated.second, stated.first) {
      fail shortest_circle(size, requirements[..at + 1], stated.second)
    }

    precedence.add(stated)
  }

  precedence
}

pub fn Precedence.must_precede(self, first: Item, second: Item) -> Bool {
  first < @size and second < @size and @later[first].has(second)
}

fn Precedence.add(edit self, stated: Requirement) {
  require stated.first < @size, stated.second < @size
  require stated.first != stated.second, not @must_precede(stated.second, stated.first)
  claim @size == old @size and @stated == old @stated + [stated]

  var gained = copy @later[stated.second]
  gained.add(stated.second)
  pass_back(edit @later, stated.first, gained)
  @stated.push(stated)
}

// Adds `gained` to what follows `item`, and to what follows each item before it.
fn pass_back(edit later: [BitSet], item: Item, gained: BitSet) {
  claim every a in 0..later.size {
    every b in 0..later.size {
      later[a].has(b)
        == ((old later)[a].has(b) or (gained.has(b) and (a == item or (old later)[a].has(item))))
    }
  }

  for earlier in 0..later.size {
    if earlier == item or later[earlier].has(item) { later[earlier].add_all(gained) }
  }
}

fn shortest_circle(size: Size, requirements: [Requirement], start: Item) -> Circle {
  claim is_circle(result.items, requirements)

  edges = requirements.map(stated => (Int(stated.first), Int(stated.second)))
  links = graph.Graph.from_edges(size, edges) else panic("the requirements fit in a graph")
  path = links.shortest_path(start, item => item == start) else panic("start is on a circle")
  items = path[..path.size - 1].map(item => Item(item))
  if items.is_empty() { panic("a path has a step") }
  stated = Set.of(requirements)
  for at, first in items {
    if not stated.has(Requirement { first, second: items[(at + 1) % items.size] }) {
      panic("a path follows the requirements")
    }
  }

  Circle { items }
}

// For proofs: a valid order, in which the items go by how many must precede them, and then by
// their numbers.
pub spec fn some_placing(precedence: Precedence) -> Placing {
  claim bears_out(result, precedence.later)
  claim satisfies(result, precedence.size, precedence.stated)
  claim result.places.all_distinct(place => place)
  claim every place in result.places { 0 <= place < (precedence.size + 1) * precedence.size }

  size = precedence.size
  prove every a in 0..size {
    every b in 0..size {
      if precedence.later[a].has(b) { depth(precedence.later, a) < depth(precedence.later, b) }
    }
  } by {
    count_is_less(precedence.later, set => set.has(a), set => set.has(b), a)
  }

  Placing { places: range_list(0, size).map(item => depth(precedence.later, item) * size + item) }
}

spec fn depth(later: [BitSet], item: Int) -> Int { later.count(set => set.has(item)) }

proof fn count_is_less<T: Exact>(xs: [T], f: fn(T) -> Bool, g: fn(T) -> Bool, at: Int) {
  require every x in xs {
    if f(x) { g(x) }
  }

  require 0 <= at < xs.size, g(xs[at]), not f(xs[at])
  claim xs.count(f) < xs.count(g)
}
