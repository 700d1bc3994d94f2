import random
import ./models {
  Puzzle, Shape, SmallItem, all_items, branching, chain, closure, fewest_moves, requirements_of,
  valid_orders,
}
import ./precedence { Requirement }

fn blamed(precedence: Precedence, entries: [Item]) -> List<Item> {
  kept = staying(precedence, entries).map(at => entries[at])
  entries.filter(entry => not kept.has(entry))
}

test "one item far too early or too late is one mistake" {
  precedence = Precedence.new(7, chain(7))
  expect blamed(precedence, [6, 0, 1, 2, 3, 4, 5]) == [6]
  expect blamed(precedence, [1, 2, 3, 4, 5, 6, 0]) == [0]
}

test "of two swapped neighbors, the one that came too early is blamed" {
  expect blamed(Precedence.new(4, chain(4)), [0, 2, 1, 3]) == [2]
}

test "entries clash even if the item that links them was left out" {
  expect blamed(Precedence.new(3, chain(3)), [2, 0]) == [2]
}

test "the entry with the most clashes may be one that stays" {
  // 0 clashes with 4, 5 and 6, but each of those has a clash of its own to settle too.
  requirements = requirements_of([(4, 0), (5, 0), (6, 0), (4, 1), (5, 2), (6, 3)])
  expect blamed(Precedence.new(7, requirements), [0, 1, 2, 3, 4, 5, 6]) == [4, 5, 6]
}

test "a long list said backward keeps one entry" {
  entries = all_items(300).reversed()
  expect staying(Precedence.new(300, chain(300)), entries) == [299]
}

test "the check refuses anchors that keep a clash or blame too much" {
  precedence = Precedence.new(3, chain(3))
  expect are_anchors(precedence, [1, 0, 2], [1, 1, 2])
  expect not are_anchors(precedence, [1, 0, 2], [0, 1, 2])
  expect not are_anchors(precedence, [1, 0, 2], [1, 1, 1])
  expect not are_anchors(precedence, [1, 0, 2], [1, 0, 2])
}

test "it blames as few as trying every order does" (seed: u64) {
  Puzzle { precedence, entries } = Puzzle(seed)
  expect blamed(precedence, entries).size == fewest_moves(valid_orders(precedence.stated), entries)
}

test "an item pulled forward in a valid order is the only one blamed" (seed: u64, from: SmallItem) {
  precedence = Puzzle(seed).precedence
  orders = valid_orders(precedence.stated)
  for to in 0..=from {
    var entries = copy orders[0]
    item = entries.remove(from)
    entries.insert(to, item)
    expected: List<Item> = if orders.has(entries) { [] } else { [item] }
    expect blamed(precedence, entries) == expected
  }
}

// Tries every set of entries that don't clash. Of the largest, the one that was typed latest stays,
// so that the entries that came too early are blamed.
fn staying_by_trial(size: Size, requirements: [Requirement], entries: [Item]) -> List<Size> {
  leads = closure(size, requirements)
  var sets: List<List<Size>> = [[]]
  for late, entry in entries {
    for set in copy sets {
      if set.all(early => not leads[entry][entries[early]]) { sets.push(set + [late]) }
    }
  }

  sets.max_by(set => (set.size, set.sum())) else panic("the empty set has no clash")
}

// Every way that `size` entries can clash, as requirements that the entries 0, 1, 2… all break.
fn clash_patterns(size: Size) -> List<List<Requirement>> {
  if size == 0 { return [[]] }
  last = size - 1
  var patterns = List<List<Requirement>>()
  for shorter in clash_patterns(last) {
    for mask in 0..1 << last {
      is_clashing = List.filled_by(last, item => ((mask >> item) & 1) == 1)
      if shorter.any(each => is_clashing[each.first] and not is_clashing[each.second]) { continue }
      var pattern = copy shorter
      for second in 0..last {
        if is_clashing[second] { pattern.push(Requirement { first: last, second }) }
      }

      patterns.push(pattern)
    }
  }

  patterns
}

// The search sees nothing but the clashes, so this covers any attempt of that length at any list.
test "it's right for every way that up to six entries can clash" {
  size = each(0..7)
  patterns = clash_patterns(size)
  expect patterns.size == [1, 1, 2, 7, 40, 357, 4824][size]  // the naturally labeled posets
  entries = all_items(size)
  for requirements in patterns {
    expect staying(Precedence.new(size, requirements), entries)
      == staying_by_trial(size, requirements, entries)
  }
}

test "on a dozen items with branches, it agrees with trying every set" (seed: u64) {
  var rng = random.new(seed), entries = all_items(12)
  for shape in Shape.all {
    requirements = branching(edit rng, shape, 12)
    rng.shuffle(edit entries)
    typed = entries[..rng.between(9, 12)]
    expect staying(Precedence.new(12, requirements), typed)
      == staying_by_trial(12, requirements, typed)
  }
}

// Takes an item out, and puts it back anywhere.
fn move_one(edit rng: random.Rng, edit entries: List<Item>) {
  item = entries.remove(rng.below(entries.size))
  entries.insert(rng.below(entries.size + 1), item)
}

// `staying` panics unless its answer is proved to be the best, so it's enough that it returns.
test "the search passes its check on long lists with branches" (seed: u64) {
  var rng = random.new(seed)
  for shape in Shape.all {
    size = rng.between(13, 120)
    precedence = Precedence.new(size, branching(edit rng, shape, size))
    var entries = copy models.grade_whole(precedence, []).corrected
    expect blamed(precedence, entries.reversed()).size < size
    for moves in 1..=3 {
      move_one(edit rng, edit entries)
      expect blamed(precedence, entries).size <= moves
    }

    rng.shuffle(edit entries)
    expect blamed(precedence, entries).size < size
    entries.truncate(rng.between(1, size))
    expect blamed(precedence, entries).size < entries.size
  }
}

test "it undoes a long run of wrong guesses about which entries to pair" {
  // Each entry of the first half clashes with two neighbors in the second, so the clashes form one
  // zigzag. A search that pairs each with the first that's free has to change every pair at the
  // end.
  half = 500
  var pairs = List<(Item, Item)>()
  for at in 0..half - 1 { pairs.extend([(half + at, at), (half + at + 1, at)]) }
  pairs.push((half, half - 1))
  entries = all_items(2 * half)
  expect blamed(Precedence.new(2 * half, requirements_of(pairs)), entries) == entries[..half]
}
