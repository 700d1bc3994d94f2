import ./models { Puzzle, SmallItem, chain, fewest_moves, requirements_of, valid_orders }

fn blamed(precedence: Precedence, entries: [Item]) -> List<Item> {
  kept = staying(precedence, entries).map(at => entries[at])
  entries.filter(entry => not kept.has(entry))
}

test "one item far too early or too late is one mistake" {
  precedence = Precedence.new(7, chain(7))
  expect blamed(precedence, [6, 0, 1, 2, 3, 4, 5]) == [6]
  expect blamed(precedence, [1, 2, 3, 4, 5, 6, 0]) == [0]
}

test "of two swapped neighbors, the one that came too early is blamed" {
  expect blamed(Precedence.new(4, chain(4)), [0, 2, 1, 3]) == [2]
}

test "entries clash even if the item that links them was left out" {
  expect blamed(Precedence.new(3, chain(3)), [2, 0]) == [2]
}

test "the entry with the most clashes may be one that stays" {
  // 0 clashes with 4, 5 and 6, but each of those has a clash of its own to settle too.
  requirements = requirements_of([(4, 0), (5, 0), (6, 0), (4, 1), (5, 2), (6, 3)])
  expect blamed(Precedence.new(7, requirements), [0, 1, 2, 3, 4, 5, 6]) == [4, 5, 6]
}

test "a long list said backward keeps one entry" {
  entries = List.filled_by(300, at => Item(299 - at))
  expect staying(Precedence.new(300, chain(300)), entries) == [299]
}

test "the check refuses anchors that keep a clash or blame too much" {
  precedence = Precedence.new(3, chain(3))
  expect are_anchors(precedence, [1, 0, 2], [1, 1, 2])
  expect not are_anchors(precedence, [1, 0, 2], [0, 1, 2])
  expect not are_anchors(precedence, [1, 0, 2], [1, 1, 1])
  expect not are_anchors(precedence, [1, 0, 2], [1, 0, 2])
}

test "it blames as few as trying every order does" (seed: u64) {
  Puzzle { precedence, entries } = Puzzle(seed)
  expect blamed(precedence, entries).size == fewest_moves(valid_orders(precedence.stated), entries)
}

test "an item pulled forward in a valid order is the only one blamed" (seed: u64, from: SmallItem) {
  precedence = Puzzle(seed).precedence
  orders = valid_orders(precedence.stated)
  for to in 0..=from {
    var entries = copy orders[0]
    item = entries.remove(from)
    entries.insert(to, item)
    expected: List<Item> = if orders.has(entries) { [] } else { [item] }
    expect blamed(precedence, entries) == expected
  }
}
