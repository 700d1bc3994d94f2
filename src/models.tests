// What many tests share: ways to make and draw lists, and slow, plain answers for small ones, found
// by trying every order.
import random
import ./grade { Grade }
import ./precedence { Item, Precedence, Requirement }
import ./round { Round }

pub const small_size = 5
pub type SmallItem = Int where 0 <= it < small_size

// Every item of a list of that size, in the order of their numbers.
pub fn all_items(size: Size) -> List<Item> { List.filled_by(size, item => Item(item)) }

pub fn pick<T: Copy>(edit rng: random.Rng, choices: [T]) -> T { choices[rng.below(choices.size)] }

pub fn requirements_of(pairs: [(Item, Item)]) -> List<Requirement> {
  pairs.map(((first, second)) => Requirement { first, second })
}

// Requires the items to come in the order of their numbers.
pub fn chain(size: Size) -> List<Requirement> {
  List.filled_by(size - 1, at => Requirement { first: at, second: at + 1 })
}

pub fn grade_whole(precedence: Precedence, entries: [Item]) -> Grade {
  Grade(precedence, Round.whole(precedence), entries)
}

fn all_orders(size: Size) -> List<List<Item>> {
  if size == 0 { return [[]] }
  var orders = List<List<Item>>()
  for shorter in all_orders(size - 1) {
    for at in 0..size {
      var order = copy shorter
      order.insert(at, size - 1)
      orders.push(order)
    }
  }

  orders
}

const small_orders = all_orders(small_size)

pub fn is_before(order: [Item], first: Item, second: Item) -> Bool {
  order.find(first) is some(early) and order.find(second) is some(late) and early < late
}

pub fn always_precedes(orders: [List<Item>], first: Item, second: Item) -> Bool {
  orders.all(order => is_before(order, first, second))
}

pub fn valid_orders(requirements: [Requirement]) -> List<List<Item>> {
  small_orders.filter(order => requirements.all(each => is_before(order, each.first, each.second)))
}

// A small list with no circle, and an attempt at it that may leave items out.
pub data Puzzle { precedence: Precedence, entries: List<Item> }

pub fn Puzzle.new(seed: u64) -> Puzzle {
  var rng = random.new(seed), items = all_items(small_size)
  rng.shuffle(edit items)
  density = rng.float()
  var requirements = List<Requirement>()
  for at, second in items {
    for first in items[..at] {
      if rng.chance(density) { requirements.push(Requirement { first, second }) }
    }
  }

  rng.shuffle(edit items)
  if rng.chance(0.4) { items.truncate(rng.below(small_size)) }
  Puzzle { precedence: Precedence.new(small_size, requirements), entries: items }
}

// The puzzle's entries, graded in a round that asks for any stretch of any valid order.
pub fn Puzzle.grade_stretch(self, seed: u64) -> Grade {
  var rng = random.new(~seed)
  order = pick(edit rng, valid_orders(@precedence.stated))
  size = 1 + rng.below(small_size)
  start = rng.below(small_size - size + 1)
  asked = order[start..start + size]
  round = Round { before: order[..start], asked, after: order[start + size..], is_short: true }
  Grade(@precedence, round, @entries.filter(item => asked.has(item)))
}

// The fewest entries that have to move to reach one of `orders`.
pub fn fewest_moves(orders: [List<Item>], entries: [Item]) -> Int {
  var most_staying = 0
  for order in orders {
    // The longest run in this order that ends at each entry.
    var longest = List.filled(entries.size, 1)
    for at, entry in entries {
      for earlier in 0..at {
        if is_before(order, entries[earlier], entry) {
          longest[at] = max(longest[at], longest[earlier] + 1)
        }
      }

      most_staying = max(most_staying, longest[at])
    }
  }

  entries.size - most_staying
}

// How a longer list branches. `tangle` has requirements between any items, `braid` only between
// those that are near each other, `stages` between one group and the next, and `strands` along
// several chains.
pub type Shape = tangle | braid | stages | strands

pub fn branching(edit rng: random.Rng, shape: Shape, size: Size) -> List<Requirement> {
  var items = all_items(size)
  rng.shuffle(edit items)
  width = 2 + rng.below(size / 3 + 1)
  density = 0.1 + 0.9 * rng.float()
  var requirements = List<Requirement>()
  for late in 0..size {
    for early in 0..late {
      is_required = match shape {
        :tangle => rng.chance(density * 8.0 / F64(size + 8))
        :braid => late - early <= 4 and rng.chance(density)
        :stages => early / width + 1 == late / width and rng.chance(density)
        :strands => late - early == width
      }

      if is_required {
        requirements.push(Requirement { first: items[early], second: items[late] })
      }
    }
  }

  rng.shuffle(edit requirements)
  requirements
}

// Whether the requirements lead from one item to another, as `[first][second]`.
pub fn closure(size: Size, requirements: [Requirement]) -> List<List<Bool>> {
  var leads = List.filled(size, List.filled(size, false))
  for each in requirements { leads[each.first][each.second] = true }
  for via in 0..size {
    for first in 0..size {
      for second in 0..size {
        if leads[first][via] and leads[via][second] { leads[first][second] = true }
      }
    }
  }

  leads
}
