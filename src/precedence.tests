import random
import ./models {
  Shape, SmallItem, branching, chain, is_before, pick, requirements_of, small_size, valid_orders,
}

test "a requirement carries through the items in between" {
  precedence = Precedence.new(200, chain(200))
  expect precedence.must_precede(0, 199) and not precedence.must_precede(199, 0)
}

test "a circle leaves out the items that only lead to it or from it" {
  requirements = requirements_of([(0, 1), (1, 2), (2, 3), (3, 4), (3, 1)])
  expect Precedence.new(5, requirements) fails Circle { items: [1, 2, 3] }
}

test "an item can't come before itself" {
  expect Precedence.new(2, requirements_of([(1, 1)])) fails Circle { items: [1] }
}

test "it agrees with trying every order" (pairs: List<(SmallItem, SmallItem)>) {
  requirements = pairs.map(((first, second)) => Requirement { first, second })
  orders = valid_orders(requirements)
  precedence = Precedence.new(small_size, requirements) catch circle {
    expect orders.is_empty()
    expect 0 < circle.items.size == Set.of(circle.items).size
    for at, first in circle.items {
      second = circle.items[(at + 1) % circle.items.size]
      expect requirements.has(Requirement { first, second })
    }

    return
  }

  expect not orders.is_empty()
  for a in 0..small_size {
    for b in 0..small_size {
      expect precedence.must_precede(a, b) == orders.all(order => is_before(order, a, b))
    }
  }
}

// The fewest requirements that lead from one item to another, if any do.
fn distance(size: Size, requirements: [Requirement], from: Item, to: Item) -> Int? {
  var reached: List<Item> = [from]
  for steps in 0..size {
    if reached.has(to) { return steps }
    reached =
      Set.of(requirements.filter(each => reached.has(each.first)).map(each => each.second)).keys()
  }

  none
}

test "the circle is the shortest through the first requirement that closes any" (seed: u64) {
  size = 12
  var rng = random.new(seed)
  shape = pick(edit rng, Shape.all)
  var requirements = branching(edit rng, shape, size)
  for _ in 0..4 {
    first = rng.below(size)
    second = (first + rng.between(1, size - 1)) % size
    requirements.insert(rng.below(requirements.size + 1), Requirement { first, second })
  }

  for at, closing in requirements {
    way_back = distance(size, requirements[..at], closing.second, closing.first) else continue
    _ = Precedence.new(size, requirements) catch circle {
      expect circle.items.size == way_back + 1
      expect circle.items.first() == closing.second and circle.items.last() == closing.first
      return
    }

    panic("a list with a circle was accepted")
  }

  expect Precedence.new(size, requirements) succeeds
}
