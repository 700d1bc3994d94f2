import ./models { SmallItem, chain, is_before, requirements_of, small_size, valid_orders }

test "a requirement carries through the items in between" {
  precedence = Precedence.new(200, chain(200))
  expect precedence.must_precede(0, 199) and not precedence.must_precede(199, 0)
}

test "a circle leaves out the items that only lead to it or from it" {
  requirements = requirements_of([(0, 1), (1, 2), (2, 3), (3, 4), (3, 1)])
  expect Precedence.new(5, requirements) fails Circle { items: [1, 2, 3] }
}

test "an item can't come before itself" {
  expect Precedence.new(2, requirements_of([(1, 1)])) fails Circle { items: [1] }
}

test "it agrees with trying every order" (pairs: List<(SmallItem, SmallItem)>) {
  requirements = pairs.map(((first, second)) => Requirement { first, second })
  orders = valid_orders(requirements)
  precedence = Precedence.new(small_size, requirements) catch circle {
    expect orders.is_empty()
    expect 0 < circle.items.size == Set.of(circle.items).size
    for at, first in circle.items {
      second = circle.items[(at + 1) % circle.items.size]
      expect requirements.has(Requirement { first, second })
    }

    return
  }

  expect not orders.is_empty()
  for a in 0..small_size {
    for b in 0..small_size {
      expect precedence.must_precede(a, b) == orders.all(order => is_before(order, a, b))
    }
  }
}
