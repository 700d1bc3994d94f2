// The words that claims use for orders of items, and some facts about them. None of it runs.
import ./precedence { Item, Placing, Precedence, satisfies }

// Items of a list of that size, with none repeated.
pub spec fn are_items(items: [Item], size: Int) -> Bool {
  every j in 0..items.size {
    items[j] < size and every i in 0..j { items[i] != items[j] }
  }
}

// Some of `asked`, with none repeated.
pub spec fn are_among(items: [Item], asked: [Item]) -> Bool {
  every j in 0..items.size {
    asked.has(items[j]) and every i in 0..j { items[i] != items[j] }
  }
}

// All of `asked`, once each.
pub spec fn is_order_of(order: [Item], asked: [Item]) -> Bool {
  order.size == asked.size and are_among(order, asked) and every item in asked { order.has(item) }
}

pub spec fn comes_before(order: [Item], first: Item, second: Item) -> Bool {
  any j in 0..order.size { order[j] == second and order[..j].has(first) }
}

pub spec fn has_no_clash(precedence: Precedence, order: [Item]) -> Bool {
  every j in 0..order.size {
    every i in 0..j { not precedence.must_precede(order[j], order[i]) }
  }
}

// Every item appears once, and each stated requirement is met.
pub spec fn is_valid_order(precedence: Precedence, order: [Item]) -> Bool {
  order.size == precedence.size
    and are_items(order, precedence.size)
    and every stated in precedence.stated {
      every j in 0..order.size {
        every i in 0..=j { not (order[j] == stated.first and order[i] == stated.second) }
      }
    }
}

// For proofs: a valid order, written as the place of each item.
spec fn placing_of(order: [Item]) -> Placing {
  Placing {
    places: range_list(0, order.size).map(item => order.find_where(each => each == item) else 0),
  }
}

// A valid order has every item, and also meets the requirements that follow from those stated.
pub proof fn valid_order_has_no_clash(precedence: Precedence, order: [Item]) {
  require is_valid_order(precedence, order)
  claim has_no_clash(precedence, order) and every item in 0..precedence.size { order.has(item) }

  pigeonhole_in_range(order, item => item, 0, precedence.size)
  placing = placing_of(order)
  prove satisfies(placing, precedence.size, precedence.stated)
}

pub proof fn counting_the_rest(order: [Item], entries: [Item]) {
  require are_among(order, order), are_among(entries, order)
  claim order.count(item => not entries.has(item)) == order.size - entries.size

  said = order.filter(item => entries.has(item))
  pigeonhole(entries, item => item, said)
  pigeonhole(said, item => item, entries)
}
