// Slow, plain answers for small lists, found by trying every order.
import ./precedence { Item, Requirement }

pub const small_size = 5
pub type SmallItem = Int where 0 <= it < small_size

pub fn requirements_of(pairs: [(Item, Item)]) -> List<Requirement> {
  pairs.map(((first, second)) => Requirement { first, second })
}

// Requires the items to come in the order of their numbers.
pub fn chain(size: Size) -> List<Requirement> {
  List.filled_by(size - 1, at => Requirement { first: at, second: at + 1 })
}

fn all_orders(size: Size) -> List<List<Item>> {
  if size == 0 { return [[]] }
  var orders = List<List<Item>>()
  for shorter in all_orders(size - 1) {
    for at in 0..size {
      var order = copy shorter
      order.insert(at, size - 1)
      orders.push(order)
    }
  }

  orders
}

const small_orders = all_orders(small_size)

pub fn is_before(order: [Item], first: Item, second: Item) -> Bool {
  order.find(first) is some(early) and order.find(second) is some(late) and early < late
}

pub fn valid_orders(requirements: [Requirement]) -> List<List<Item>> {
  small_orders.filter(order => requirements.all(each => is_before(order, each.first, each.second)))
}
