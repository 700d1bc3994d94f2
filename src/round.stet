// Which items an attempt asks for: the whole list, or a short stretch of it.
import ./orders { are_items }
import ./precedence { Item, Precedence }

const short_size = 7

// How many places before the first weak item a short round starts.
const run_up = 2

// `before` and `after` are the rest of the list, in the order that it keeps around the stretch.
pub data Round { before: List<Item>, asked: List<Item>, after: List<Item>, is_short: Bool }

// Each item is in one of the three parts, and only those that are asked for can be out of order,
// among themselves.
pub spec fn is_round_of(round: Round, precedence: Precedence) -> Bool {
  order = round.before + round.asked + round.after
  order.size == precedence.size and are_items(order, precedence.size) and every j in 0..order.size {
    every i in 0..j {
      if precedence.must_precede(order[j], order[i]) {
        round.before.size <= i and j < round.before.size + round.asked.size
      }
    }
  }
}

pub fn Round.whole(precedence: Precedence) -> Round {
  claim is_round_of(result, precedence) and result.before.is_empty() and result.after.is_empty()

  asked = List.filled_by(precedence.size, item => Item(item))
  Round { before: [], asked, after: [], is_short: false }
}

// `weak_at` is the first weak item's position in `order`.
pub fn Round.short(order: [Item], weak_at: Size) -> Round {
  require weak_at < order.size
  claim result.before + result.asked + result.after == order
  claim result.asked.size == min(7, order.size)

  // It starts two places before the weak item, unless that would run off an end.
  claim result.before.size == max(min(weak_at - 2, order.size - 7), 0)
  claim result.asked.has(order[weak_at])

  size = min(short_size, order.size)
  start = (weak_at - run_up).clamp(0, order.size - size)
  Round {
    before: order[..start],
    asked: order[start..start + size],
    after: order[start + size..],
    is_short: true,
  }
}
