// Judges one attempt at a list: what went wrong with each item, and the nearest valid order.
import ./blame { Selection, is_clash, is_selection, leaves_alone }
import ./precedence { Item, Placing, Precedence, satisfies }
import ./round { Round, is_round_of }

// `early` and `late` name the farthest entry that stays and that the item has to pass.
pub type Fault = early(Item) | late(Item) | forgotten

// `kept` is the entries that don't have to move. `corrected` has just the items that the round
// asked for.
pub type Grade {
  pub readonly round: Round,
  pub readonly entries: List<Item>,
  pub readonly kept: List<Item>,
  pub readonly corrected: List<Item>,
}
  claim is_order_of(@corrected, @round.asked) and are_among(@entries, @round.asked)
  // The entries that aren't blamed are in the same order before and after.
  claim @entries.filter(item => @kept.has(item)) == @kept
  claim @corrected.filter(item => @kept.has(item)) == @kept

// Items of a list of that size, with none repeated.
pub spec fn are_items(items: [Item], size: Int) -> Bool {
  every j in 0..items.size {
    items[j] < size and every i in 0..j { items[i] != items[j] }
  }
}

// Some of `asked`, with none repeated.
pub spec fn are_among(items: [Item], asked: [Item]) -> Bool {
  every j in 0..items.size {
    asked.has(items[j]) and every i in 0..j { items[i] != items[j] }
  }
}

// All of `asked`, once each.
pub spec fn is_order_of(order: [Item], asked: [Item]) -> Bool {
  order.size == asked.size and are_among(order, asked) and every item in asked { order.has(item) }
}

spec fn is_ahead(order: [Item], first: Item, second: Item) -> Bool {
  any j in 0..order.size { order[j] == second and order[..j].has(first) }
}

pub spec fn has_no_clash(precedence: Precedence, order: [Item]) -> Bool {
  every j in 0..order.size {
    every i in 0..j { not precedence.must_precede(order[j], order[i]) }
  }
}

// Every item appears once, and each stated requirement is met.
pub spec fn is_valid_order(precedence: Precedence, order: [Item]) -> Bool {
  order.size == precedence.size
    and are_items(order, precedence.size)
    and every stated in precedence.stated {
      every j in 0..order.size {
        every i in 0..=j { not (order[j] == stated.first and order[i] == stated.second) }
      }
    }
}

// What the rest of the program relies on, when it's given a grade and its list separately.
pub spec fn is_grade_for(grade: Grade, precedence: Precedence) -> Bool {
  is_valid_order(precedence, grade.round.before + grade.corrected + grade.round.after)
    // Every item has a fault, apart from the entries that stay.
    and every item in grade.corrected {
      (grade.fault(precedence, item) is none) == grade.kept.has(item)
    }
}

pub fn Grade.new(precedence: Precedence, round: Round, entries: [Item]) -> Grade {
  proved require is_round_of(round, precedence)
  require every j in 0..entries.size {
    round.asked.has(entries[j]) and every i in 0..j { entries[i] != entries[j] }
  }

  claim result.round == round and result.entries == entries
  claim result.is_perfect() == is_valid_order(precedence, round.before + entries + round.after)
  claim is_grade_for(result, precedence)

  // No valid order can be reached by moving fewer entries.
  claim every placing: Placing {
    every other: Selection {
      if satisfies(placing, precedence.size, precedence.stated)
          and leaves_alone(placing, entries, other.positions) {
        result.misplaced_count() <= entries.size - other.positions.size
      }
    }
  }

  positions = blame.staying(precedence, entries)
  kept = positions.map(at => entries[at])
  proof selecting_is_filtering(entries, precedence.size, positions, kept, entries.size, kept.size)
  prove if has_no_clash(precedence, entries) { kept.size == entries.size }

  corrected = complete(precedence, round.asked, entries, kept)
  proof putting_in_place(precedence, round, entries)
  proof putting_in_place(precedence, round, corrected)
  Grade { round, entries, kept, corrected }
}

pub fn Grade.misplaced_count(self) -> Int {
  claim result == @entries.count(item => not @kept.has(item))

  @entries.size - @kept.size
}

pub fn Grade.forgotten_count(self) -> Int {
  claim result == @corrected.count(item => not @entries.has(item))

  proof counting_the_rest(@corrected, @entries)
  @corrected.size - @entries.size
}

pub fn Grade.is_perfect(self) -> Bool { @kept.size == @corrected.size }

// The whole list, with the corrected stretch in its place.
pub fn Grade.whole_order(self) -> List<Item> { @round.before + @corrected + @round.after }

// The items that were misplaced or forgotten, in their corrected order.
pub fn Grade.troublesome(self) -> List<Item> {
  claim every item: Item {
    result.has(item) == (@round.asked.has(item) and not @kept.has(item))
  }

  @corrected.filter(item => not @kept.has(item))
}

pub fn Grade.fault(self, precedence: Precedence, item: Item) -> Fault? {
  claim (result is some(:forgotten)) == not @entries.has(item)

  // "Belongs after" and "belongs before" name an entry that stays, and that the item was on the
  // wrong side of.
  claim if result is some(:early(other)) {
    @kept.has(other) and precedence.must_precede(other, item) and is_ahead(@entries, item, other)
  }

  claim if result is some(:late(other)) {
    @kept.has(other) and precedence.must_precede(item, other) and is_ahead(@entries, other, item)
  }

  find_fault(precedence, @entries, @kept, item)
}

fn find_fault(precedence: Precedence, entries: [Item], kept: [Item], item: Item) -> Fault? {
  at = entries.find(item) else return :forgotten
  if kept.last_where(other => precedence.must_precede(other, item)) is some(other)
      and entries[at..].has(other) {
    return :early(other)
  }

  if kept.first_where(other => precedence.must_precede(item, other)) is some(other)
      and entries[..at].has(other) {
    return :late(other)
  }

  none
}

// Fits the rest of `asked` in among those that are kept.
fn complete(precedence: Precedence, asked: [Item], entries: [Item], kept: [Item]) -> List<Item> {
  proved require are_items(asked, precedence.size),
    are_among(kept, asked),
    has_no_clash(precedence, kept)
  claim are_items(result, precedence.size) and has_no_clash(precedence, result)
  claim is_order_of(result, asked)
  claim result.filter(item => kept.has(item)) == kept

  var order = copy kept
  for item in 0..precedence.size {
    invariant every done in 0..item {
      if asked.has(done) { order.has(done) }
    }

    invariant order.filter(each => kept.has(each)) == kept

    if order.has(item) or not asked.has(item) { continue }
    was_early = find_fault(precedence, entries, kept, item) is some(:early(_))
    fit_in(precedence, edit order, item, was_early)
  }

  proof pigeonhole(order, item => item, asked)
  proof pigeonhole(asked, item => item, order)
  order
}

// An item that came too early takes the first place that it can, and any other takes the last, so
// that neither goes farther than the items that are already in `order` make it.
fn fit_in(precedence: Precedence, edit order: List<Item>, item: Item, was_early: Bool) {
  proved require are_items(order, precedence.size), has_no_clash(precedence, order)
  proved require item < precedence.size, not order.has(item)
  claim are_items(order, precedence.size) and has_no_clash(precedence, order)
  claim any at in 0..order.size { order == (old order)[..at] + [item] + (old order)[at..] }

  first = if order.find_last_where(other => precedence.must_precede(other, item)) is some(at) {
    at + 1
  } else {
    0
  }

  last = order.find_where(other => precedence.must_precede(item, other)) else order.size

  // Otherwise something that follows the item would be ahead of something that precedes it, and
  // those two would clash.
  prove first <= last
  order.insert(if was_early { first } else { last }, item)
}

// For proofs: a valid order, written as the place of each item.
spec fn placing_of(order: [Item]) -> Placing {
  Placing {
    places: range_list(0, order.size).map(item => order.find_where(each => each == item) else 0),
  }
}

// A valid order has every item, and also meets the requirements that follow from those stated.
pub proof fn valid_order_has_no_clash(precedence: Precedence, order: [Item]) {
  require is_valid_order(precedence, order)
  claim has_no_clash(precedence, order) and every item in 0..precedence.size { order.has(item) }

  pigeonhole_in_range(order, item => item, 0, precedence.size)
  placing = placing_of(order)
  prove satisfies(placing, precedence.size, precedence.stated)
}

// Whether a stretch makes the whole list valid depends on the stretch alone.
proof fn putting_in_place(precedence: Precedence, round: Round, stretch: [Item]) {
  require is_round_of(round, precedence), are_among(stretch, round.asked)
  claim is_valid_order(precedence, round.before + stretch + round.after)
    == (stretch.size == round.asked.size and has_no_clash(precedence, stretch))

  order = round.before + stretch + round.after
  if is_valid_order(precedence, order) { valid_order_has_no_clash(precedence, order) }
}

// By induction on `done`, where the first `done` entries include `found` of those selected.
proof fn selecting_is_filtering(
  entries: [Item],
  size: Int,
  positions: [Size],
  kept: [Item],
  done: Int,
  found: Int,
) {
  require are_items(entries, size), is_selection(positions, entries.size)
  require kept.size == positions.size, every i in 0..kept.size { kept[i] == entries[positions[i]] }
  require 0 <= done <= entries.size, 0 <= found <= kept.size
  require every i in 0..kept.size { (positions[i] < done) == (i < found) }
  claim entries[..done].filter(item => kept.has(item)) == kept[..found]
  decreases done

  if done > 0 {
    is_kept = found > 0 and positions[found - 1] == done - 1
    selecting_is_filtering(
      entries,
      size,
      positions,
      kept,
      done - 1,
      if is_kept { found - 1 } else { found },
    )
  }
}

pub proof fn counting_the_rest(order: [Item], entries: [Item]) {
  require are_among(order, order), are_among(entries, order)
  claim order.count(item => not entries.has(item)) == order.size - entries.size

  said = order.filter(item => entries.has(item))
  pigeonhole(entries, item => item, said)
  pigeonhole(said, item => item, entries)
}
