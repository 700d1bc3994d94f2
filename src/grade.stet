// Judges one attempt at a list: what went wrong with each item, and the nearest valid order.
import ./blame { Selection, is_selection, leaves_alone }
import ./orders {
  are_among, are_items, comes_before, counting_the_rest, has_no_clash, is_order_of, is_valid_order,
  valid_order_has_no_clash,
}
import ./precedence { Item, Placing, Precedence, satisfies }
import ./round { Round, is_round_of }

// `early` and `late` name the farthest entry that stays and that the item has to pass.
pub type Fault = early(Item) | late(Item) | forgotten

// `kept` is the entries that don't have to move. `corrected` has just the items that the round
// asked for.
pub type Grade {
  pub readonly round: Round,
  pub readonly entries: List<Item>,
  pub readonly kept: List<Item>,
  pub readonly corrected: List<Item>,
}
  claim is_order_of(@corrected, @round.asked) and are_among(@entries, @round.asked)
  // The entries that aren't blamed are in the same order before and after.
  claim @entries.filter(item => @kept.has(item)) == @kept
  claim @corrected.filter(item => @kept.has(item)) == @kept

// What the rest of the program relies on, when it's given a grade and its list separately.
pub spec fn is_grade_for(grade: Grade, precedence: Precedence) -> Bool {
  is_valid_order(precedence, grade.round.before + grade.corrected + grade.round.after)
    // Every item has a fault, apart from the entries that stay.
    and every item in grade.corrected {
      (grade.fault(precedence, item) is none) == grade.kept.has(item)
    }
}

pub fn Grade.new(precedence: Precedence, round: Round, entries: [Item]) -> Grade {
  proved require is_round_of(round, precedence)
  require every j in 0..entries.size {
    round.asked.has(entries[j]) and every i in 0..j { entries[i] != entries[j] }
  }

  claim result.round == round and result.entries == entries
  claim result.is_perfect() == is_valid_order(precedence, round.before + entries + round.after)
  claim is_grade_for(result, precedence)

  // No valid order can be reached by moving fewer entries.
  claim every placing: Placing {
    every other: Selection {
      if satisfies(placing, precedence.size, precedence.stated)
          and leaves_alone(placing, entries, other.positions) {
        result.misplaced_count() <= entries.size - other.positions.size
      }
    }
  }

  positions = blame.staying(precedence, entries)
  kept = positions.map(at => entries[at])
  proof selecting_is_filtering(entries, precedence.size, positions, kept, entries.size, kept.size)
  prove if has_no_clash(precedence, entries) { kept.size == entries.size }

  corrected = complete(precedence, round.asked, entries, kept)
  proof putting_in_place(precedence, round, entries)
  proof putting_in_place(precedence, round, corrected)
  Grade { round, entries, kept, corrected }
}

pub fn Grade.misplaced_count(self) -> Int {
  claim result == @entries.count(item => not @kept.has(item))

  @entries.size - @kept.size
}

pub fn Grade.forgotten_count(self) -> Int {
  claim result == @corrected.count(item => not @entries.has(item))

  proof counting_the_rest(@corrected, @entries)
  @corrected.size - @entries.size
}

pub fn Grade.is_perfect(self) -> Bool { @kept.size == @corrected.size }

// The whole list, with the corrected stretch in its place.
pub fn Grade.whole_order(self) -> List<Item> { @round.before + @corrected + @round.after }

// The items that were misplaced or forgotten, in their corrected order.
pub fn Grade.troublesome(self) -> List<Item> {
  claim every item: Item {
    result.has(item) == (@round.asked.has(item) and not @kept.has(item))
  }

  @corrected.filter(item => not @kept.has(item))
}

pub fn Grade.fault(self, precedence: Precedence, item: Item) -> Fault? {
  claim (result is some(:forgotten)) == not @entries.has(item)

  // "Belongs after" and "belongs before" name an entry that stays, and that the item was on the
  // wrong side of.
  claim if result is some(:early(other)) {
    @kept.has(other)
      and precedence.must_precede(other, item)
      and comes_before(@entries, item, other)
  }

  claim if result is some(:late(other)) {
    @kept.has(other)
      and precedence.must_precede(item, other)
      and comes_before(@entries, other, item)
  }

  find_fault(precedence, @entries, @kept, item)
}

fn find_fault(precedence: Precedence, entries: [Item], kept: [Item], item: Item) -> Fault? {
  at = entries.find(item) else return :forgotten
  if kept.last_where(other => precedence.must_precede(other, item)) is some(other)
      and entries[at..].has(other) {
    return :early(other)
  }

  if kept.first_where(other => precedence.must_precede(item, other)) is some(other)
      and entries[..at].has(other) {
    return :late(other)
  }

  none
}

// Fits the rest of `asked` in among those that are kept.
fn complete(precedence: Precedence, asked: [Item], entries: [Item], kept: [Item]) -> List<Item> {
  proved require are_items(asked, precedence.size),
    are_among(kept, asked),
    has_no_clash(precedence, kept)
  claim are_items(result, precedence.size) and has_no_clash(precedence, result)
  claim is_order_of(result, asked)
  claim result.filter(item => kept.has(item)) == kept

  var order = copy kept
  for item in 0..precedence.size {
    invariant every done in 0..item {
      if asked.has(done) { order.has(done) }
    }

    invariant order.filter(each => kept.has(each)) == kept

    if order.has(item) or not asked.has(item) { continue }
    was_early = find_fault(precedence, entries, kept, item) is some(:early(_))
    fit_in(precedence, edit order, item, was_early)
  }

  proof pigeonhole(order, item => item, asked)
  proof pigeonhole(asked, item => item, order)
  order
}

// An item that came too early takes the first place that it can, and any other takes the last, so
// that neither goes farther than the items that are already in `order` make it.
fn fit_in(precedence: Precedence, edit order: List<Item>, item: Item, was_early: Bool) {
  proved require are_items(order, precedence.size), has_no_clash(precedence, order)
  proved require item < precedence.size, not order.has(item)
  claim are_items(order, precedence.size) and has_no_clash(precedence, order)
  claim any at in 0..order.size { order == (old order)[..at] + [item] + (old order)[at..] }

  first = if order.find_last_where(other => precedence.must_precede(other, item)) is some(at) {
    at + 1
  } else {
    0
  }

  last = order.find_where(other => precedence.must_precede(item, other)) else order.size

  // Otherwise something that follows the item would be ahead of something that precedes it, and
  // those two would clash.
  prove first <= last
  order.insert(if was_early { first } else { last }, item)
}

// Whether a stretch makes the whole list valid depends on the stretch alone.
proof fn putting_in_place(precedence: Precedence, round: Round, stretch: [Item]) {
  require is_round_of(round, precedence), are_among(stretch, round.asked)
  claim is_valid_order(precedence, round.before + stretch + round.after)
    == (stretch.size == round.asked.size and has_no_clash(precedence, stretch))

  order = round.before + stretch + round.after
  if is_valid_order(precedence, order) { valid_order_has_no_clash(precedence, order) }
}

// By induction on `done`, where the first `done` entries include `found` of those selected.
proof fn selecting_is_filtering(
  entries: [Item],
  size: Int,
  positions: [Size],
  kept: [Item],
  done: Int,
  found: Int,
) {
  require are_items(entries, size), is_selection(positions, entries.size)
  require kept.size == positions.size, every i in 0..kept.size { kept[i] == entries[positions[i]] }
  require 0 <= done <= entries.size, 0 <= found <= kept.size
  require every i in 0..kept.size { (positions[i] < done) == (i < found) }
  claim entries[..done].filter(item => kept.has(item)) == kept[..found]
  decreases done

  if done > 0 {
    is_kept = found > 0 and positions[found - 1] == done - 1
    selecting_is_filtering(
      entries,
      size,
      positions,
      kept,
      done - 1,
      if is_kept { found - 1 } else { found },
    )
  }
}
