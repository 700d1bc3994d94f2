// A list, with the user's progress on it.
import ./deck { Deck }
import ./grade { Grade }
import ./names
import ./orders { is_valid_order, valid_order_has_no_clash }
import ./precedence { Item }
import ./progress { Progress }
import ./round { Round, is_round_of }
import ./store { Slot }

// `weak` is kept so that drawing a screen doesn't have to work out every name's key.
pub type Course {
  pub readonly deck: Frozen<Deck>,
  pub readonly progress: Progress,
  pub readonly weak: Set<Item>,
  pub readonly is_saved: Bool,
  slot: Slot,
  unsaved: Progress,
}
  claim are_the_weak(@weak, @deck.names, @progress)

spec fn are_the_weak(items: Set<Item>, all_names: [Text], progress: Progress) -> Bool {
  (every item in items { item < all_names.size })
    and every item, name in all_names { items.has(item) == progress.is_weak(names.key(name)) }
}

pub fn Course.open(take deck: Deck, take slot: Slot) -> Course {
  (progress, is_saved) = (slot.load(), true) catch _ { (Progress(), false) }
  weak = weak_items(deck, progress)
  Course { deck: Frozen.of(deck), progress, weak, is_saved, slot, unsaved: Progress() }
}

pub fn Course.is_same_list(self, other: Course) -> Bool {
  @slot.list is not none and @slot.list == other.slot.list
}

pub fn Course.study_order(self) -> List<Item> {
  claim is_valid_order(@deck.precedence, result)

  Grade(@deck.precedence, Round.whole(@deck.precedence), []).corrected
}

pub fn Course.short_round(self) -> Round? {
  claim if result is some(round) { is_round_of(round, @deck.precedence) }
  claim (result is none) == @weak.is_empty()

  // It's the round for the first weak item in the study order.
  claim every at, item in @study_order() {
    if @weak.has(item) and not @study_order()[..at].any(earlier => @weak.has(earlier)) {
      result == Round.short(@study_order(), at)
    }
  }

  order = @study_order()
  proof valid_order_has_no_clash(@deck.precedence, order)
  prove @weak.is_empty() or order.has(@weak.keys()[0])
  Round.short(order, try order.find_where(item => @weak.has(item)))
}

// Adds the grade to what's on the disk by now, which may mean waiting for another run. If that
// fails, `is_saved` is false, and the grade is kept to be saved with the next one.
pub fn Course.record_and_save(edit self, grade: Grade) {
  claim identical(@deck, old @deck)
  claim if grade.entries.is_empty() {
    identical(self, old self) and Slot.update never called
  } else if @is_saved {
    Slot.update returned _
  }

  if grade.entries.is_empty() { return }
  time = @progress.next_time(Clock.now())
  updated: Progress? = @slot.update((edit saved) => {
    saved.merge(@unsaved)
    saved.record(@deck.value, grade, time)
  }) catch _ {
    none
  }

  @is_saved = updated is not none
  if updated is some(saved) {
    @progress = saved
    @unsaved = Progress()
  } else {
    @progress.record(@deck.value, grade, time)
    @unsaved.record(@deck.value, grade, time)
  }

  @weak = weak_items(@deck.value, @progress)
}

fn weak_items(deck: Deck, progress: Progress) -> Set<Item> {
  claim are_the_weak(result, deck.names, progress)

  var weak = Set<Item>()
  if progress.by_key.is_empty() { return weak }
  for item, name in deck.names {
    if progress.is_weak(names.key(name)) { weak.add(item) }
  }

  weak
}
