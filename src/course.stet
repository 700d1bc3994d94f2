// A list, with the user's progress on it.
import ./deck { Deck }
import ./grade { Grade }
import ./names
import ./precedence { Item }
import ./progress { Progress }
import ./round { Round }

// `weak` is kept so that drawing a screen doesn't have to work out every name's key.
pub type Course {
  pub readonly deck: Frozen<Deck>,
  pub readonly progress: Progress = Progress {},
  pub readonly weak: Set<Item> = Set(),
}

pub fn Course.new(take deck: Deck) -> Course { Course { deck: Frozen.of(deck) } }

pub fn Course.study_order(self) -> List<Item> {
  Grade(@deck.precedence, Round.whole(@deck.precedence), []).corrected
}

// Returns none if no item is weak.
pub fn Course.short_round(self) -> Round? {
  order = @study_order()
  Round.short(order, try order.find_where(item => @weak.has(item)))
}

pub fn Course.count(edit self, grade: Grade) {
  if grade.entries.is_empty() { return }
  @progress.count(@deck.value, grade)
  @weak = weak_items(@deck.value, @progress)
}

fn weak_items(deck: Deck, progress: Progress) -> Set<Item> {
  var weak = Set<Item>()
  for item, name in deck.names {
    if progress.is_weak(names.key(name)) { weak.add(item) }
  }

  weak
}
