// The follow-up questions about the items that went wrong.
import ./orders { is_valid_order, valid_order_has_no_clash }
import ./precedence { Item, Placing, Precedence, satisfies, some_placing }

// What comes just before an item, just after it, or directly between two?
pub type Question = before(Item) | after(Item) | between(Item, Item)

// `answer` is the one to show, though others may be right too.
pub data Card { question: Question, answer: Item }

// The items that stand side by side if `answer` is right.
spec fn run_of(question: Question, answer: Item) -> [Item] {
  match question {
    :before(item) => [answer, item]
    :after(item) => [item, answer]
    :between(first, last) => [first, answer, last]
  }
}

spec fn are_adjacent(placing: Placing, first: Item, second: Item) -> Bool {
  first < placing.places.size
    and second < placing.places.size
    and placing.places[first] + 1 == placing.places[second]
}

spec fn is_answer_in(placing: Placing, question: Question, answer: Item) -> Bool {
  placing.places.all_distinct(place => place) and match question {
    :before(item) => are_adjacent(placing, answer, item)
    :after(item) => are_adjacent(placing, item, answer)
    :between(first, last) =>
      are_adjacent(placing, first, answer) and are_adjacent(placing, answer, last)
  }
}

spec fn is_placed_before(placing: Placing, first: Item, second: Item) -> Bool {
  first < placing.places.size
    and second < placing.places.size
    and placing.places[first] < placing.places[second]
}

// `answer` is on the side that's asked for of each item that the question names, near or far.
spec fn is_on_its_side(placing: Placing, question: Question, answer: Item) -> Bool {
  match question {
    :before(item) => is_placed_before(placing, answer, item)
    :after(item) => is_placed_before(placing, item, answer)
    :between(first, last) =>
      is_placed_before(placing, first, answer) and is_placed_before(placing, answer, last)
  }
}

// A `possible` answer can stand in that place, but needn't be on that side. It's neither right nor
// wrong.
pub type Mark = right | possible | wrong

pub fn Question.mark(self, precedence: Precedence, answer: Item) -> Mark {
  // An answer is wrong exactly when no valid order has it in that place.
  claim (result is not :wrong) == any placing: Placing {
    satisfies(placing, precedence.size, precedence.stated) and is_answer_in(placing, self, answer)
  }

  // Any other is right exactly when every valid order has it on that side.
  claim if result is not :wrong {
    (result is :right) == every placing: Placing {
      if satisfies(placing, precedence.size, precedence.stated) {
        is_on_its_side(placing, self, answer)
      }
    }
  }

  if not @allows(precedence, answer) { return :wrong }
  is_required = match self {
    :before(item) => precedence.must_precede(answer, item)
    :after(item) => precedence.must_precede(item, answer)
    :between(first, last) =>
      precedence.must_precede(first, answer) and precedence.must_precede(answer, last)
  }

  spec run = run_of(self, answer)
  prove is_required
    or not is_on_its_side(placing_late(precedence, run[0]), self, answer)
    or not is_on_its_side(placing_late(precedence, answer), self, answer)

  if is_required { :right } else { :possible }
}

fn Question.allows(self, precedence: Precedence, answer: Item) -> Bool {
  // An answer that's true of some valid order is always allowed.
  claim every placing: Placing {
    if satisfies(placing, precedence.size, precedence.stated)
        and is_answer_in(placing, self, answer) {
      result
    }
  }

  // No other answer is.
  claim if result {
    any placing: Placing {
      satisfies(placing, precedence.size, precedence.stated) and is_answer_in(placing, self, answer)
    }
  }

  is_allowed = match self {
    :before(item) => can_be_adjacent(precedence, answer, item)
    :after(item) => can_be_adjacent(precedence, item, answer)
    :between(first, last) => can_be_adjacent(precedence, first, answer)
      and can_be_adjacent(precedence, answer, last)
      and can_be_adjacent(precedence, first, last, ignoring: answer)
  }

  spec run = run_of(self, answer)
  prove if is_allowed {
    any placing: Placing {
      satisfies(placing, precedence.size, precedence.stated) and is_answer_in(placing, self, answer)
    }
  } by {
    prove can_stand_together(precedence, run) by { cases self }
    spec placing = placing_around(precedence, run)
    prove is_answer_in(placing, self, answer)
  }

  is_allowed
}

fn can_be_adjacent(
  precedence: Precedence,
  first: Item,
  second: Item,
  ignoring: Item? = none,
) -> Bool {
  claim result
    == (first < precedence.size
      and second < precedence.size
      and first != second
      and not precedence.must_precede(second, first)
      and every item in 0..precedence.size {
        if precedence.must_precede(first, item) and precedence.must_precede(item, second) {
          item == ignoring
        }
      })

  if first >= precedence.size or second >= precedence.size { return false }
  if first == second or precedence.must_precede(second, first) { return false }
  for item in 0..precedence.size {
    if item != ignoring
        and precedence.must_precede(first, item)
        and precedence.must_precede(item, second) {
      return false
    }
  }

  true
}

// The card names an item that was misplaced or left out, and the answer that it shows is right.
spec fn is_fair(card: Card, precedence: Precedence, troublesome: [Item]) -> Bool {
  card.question.mark(precedence, card.answer) is :right
    and any item in run_of(card.question, card.answer) { troublesome.has(item) }
}

spec fn asks(cards: [Card], question: Question) -> Bool {
  any card in cards { card.question == question }
}

// If the item at `at` went wrong, and has to be between its two neighbors, that's asked.
spec fn asks_between(
  cards: [Card],
  precedence: Precedence,
  order: [Item],
  troublesome: [Item],
  at: Int,
) -> Bool {
  if not 0 < at < order.size - 1 { return true }
  not troublesome.has(order[at])
    or not precedence.must_precede(order[at - 1], order[at])
    or not precedence.must_precede(order[at], order[at + 1])
    or asks(cards, :between(order[at - 1], order[at + 1]))
}

// Asks for each troublesome item's nearest required neighbors, and then for the item itself. The
// cards go by kind, so that those about one item are spread out. `order` is the whole list,
// corrected.
pub fn cards(precedence: Precedence, order: [Item], troublesome: [Item]) -> List<Card> {
  proved require is_valid_order(precedence, order)
  claim every card in result { is_fair(card, precedence, troublesome) }

  // No mistake is passed over, on either side that has a requirement.
  claim every stated in precedence.stated {
    (not troublesome.has(stated.first) or asks(result, :after(stated.first)))
      and (not troublesome.has(stated.second) or asks(result, :before(stated.second)))
  }

  claim every at in 0..order.size { asks_between(result, precedence, order, troublesome, at) }

  proof valid_order_has_no_clash(precedence, order)
  var earlier = List<Card>(), later = List<Card>(), own = List<Card>()
  for at, item in order {
    invariant every card in earlier { is_fair(card, precedence, troublesome) }
    invariant every card in later { is_fair(card, precedence, troublesome) }
    invariant every card in own { is_fair(card, precedence, troublesome) }
    invariant every done in 0..at { asks_between(own, precedence, order, troublesome, done) }
    invariant every stated in precedence.stated {
      if order[..at].has(stated.first) {
        not troublesome.has(stated.first) or asks(later, :after(stated.first))
      }
    }

    invariant every stated in precedence.stated {
      if order[..at].has(stated.second) {
        not troublesome.has(stated.second) or asks(earlier, :before(stated.second))
      }
    }

    if not troublesome.has(item) { continue }
    (before, after) = required_neighbors(precedence, order, at)
    if before is some(answer) { earlier.push(Card { question: :before(item), answer }) }
    if after is some(answer) { later.push(Card { question: :after(item), answer }) }
    if ask_for(precedence, item, before, after) is some(question) {
      own.push(Card { question, answer: item })
    }
  }

  without_repeats(earlier + later + own)
}

// The nearest items in `order` that must come before and after the one at `at`.
fn required_neighbors(precedence: Precedence, order: [Item], at: Size) -> (Item?, Item?) {
  proved require at < order.size, is_valid_order(precedence, order)
  claim match result.0 {
    some(before) => can_be_adjacent(precedence, before, order[at])
    none => every stated in precedence.stated { stated.second != order[at] }
  }

  claim match result.1 {
    some(after) => can_be_adjacent(precedence, order[at], after)
    none => every stated in precedence.stated { stated.first != order[at] }
  }

  proof valid_order_has_no_clash(precedence, order)
  prove every stated in precedence.stated {
    (stated.second != order[at] or order[..at].has(stated.first))
      and (stated.first != order[at] or order[at..].has(stated.second))
  } by {
    prove order.has(stated.first) and order.has(stated.second)
  }

  before: Item? = order[..at].last_where(other => precedence.must_precede(other, order[at]))
  after: Item? = order[at..].first_where(other => precedence.must_precede(order[at], other))
  (before, after)
}

// Keeps the first card that asks each question.
fn without_repeats(all: [Card]) -> List<Card> {
  claim every card in result { all.has(card) }
  claim every card in all { asks(result, card.question) }

  var asked = Set<Question>(), unique = List<Card>()
  for card in all {
    invariant every question in asked { asks(unique, question) }

    if asked.add(card.question) { unique.push(card) }
  }

  unique
}

// An item that can go anywhere has nothing to ask about.
fn ask_for(precedence: Precedence, item: Item, before: Item?, after: Item?) -> Question? {
  match (before, after) {
    (some(first), some(last)) if can_be_adjacent(precedence, first, last, ignoring: item) =>
      :between(first, last)
    (some(first), _) => :after(first)
    (none, some(last)) => :before(last)
    (none, none) => none
  }
}

pub data Verdict { card: Card, given: Item?, is_right: Bool }

// A card that's missed goes to the back, until each has been answered.
pub type Drill {
  pub readonly waiting: List<Card>,
  pub readonly total: Size,
  pub readonly last_verdict: Verdict? = none,
}
  claim every method except [answer] { @waiting == old @waiting }

pub fn Drill.new(take waiting: List<Card>) -> Drill {
  claim result.waiting == old waiting

  Drill { total: waiting.size, waiting }
}

// An answer to the first question that's neither right nor wrong.
pub spec fn is_refused(drill: Drill, precedence: Precedence, given: Item?) -> Bool {
  drill.waiting.size > 0
    and given is some(item)
    and drill.waiting[0].question.mark(precedence, item) is :possible
}

// A right answer is marked right and ends its card, and no other card is lost.
pub spec fn is_answered(before: Drill, after: Drill, precedence: Precedence, given: Item?) -> Bool {
  before.waiting.size > 0
    and after.last_verdict is some(verdict)
    and verdict.card == before.waiting[0]
    and verdict.given == given
    and verdict.is_right
      == (given is some(item) and verdict.card.question.mark(precedence, item) is :right)
    and after.waiting
      == if verdict.is_right {
        before.waiting[1..]
      } else {
        before.waiting[1..] + before.waiting[..1]
      }
}

pub data NotRequired { question: Question }

// `given` is none if the user gave up. It fails if the answer is neither right nor wrong.
pub fn Drill.answer(edit self, precedence: Precedence, given: Item?) {
  require not @waiting.is_empty()
  claim fails == is_refused(old self, precedence, given)
  claim if fails {
    identical(self, old self)
  } else {
    is_answered(old self, self, precedence, given)
  }

  // A question can't be passed by naming an item that could as well be on the other side.
  claim every placing: Placing {
    if @waiting.size < (old @waiting).size
        and satisfies(placing, precedence.size, precedence.stated) {
      given is some(item) and is_on_its_side(placing, (old @waiting)[0].question, item)
    }
  }

  question = @waiting[0].question
  is_right = match given.map(item => question.mark(precedence, item)) {
    some(:right) => true
    some(:possible) => fail NotRequired { question }
    some(:wrong) | none => false
  }

  card = @waiting.remove(0)
  if not is_right { @waiting.push(card) }
  @last_verdict = Verdict { card, given, is_right }
}

pub fn Drill.dismiss_verdict(edit self) { @last_verdict = none }

// For proofs: a valid order in which only what must follow `item` does.
spec fn placing_late(precedence: Precedence, item: Item) -> Placing {
  require item < precedence.size
  claim satisfies(result, precedence.size, precedence.stated)
  claim every other in 0..precedence.size {
    if is_placed_before(result, item, other) { precedence.must_precede(item, other) }
  }

  base = some_placing(precedence)
  span = (precedence.size + 1) * precedence.size
  Placing {
    places: range_list(0, precedence.size).map(other => {
      place = base.places.get(other) else 0
      if other == item or precedence.later[item].has(other) { place + span } else { place }
    }),
  }
}

// For proofs: the items of `run` are in a possible order, and nothing else has to come between
// them.
spec fn can_stand_together(precedence: Precedence, run: [Item]) -> Bool {
  every j in 0..run.size {
    run[j] < precedence.size and every i in 0..j {
      run[i] != run[j]
        and not precedence.must_precede(run[j], run[i])
        and every item in 0..precedence.size {
          if precedence.must_precede(run[i], item) and precedence.must_precede(item, run[j]) {
            run.has(item)
          }
        }
    }
  }
}

// A valid order with `run` side by side: first what must precede any of it, then the run, and then
// everything else.
spec fn placing_around(precedence: Precedence, run: [Item]) -> Placing {
  require can_stand_together(precedence, run)
  claim satisfies(result, precedence.size, precedence.stated)
  claim result.places.all_distinct(place => place)
  claim every at, item in run { result.places[item] == at }

  base = some_placing(precedence)
  span = (precedence.size + 1) * precedence.size
  Placing {
    places: range_list(0, precedence.size)
      .map(item => place_around(precedence, run, base.places, span, item)),
  }
}

spec fn place_around(
  precedence: Precedence,
  run: [Item],
  base: [Int],
  span: Int,
  item: Int,
) -> Int {
  if run.find_where(each => each == item) is some(at) { return at }
  place = base.get(item) else 0
  if 0 <= item < precedence.size and run.any(each => precedence.later[item].has(each)) {
    place - span
  } else {
    place + run.size
  }
}
