// The follow-up questions about the items that went wrong.
import ./grade { Grade }
import ./precedence { Item, Placing, Precedence, satisfies }

// What comes just before an item, just after it, or between two?
pub type Question = before(Item) | after(Item) | between(Item, Item)

// `answer` is the one to show, though others may be right too.
pub data Card { question: Question, answer: Item }

spec fn are_adjacent(placing: Placing, first: Item, second: Item) -> Bool {
  first < placing.places.size
    and second < placing.places.size
    and placing.places[first] + 1 == placing.places[second]
}

spec fn is_answer_in(placing: Placing, question: Question, answer: Item) -> Bool {
  placing.places.all_distinct(place => place) and match question {
    :before(item) => are_adjacent(placing, answer, item)
    :after(item) => are_adjacent(placing, item, answer)
    :between(first, last) =>
      are_adjacent(placing, first, answer) and are_adjacent(placing, answer, last)
  }
}

pub fn Question.accepts(self, precedence: Precedence, answer: Item) -> Bool {
  // An answer that's true of some valid order is never refused.
  claim every placing: Placing {
    if satisfies(placing, precedence.size, precedence.stated)
        and is_answer_in(placing, self, answer) {
      result
    }
  }

  match self {
    :before(item) => can_be_adjacent(precedence, answer, item)
    :after(item) => can_be_adjacent(precedence, item, answer)
    :between(first, last) => can_be_adjacent(precedence, first, answer)
      and can_be_adjacent(precedence, answer, last)
      and can_be_adjacent(precedence, first, last, ignoring: answer)
  }
}

fn can_be_adjacent(
  precedence: Precedence,
  first: Item,
  second: Item,
  ignoring: Item? = none,
) -> Bool {
  if first == second or precedence.must_precede(second, first) { return false }
  for item in 0..precedence.size {
    if item != ignoring
        and precedence.must_precede(first, item)
        and precedence.must_precede(item, second) {
      return false
    }
  }

  true
}

// Asks for each troublesome item's nearest required neighbors, and then for the item itself. The
// cards go by kind, so that those about one item are spread out.
pub fn cards(precedence: Precedence, grade: Grade) -> List<Card> {
  var earlier = List<Card>(), later = List<Card>(), own = List<Card>()
  for at, item in grade.corrected {
    if grade.kept.has(item) { continue }
    before: Item? = grade.corrected[..at].last_where(other => precedence.must_precede(other, item))
    after: Item? = grade.corrected[at..].first_where(other => precedence.must_precede(item, other))
    if before is some(answer) { earlier.push(Card { question: :before(item), answer }) }
    if after is some(answer) { later.push(Card { question: :after(item), answer }) }
    if ask_for(precedence, item, before, after) is some(question) {
      own.push(Card { question, answer: item })
    }
  }

  var asked = Set<Question>(), unique = List<Card>()
  for card in earlier + later + own {
    if asked.add(card.question) { unique.push(card) }
  }

  unique
}

// An item that can go anywhere has nothing to ask about.
fn ask_for(precedence: Precedence, item: Item, before: Item?, after: Item?) -> Question? {
  match (before, after) {
    (some(first), some(last)) if can_be_adjacent(precedence, first, last, ignoring: item) =>
      :between(first, last)
    (some(first), _) => :after(first)
    (none, some(last)) => :before(last)
    (none, none) => none
  }
}

pub data Verdict { card: Card, given: Item?, is_right: Bool }

// A card that's missed goes to the back, until each has been answered.
pub type Drill {
  pub readonly waiting: List<Card>,
  pub readonly total: Size,
  pub readonly last_verdict: Verdict? = none,
}

pub fn Drill.new(take waiting: List<Card>) -> Drill { Drill { total: waiting.size, waiting } }

// `given` is none if the user gave up.
pub fn Drill.answer(edit self, precedence: Precedence, given: Item?) {
  require not @waiting.is_empty()

  // A right answer is marked right and ends its card, and no other card is lost.
  claim @last_verdict is some(verdict)
    and verdict.is_right
      == (given is some(item) and (old @waiting)[0].question.accepts(precedence, item))
    and @waiting
      == if verdict.is_right {
        (old @waiting)[1..]
      } else {
        (old @waiting)[1..] + (old @waiting)[..1]
      }

  card = @waiting.remove(0)
  is_right = given is some(item) and card.question.accepts(precedence, item)
  if not is_right { @waiting.push(card) }
  @last_verdict = Verdict { card, given, is_right }
}

pub fn Drill.dismiss_verdict(edit self) { @last_verdict = none }
