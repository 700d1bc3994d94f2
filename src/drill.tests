import ./grade { Grade }
import ./models {
  Puzzle, SmallItem, always_precedes, chain, grade_whole, requirements_of, valid_orders,
}

const diamond = requirements_of([(0, 1), (0, 2), (1, 3), (2, 3)])

fn cards_for(precedence: Precedence, grade: Grade) -> List<Card> {
  cards(precedence, grade.whole_order(), grade.troublesome())
}

fn questions(precedence: Precedence, entries: [Item]) -> List<Question> {
  cards_for(precedence, grade_whole(precedence, entries)).map(card => card.question)
}

// The items that stand side by side if `answer` is right.
fn neighbors(question: Question, answer: Item) -> List<Item> {
  match question {
    :before(item) => [answer, item]
    :after(item) => [item, answer]
    :between(first, last) => [first, answer, last]
  }
}

test "a misplaced or forgotten item is asked about from three sides" {
  precedence = Precedence.new(5, chain(5))
  expect questions(precedence, [3, 0, 1, 2, 4]) == [:before(3), :after(3), :between(2, 4)]
  expect questions(precedence, [0, 1, 2, 4]) == [:before(3), :after(3), :between(2, 4)]
}

test "an item at either end has two questions" {
  precedence = Precedence.new(4, chain(4))
  expect questions(precedence, [3, 0, 1, 2]) == [:before(3), :after(2)]
  expect questions(precedence, [1, 2, 3, 0]) == [:after(0), :before(1)]
}

test "it doesn't ask what's between two items if several things are" {
  expect questions(Precedence.new(4, diamond), [1, 0, 2, 3]) == [:before(1), :after(1), :after(0)]
}

test "something that isn't on the list is never the answer" {
  expect Question.after(2).mark(Precedence.new(3, chain(3)), 3) == :wrong
}

test "a missed card comes back after the others" {
  precedence = Precedence.new(3, chain(3))
  var drill = Drill(cards_for(precedence, grade_whole(precedence, [2, 0, 1])))
  drill.answer(precedence, if each(true, false) { 0 } else { none })
  expect drill.waiting.map(card => card.question) == [:after(1), :before(2)]
  drill.answer(precedence, 2)
  drill.answer(precedence, 1)
  expect drill.waiting.is_empty()
}

test "an answer is wrong if no order has it there, and else right if all have it on that side" (
  seed: u64,
  a: SmallItem,
  b: SmallItem,
) {
  precedence = Puzzle(seed).precedence
  orders = valid_orders(precedence.stated)
  for question in [Question.before(a), Question.after(a), Question.between(a, b)] {
    for answer in 0..precedence.size {
      run = neighbors(question, answer)
      is_possible = orders.any(
        order => order.find(run[0]) is some(at) and order[at..].first_items(run.size) == run
      )
      is_required = every at in 1..run.size { always_precedes(orders, run[at - 1], run[at]) }
      mark = question.mark(precedence, answer)
      expect (mark is :wrong) == not is_possible
      expect (mark is :right) == (is_possible and is_required)
    }
  }
}

test "the cards can be answered, and cover the troublesome items alone" (seed: u64) {
  Puzzle { precedence, entries } = Puzzle(seed)
  grade = each(grade_whole(precedence, entries), Puzzle(seed).grade_stretch(seed))
  asked = cards_for(precedence, grade)
  expect Set.of(asked.map(card => card.question)).size == asked.size
  for card in asked {
    expect card.question.mark(precedence, card.answer) == :right
    expect neighbors(card.question, card.answer).any(item => grade.troublesome().has(item))
  }

  for item in grade.troublesome() {
    is_constrained = precedence.stated.any(each => each.first == item or each.second == item)
    expect asked.any(card => neighbors(card.question, card.answer).has(item)) == is_constrained
  }
}
