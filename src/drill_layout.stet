// Works out what the screens of the follow-up questions have room for. It draws nothing.
import extra/tui { Run }
import ./deck { Deck }
import ./drill { Card, Question }
import ./layout { Lines, Room }
import ./widgets { heading, input_rows, warning }

// A chain is the question again with arrows, as in "Wash → ? → Dry".
pub const chain_indent = 4

// The count is a line such as "2 of 3 answered".
const count_height = 1

// Two rows of a refusal say what's wanted. Any more only repeat the question's name, so long names
// aren't cut for them.
const reserved_refusal_rows = 2

// Nor are they cut for more than the start of the note below a miss.
const reserved_note_rows = 1

// The parts of the screen, from the top. One that has no rows is left out.
pub data QuestionPlan {
  count_rows: Size,
  question: Lines,
  chain: Lines?,
  praise_rows: Size,
  refusal_rows: Size,
}

pub fn plan_question(
  panel: Room,
  deck: Deck,
  asked: Question,
  praise: Str,
  refusal: Str,
) -> QuestionPlan {
  var room = panel
  refusal_height = room.rows_for(refusal)
  name_width = room.name_width(input_rows + min(refusal_height, reserved_refusal_rows), width => [
    question_lines(deck, asked, width, room.columns).size,
  ])
  question = question_lines(deck, asked, name_width, room.columns)
  chain = chain_lines(deck, asked, "?", room.columns)

  // What matters most gets its rows first.
  room.allot(question.size)
  prompt_rows = room.allot(input_rows + refusal_height)
  count_rows = room.allot(count_height)
  praise_rows = room.allot(room.rows_for(praise))
  has_chain = room.allot(chain.size) == chain.size

  // A row that's to spare is kept for a refusal, so that nothing moves when one comes.
  spare_rows = room.allot(1)
  QuestionPlan {
    count_rows,
    question,
    chain: if has_chain { chain } else { none },
    praise_rows,
    refusal_rows: max(prompt_rows - input_rows, spare_rows),
  }
}

// The same for the screen that gives an answer away.
pub data MissPlan {
  count_rows: Size,
  question: Lines,
  answer: Lines,
  answer_indent: Size,
  note_rows: Size,
}

pub fn plan_miss(panel: Room, deck: Deck, card: Card, note: Str) -> MissPlan {
  var room = panel
  name = deck.names[card.answer]
  note_height = room.rows_for(note)
  name_width = room.name_width(reserved_note_rows, width => [
    question_lines(deck, card.question, width, room.columns).size,
    answer_lines(name, width, room.columns).size,
  ])
  question = question_lines(deck, card.question, name_width, room.columns)
  chain = chain_lines(deck, card.question, name, room.columns)

  // The answer is shown in its chain only if that costs nothing else its rows.
  has_chain = room.holds([count_height, question.size, chain.size, note_height])
  answer = if has_chain { chain } else { answer_lines(name, name_width, room.columns) }
  answer_indent = if has_chain { chain_indent } else { 0 }

  room.allot(question.size)
  room.allot(answer.size)
  note_rows = room.allot(note_height)
  count_rows = room.allot(count_height)
  MissPlan { count_rows, question, answer, answer_indent, note_rows }
}

fn question_lines(deck: Deck, question: Question, name_width: Size, columns: Size) -> Lines {
  phrases: List<Text> = match question {
    :before(item) => ["What comes just before", "{tui.truncate(deck.names[item], name_width)}?"]
    :after(item) => ["What comes just after", "{tui.truncate(deck.names[item], name_width)}?"]
    :between(first, last) => [
      "What comes directly between",
      tui.truncate(deck.names[first], name_width),
      "and",
      "{tui.truncate(deck.names[last], name_width)}?",
    ]
  }

  layout.flow(phrases.map(text => Run { text, style: heading }), columns)
}

// `blank` goes in the answer's place.
fn chain_lines(deck: Deck, question: Question, blank: Str, columns: Size) -> Lines {
  (answer, arrow) = (Run { text: blank, style: warning }, Run { text: "→" })
  phrases: List<Run> = match question {
    :before(item) => [answer, arrow, Run { text: deck.names[item] }]
    :after(item) => [Run { text: deck.names[item] }, arrow, answer]
    :between(first, last) => [
      Run { text: deck.names[first] },
      arrow,
      answer,
      arrow,
      Run { text: deck.names[last] },
    ]
  }

  layout.flow(phrases, max(columns - 2 * chain_indent, 0))
}

fn answer_lines(answer: Str, name_width: Size, columns: Size) -> Lines {
  name = Run { text: tui.truncate(answer, name_width), style: warning }
  layout.flow([Run { text: "Answer:" }, name], columns)
}
