// The screens of the follow-up questions, and their keys.
import extra/term_ui as ui
import extra/tui { Run }
import ./app { App }
import ./deck { Deck }
import ./drill { Drill, Question, Verdict }
import ./layout { Room }
import ./widgets {
  good, heading, muted, offer_another_try, paragraph, prompt, refusal_text, warning,
}

const chain_indent = 4

pub fn show_drill(edit app: App, drill: Drill, edit room: Room) {
  count = "{drill.total - drill.waiting.size} of {drill.total} answered"

  // A miss gets the screen to itself, so that its answer is gone when the question comes back.
  if drill.last_verdict is some(verdict) and not verdict.is_right {
    return show_miss(edit app, verdict, count, edit room)
  }

  last_praise = drill.last_verdict.map(verdict => praise(app.deck().value, verdict)) else ""
  if drill.waiting.first() is some(card) {
    return show_question(edit app, card.question, count, last_praise, edit room)
  }

  closing = if drill.total == 0 {
    "What you left out can go anywhere, so there's nothing to ask."
  } else {
    "That's all of them. Now try the whole list again."
  }

  ui.label(count, style: muted)
  ui.text(closing, style: heading)
  ui.spacer()
  if not last_praise.is_empty() { ui.text(last_praise, style: good) }
  offer_another_try(edit app)
}

fn show_question(edit app: App, question: Question, count: Str, last_praise: Str, edit room: Room) {
  deck = app.deck()
  refusal_rows = room.rows_for(refusal_text(app))

  // Two rows of a refusal say what's wanted. Any more only repeat the question's name.
  name_width = room.name_width(
    room.shared_by(2) - 1 - min(refusal_rows, 2),
    width => question_lines(deck.value, question, width, room.columns).size,
  )
  asked = question_lines(deck.value, question, name_width, room.columns)
  chained = chain_lines(deck.value, question, "?", room.columns)

  // What matters most gets its rows first.
  room.allot(asked.size)
  prompt_rows = room.allot(1 + refusal_rows)
  count_rows = room.allot(1)
  praise_rows = room.allot(room.rows_for(last_praise))
  has_chain = room.allot(chained.size) == chained.size

  paragraph(count, count_rows, muted)
  ui.column(height: :fill, gap: room.gap, () => {
    show_lines(asked)
    if has_chain { show_lines(chained, chain_indent) }
  })

  paragraph(last_praise, praise_rows, good)

  // A row that's to spare is kept for a refusal, so that nothing moves when one comes.
  if prompt(edit app, max(prompt_rows - 1, room.allot(1))) { app.submit_answer() }
  if ui.is_pressed(:tab, help: "show me") { app.give_up() }
}

fn show_miss(edit app: App, verdict: Verdict, count: Str, edit room: Room) {
  deck = app.deck()
  (question, answer) = (verdict.card.question, deck.names[verdict.card.answer])
  correction = if verdict.given is some(item) { "Not {deck.names[item]}. " } else { "" }
  note = "{correction}This one will come back."
  name_width = room.name_width(room.shared_by(3) - 1, width => {
    question_lines(deck.value, question, width, room.columns).size
      + answer_lines(answer, width, room.columns).size
  })

  asked = question_lines(deck.value, question, name_width, room.columns)

  // The answer is shown in its chain only if that costs nothing else its rows.
  chained = chain_lines(deck.value, question, answer, room.columns)
  has_chain = 1 + asked.size + chained.size + room.rows_for(note) <= room.shared_by(4)
  answered = if has_chain { chained } else { answer_lines(answer, name_width, room.columns) }

  room.allot(asked.size)
  room.allot(answered.size)
  note_rows = room.allot(room.rows_for(note))
  count_rows = room.allot(1)

  paragraph(count, count_rows, muted)
  show_lines(asked)
  show_lines(answered, if has_chain { chain_indent } else { 0 })
  paragraph(note, note_rows)
  if ui.is_pressed(:enter, help: "go on") { app.dismiss_verdict() }
}

fn praise(deck: Deck, verdict: Verdict) -> Text {
  expected = deck.names[verdict.card.answer]
  if verdict.given == verdict.card.answer {
    "Right: {expected}."
  } else {
    "Right. {expected} can go there too."
  }
}

fn question_lines(
  deck: Deck,
  question: Question,
  name_width: Size,
  columns: Size,
) -> List<List<Run>> {
  phrases: List<Text> = match question {
    :before(item) => ["What comes just before", "{tui.truncate(deck.names[item], name_width)}?"]
    :after(item) => ["What comes just after", "{tui.truncate(deck.names[item], name_width)}?"]
    :between(first, last) => [
      "What comes directly between",
      tui.truncate(deck.names[first], name_width),
      "and",
      "{tui.truncate(deck.names[last], name_width)}?",
    ]
  }

  layout.flow(phrases.map(text => Run { text, style: heading }), columns)
}

// The question again, with `blank` in the answer's place.
fn chain_lines(deck: Deck, question: Question, blank: Str, columns: Size) -> List<List<Run>> {
  (answer, arrow) = (Run { text: blank, style: warning }, Run { text: "→" })
  phrases: List<Run> = match question {
    :before(item) => [answer, arrow, Run { text: deck.names[item] }]
    :after(item) => [Run { text: deck.names[item] }, arrow, answer]
    :between(first, last) => [
      Run { text: deck.names[first] },
      arrow,
      answer,
      arrow,
      Run { text: deck.names[last] },
    ]
  }

  layout.flow(phrases, max(columns - 2 * chain_indent, 0))
}

fn answer_lines(answer: Str, name_width: Size, columns: Size) -> List<List<Run>> {
  name = Run { text: tui.truncate(answer, name_width), style: warning }
  layout.flow([Run { text: "Answer:" }, name], columns)
}

fn show_lines(lines: [List<Run>], indent: Size = 0) {
  ui.column(padding: (indent, 0), () => {
    for line in lines { ui.styled_text(line, wraps: false) }
  })
}
