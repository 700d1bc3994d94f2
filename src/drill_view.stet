// The screens of the follow-up questions, and their keys.
import extra/term_ui as ui
import ./app { App }
import ./deck { Deck }
import ./drill { Drill, Question, Verdict }
import ./drill_layout { chain_indent, plan_miss, plan_question }
import ./layout { Lines, Room }
import ./widgets { good, heading, muted, offer_another_try, paragraph, prompt, refusal_text }

pub fn show_drill(edit app: App, drill: Drill, room: Room) {
  count = "{drill.total - drill.waiting.size} of {drill.total} answered"

  // A miss gets the screen to itself, so that its answer is gone when the question comes back.
  if drill.last_verdict is some(verdict) and not verdict.is_right {
    return show_miss(edit app, verdict, count, room)
  }

  last_praise = drill.last_verdict.map(verdict => praise(app.deck().value, verdict)) else ""
  if drill.waiting.first() is some(card) {
    return show_question(edit app, card.question, count, last_praise, room)
  }

  closing = if drill.total == 0 {
    "What you left out can go anywhere, so there's nothing to ask."
  } else {
    "That's all of them. Now try the whole list again."
  }

  ui.label(count, style: muted)
  ui.text(closing, style: heading)
  ui.spacer()
  if not last_praise.is_empty() { ui.text(last_praise, style: good) }
  offer_another_try(edit app)
}

fn show_question(edit app: App, question: Question, count: Str, last_praise: Str, room: Room) {
  plan = plan_question(room, app.deck().value, question, last_praise, refusal_text(app))
  paragraph(count, plan.count_rows, muted)
  ui.column(height: :fill, gap: room.gap, () => {
    show_lines(plan.question)
    if plan.chain is some(chain) { show_lines(chain, chain_indent) }
  })

  paragraph(last_praise, plan.praise_rows, good)

  if prompt(edit app, plan.refusal_rows) { app.submit_answer() }
  if ui.is_pressed(:tab, help: "show me") { app.give_up() }
}

fn show_miss(edit app: App, verdict: Verdict, count: Str, room: Room) {
  deck = app.deck()
  correction = if verdict.given is some(item) { "Not {deck.names[item]}. " } else { "" }
  note = "{correction}This one will come back."
  plan = plan_miss(room, deck.value, verdict.card, note)
  paragraph(count, plan.count_rows, muted)
  show_lines(plan.question)
  show_lines(plan.answer, plan.answer_indent)
  paragraph(note, plan.note_rows)

  if ui.is_pressed(:enter, help: "go on") { app.dismiss_verdict() }
}

fn praise(deck: Deck, verdict: Verdict) -> Text {
  expected = deck.names[verdict.card.answer]
  if verdict.given == verdict.card.answer {
    "Right: {expected}."
  } else {
    "Right. {expected} can go there too."
  }
}

fn show_lines(lines: Lines, indent: Size = 0) {
  ui.column(padding: (indent, 0), () => {
    for line in lines { ui.styled_text(line, wraps: false) }
  })
}
