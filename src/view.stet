// What the screen shows, and what each key does.
import extra/term_ui as ui
import extra/tui { Run, Style }
import ./app { App }
import ./course { Course }
import ./deck { Deck }
import ./drill { Drill, Question, Verdict }
import ./grade { Fault, Grade }
import ./layout { Room }
import ./lineup { Lineup, Row }
import ./precedence { Item }
import ./round { Round }

// The time between two frames of the animation.
pub const tick = 70ms

// A shorter panel does without its blank rows.
const min_rows_for_gaps = 17

// On a shorter screen, a short round has to make room for its neighbors.
const min_rows_for_neighbors = 10

const side_padding = 2
const chain_indent = 4

const not_saved = "Progress isn't being saved"

const heading = Style { bold: true }
const muted = Style { dim: true }
const good = Style { color: :green, bold: true }
const warning = Style { color: :yellow, bold: true }

// This runs several times for each key or timer, so the state changes only inside handlers.
pub fn show(edit app: App) {
  title = if app.screen is :menu { "Say Them in Order" } else { app.deck().title }
  ui.with_size((columns, rows) => {
    gap = if rows < min_rows_for_gaps { 0 } else { 1 }
    ui.panel(title, height: :fill, gap: gap, padding: (side_padding, gap), () => match app.screen {
      :menu => show_menu(edit app)
      :study(order) => show_study(edit app, order)
      :recite(round, entries) => show_recital(edit app, round, entries, rows)
      :review(grade, lineup) => show_review(edit app, grade, lineup)
      :drill(drill) => {
        var room = Room(columns - 2 * (1 + side_padding), rows - 2 * (1 + gap), gap)
        show_drill(edit app, drill, edit room)
      }
    })
  })

  if app.screen is not :menu and ui.is_pressed(:escape, help: "lists") { app.show_menu() }
  ui.key_help()
}

fn show_menu(edit app: App) {
  ui.label("Which list would you like to practice?", style: heading)
  selected = ui.list("decks", app.courses.size, app.selected, at => {
    course = app.courses[at]
    ui.row(gap: 2, padding: (1, 0), () => {
      ui.label(course.deck.title, width: :fill)
      ui.label(counts(course.value), style: muted)
    })
  })

  unsaved = app.courses.filter(course => not course.is_saved).map(course => course.deck.title)
  if unsaved.size == app.courses.size {
    ui.label("{not_saved}.", style: warning)
  } else if not unsaved.is_empty() {
    ui.label("{not_saved} for: {unsaved.join("; ")}", style: warning)
  }

  app.select(selected)
  if ui.is_pressed(:enter, help: "say them") { app.recite() }
  offer_short_round(edit app)
  if ui.is_pressed(:char('s'), help: "study") { app.study() }
  if ui.is_pressed(:char('q'), help: "quit") { ui.quit() }
}

fn counts(course: Course) -> Text {
  items = course.deck.names.size.with_noun("item", "items")
  if not course.weak.is_empty() { return "{items}, {course.weak.size.with_commas()} weak" }
  "{items}, {course.deck.precedence.stated.size.with_noun("requirement", "requirements")}"
}

fn show_study(edit app: App, order: [Item]) {
  deck = app.deck()
  is_only_order = every at in 1..order.size {
    deck.precedence.must_precede(order[at - 1], order[at])
  }

  ui.text(
    if is_only_order {
      "This is the order."
    } else {
      "This is one right order. Any that meets the requirements will do."
    },
    style: heading,
  )
  ui.scroll_list("order", order.size, at => {
    note = if is_only_order { "" } else { requirements_note(deck.value, order[at]) }
    mark = if app.course().weak.has(order[at]) { "  (weak)" } else { "" }
    numbered(at, order.size, deck.names[order[at]] + mark, note)
  })

  if ui.is_pressed(:enter, help: "say them") { app.recite() }
}

fn requirements_note(deck: Deck, item: Item) -> Text {
  earlier =
    deck.precedence.stated.filter(each => each.second == item).map(each => deck.names[each.first])
  if earlier.is_empty() { "" } else { "(after {earlier.join(", ")})" }
}

fn show_recital(edit app: App, round: Round, entries: [Item], rows: Int) {
  deck = app.deck()
  ui.column(() => {
    ui.label("Say them in order: item {entries.size + 1} of {round.asked.size}", style: heading)
    if round.is_short { show_neighbors(deck.value, round) }
  })

  // When it's cramped, the latest entry and a refusal take turns in one row.
  is_cramped = round.is_short and rows < min_rows_for_neighbors
  if not is_cramped or app.refusal is none {
    ui.scroll_list("entries", entries.size, follows_end: true, takes_focus: false, at => {
      numbered(at, round.asked.size, deck.names[entries[at]])
    })
  }

  // The longer help takes two rows of a narrow screen.
  (up_help, tab_help) = if is_cramped {
    ("take back", "stop")
  } else {
    ("take one back", "that's all I know")
  }

  refusal_rows = if is_cramped and app.refusal is none { 0 } else { 1 }
  if prompt(edit app, refusal_rows) { app.add_entry() }
  if ui.is_pressed(:up, help: up_help) { app.take_back() }
  if ui.is_pressed(:tab, help: tab_help) { app.stop_early() }
}

fn show_neighbors(deck: Deck, round: Round) {
  ui.label(
    round.before.last().map(item => "They follow {deck.names[item]}.") else "They start the list."
  )
  ui.label(
    round.after.first().map(item => "Then comes {deck.names[item]}.") else "They end the list."
  )
}

fn complaint(app: App) -> Text {
  match app.refusal {
    none => ""
    some(:unknown) => "That isn't on this list."
    some(:ambiguous) => "That fits more than one item. Type more of its name."
    some(:outside_round) => "That's outside this round."
    some(:repeated(item)) => "You've already said {app.deck().names[item]}."
    some(:not_required(question)) =>
      "That can go there, but name one that has to come {side(app.deck().value, question)}."
  }
}

// Returns true when Enter is pressed.
fn prompt(edit app: App, refusal_rows: Int) -> Bool {
  var is_entered = false
  ui.column(() => {
    paragraph(complaint(app), refusal_rows, warning)
    ui.row(gap: 1, () => {
      ui.label(">", style: heading)
      is_entered =
        ui.text_input("item", edit app.typed, placeholder: "a name, or a word of it, and Enter")
    })
  })

  is_entered
}

fn show_review(edit app: App, grade: Grade, lineup: Lineup) {
  deck = app.deck()
  ui.text(summary(grade), style: if grade.is_perfect() { good } else { heading })
  if not app.course().is_saved { ui.label("{not_saved}.", style: warning) }
  ui.scroll_list("lineup", lineup.rows.size, at => {
    row = lineup.rows[at]
    is_placed = row.indent == 0 and lineup.phase is not :stepping_out
    show_row(deck.value, at, lineup.rows.size, row, is_placed)
  })

  if lineup.is_moving() and ui.every("tick", tick) {
    animate(edit app, (edit moving) => moving.tick())
  }

  match lineup.phase {
    :stepping_out | :walking(_) => if ui.is_pressed(:enter, help: "skip") {
      animate(edit app, (edit moving) => moving.skip())
    }
    :waiting => if ui.is_pressed(:enter, help: "put them in place") {
      animate(edit app, (edit waiting) => waiting.send_next())
    }
    :settled if grade.is_perfect() => offer_another_try(edit app)
    :settled => if ui.is_pressed(:enter, help: "questions") { app.start_drill() }
  }

  if not grade.is_perfect() and ui.is_pressed(:char('r'), help: "replay") { app.replay() }
}

// Moves the lineup on, and keeps the row that's out of line in sight.
fn animate(edit app: App, step: fn(edit Lineup)) {
  app.animate((edit lineup) => {
    step(edit lineup)
    if lineup.focus() is some(at) { ui.scroll_to("lineup", at) }
  })
}

fn show_row(deck: Deck, at: Size, count: Size, row: Row, is_placed: Bool) {
  name = deck.names[row.item]
  fault = row.fault else return numbered(at, count, "│ {name}")
  if is_placed {
    return numbered(at, count, "│ {name}", "(was {fault_name(fault)})", good)
  }

  (mark, style) = look(fault)
  numbered(at, count, "{mark} {name}", "({explain(deck, fault)})", style, row.indent)
}

table fault_name(fault: Fault) -> Str {
  :early(_)  => "too early"
  :late(_)   => "too late"
  :forgotten => "left out"
}

table look(fault: Fault) -> (Str, Style) {
  :early(_)  => ("↓", warning)
  :late(_)   => ("↑", warning)
  :forgotten => ("+", Style { color: :magenta, bold: true })
}

fn summary(grade: Grade) -> Text {
  if grade.is_perfect() { return "All in order!" }
  var parts: List<Text> = ["{grade.kept.size} in order"]
  if grade.misplaced_count() > 0 { parts.push("{grade.misplaced_count()} misplaced") }
  if grade.forgotten_count() > 0 { parts.push("{grade.forgotten_count()} left out") }
  parts.join(", ")
}

fn explain(deck: Deck, fault: Fault) -> Text {
  match fault {
    :early(other) => "belongs after {deck.names[other]}"
    :late(other) => "belongs before {deck.names[other]}"
    :forgotten => "left out"
  }
}

fn offer_another_try(edit app: App) {
  if ui.is_pressed(:enter, help: "say them again") { app.recite() }
  offer_short_round(edit app)
}

fn offer_short_round(edit app: App) {
  if not app.course().weak.is_empty() and ui.is_pressed(:char('w'), help: "weak") {
    app.start_short_round()
  }
}

fn show_drill(edit app: App, drill: Drill, edit room: Room) {
  count = "{drill.total - drill.waiting.size} of {drill.total} answered"

  // A miss gets the screen to itself, so that its answer is gone when the question comes back.
  if drill.last_verdict is some(verdict) and not verdict.is_right {
    return show_miss(edit app, verdict, count, edit room)
  }

  last_praise = drill.last_verdict.map(verdict => praise(app.deck().value, verdict)) else ""
  if drill.waiting.first() is some(card) {
    return show_question(edit app, card.question, count, last_praise, edit room)
  }

  closing = if drill.total == 0 {
    "What you left out can go anywhere, so there's nothing to ask."
  } else {
    "That's all of them. Now try the whole list again."
  }

  ui.label(count, style: muted)
  ui.text(closing, style: heading)
  ui.spacer()
  if not last_praise.is_empty() { ui.text(last_praise, style: good) }
  offer_another_try(edit app)
}

fn show_question(edit app: App, question: Question, count: Str, last_praise: Str, edit room: Room) {
  deck = app.deck()
  refusal_rows = room.rows_for(complaint(app))

  // Two rows of a refusal say what's wanted. Any more only repeat the question's name.
  name_width = room.name_width(
    room.shared_by(2) - 1 - min(refusal_rows, 2),
    width => wording(deck.value, question, width, room.columns).size,
  )
  asked = wording(deck.value, question, name_width, room.columns)
  chained = chain(deck.value, question, "?", room.columns)

  // What matters most gets its rows first.
  room.allot(asked.size)
  prompt_rows = room.allot(1 + refusal_rows)
  count_rows = room.allot(1)
  praise_rows = room.allot(room.rows_for(last_praise))
  has_chain = room.allot(chained.size) == chained.size

  paragraph(count, count_rows, muted)
  ui.column(height: :fill, gap: room.gap, () => {
    show_rows(asked)
    if has_chain { show_rows(chained, chain_indent) }
  })

  paragraph(last_praise, praise_rows, good)

  // A row that's to spare is kept for a refusal, so that nothing moves when one comes.
  if prompt(edit app, max(prompt_rows - 1, room.allot(1))) { app.submit_answer() }
  if ui.is_pressed(:tab, help: "show me") { app.give_up() }
}

fn show_miss(edit app: App, verdict: Verdict, count: Str, edit room: Room) {
  deck = app.deck()
  (question, answer) = (verdict.card.question, deck.names[verdict.card.answer])
  correction = if verdict.given is some(item) { "Not {deck.names[item]}. " } else { "" }
  note = "{correction}This one will come back."
  name_width = room.name_width(room.shared_by(3) - 1, width => {
    wording(deck.value, question, width, room.columns).size
      + labeled(answer, width, room.columns).size
  })

  asked = wording(deck.value, question, name_width, room.columns)

  // The answer is shown in its chain only if that costs nothing else its rows.
  chained = chain(deck.value, question, answer, room.columns)
  has_chain = 1 + asked.size + chained.size + room.rows_for(note) <= room.shared_by(4)
  answered = if has_chain { chained } else { labeled(answer, name_width, room.columns) }

  room.allot(asked.size)
  room.allot(answered.size)
  note_rows = room.allot(room.rows_for(note))
  count_rows = room.allot(1)

  paragraph(count, count_rows, muted)
  show_rows(asked)
  show_rows(answered, if has_chain { chain_indent } else { 0 })
  paragraph(note, note_rows)
  if ui.is_pressed(:enter, help: "go on") { app.dismiss_verdict() }
}

fn praise(deck: Deck, verdict: Verdict) -> Text {
  expected = deck.names[verdict.card.answer]
  if verdict.given == verdict.card.answer {
    "Right: {expected}."
  } else {
    "Right. {expected} can go there too."
  }
}

fn wording(deck: Deck, question: Question, name_width: Size, columns: Size) -> List<List<Run>> {
  phrases: List<Text> = match question {
    :before(item) => ["What comes just before", "{tui.truncate(deck.names[item], name_width)}?"]
    :after(item) => ["What comes just after", "{tui.truncate(deck.names[item], name_width)}?"]
    :between(first, last) => [
      "What comes directly between",
      tui.truncate(deck.names[first], name_width),
      "and",
      "{tui.truncate(deck.names[last], name_width)}?",
    ]
  }

  layout.flow(phrases.map(text => Run { text, style: heading }), columns)
}

// The question again, with `blank` in the answer's place.
fn chain(deck: Deck, question: Question, blank: Str, columns: Size) -> List<List<Run>> {
  (answer, arrow) = (Run { text: blank, style: warning }, Run { text: "→" })
  phrases: List<Run> = match question {
    :before(item) => [answer, arrow, Run { text: deck.names[item] }]
    :after(item) => [Run { text: deck.names[item] }, arrow, answer]
    :between(first, last) => [
      Run { text: deck.names[first] },
      arrow,
      answer,
      arrow,
      Run { text: deck.names[last] },
    ]
  }

  layout.flow(phrases, max(columns - 2 * chain_indent, 0))
}

fn labeled(answer: Str, name_width: Size, columns: Size) -> List<List<Run>> {
  name = Run { text: tui.truncate(answer, name_width), style: warning }
  layout.flow([Run { text: "Answer:" }, name], columns)
}

fn side(deck: Deck, question: Question) -> Text {
  match question {
    :before(item) => "before {deck.names[item]}"
    :after(item) => "after {deck.names[item]}"
    :between(first, last) => "between {deck.names[first]} and {deck.names[last]}"
  }
}

fn show_rows(rows: [List<Run>], indent: Size = 0) {
  ui.column(padding: (indent, 0), () => {
    for row in rows { ui.styled_text(row, wraps: false) }
  })
}

// Shows as much of `text` as fits in `rows`. One row is cut at its edge, and not at a space.
fn paragraph(text: Str, rows: Int, style: Style = Style {}) {
  if rows == 1 {
    ui.label(text, style: style)
  } else if rows > 1 {
    ui.column(height: :at_most(rows), () => ui.text(text, style: style))
  }
}

fn numbered(
  at: Size,
  count: Size,
  name: Str,
  note: Str = "",
  style: Style = Style {},
  indent: Size = 0,
) {
  ui.row(gap: 2 + indent, () => {
    ui.label("{at + 1}".pad_start("{count}".size), style: muted)
    ui.styled_text(
      [Run { text: name, style }, Run { text: "  {note}", style: muted }],
      width: :fill,
    )
  })
}
