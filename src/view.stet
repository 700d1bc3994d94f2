// What the screen shows, and what each key does.
import extra/term_ui as ui
import extra/tui { Run, Style }
import ./app { App }
import ./course { Course }
import ./deck { Deck }
import ./drill_view { show_drill }
import ./grade { Fault, Grade }
import ./layout { Room }
import ./lineup { Lineup, Row }
import ./precedence { Item }
import ./round { Round }
import ./widgets {
  good, heading, input_rows, muted, offer_another_try, offer_short_round, prompt, warning,
}

// The time between two frames of the animation.
pub const tick = 70ms

// A shorter panel does without its blank rows.
const min_rows_for_gaps = 17

// A short round is cramped if its neighbors leave fewer rows than this for the entries.
const min_entry_rows = 3

const heading_rows = 1
const border = 1
const side_padding = 2

const not_saved = "Progress isn't being saved"

// This runs several times for each key or timer, so the state changes only inside handlers.
pub fn show(edit app: App) {
  title = if app.screen is :menu { "Say Them in Order" } else { app.deck().title }
  ui.with_size((columns, rows) => {
    gap = if rows < min_rows_for_gaps { 0 } else { 1 }
    room = Room(columns - 2 * (border + side_padding), rows - 2 * (border + gap), gap)
    ui.panel(title, height: :fill, gap: gap, padding: (side_padding, gap), () => match app.screen {
      :menu => show_menu(edit app)
      :study(order) => show_study(edit app, order)
      :recite(round, entries) => show_recital(edit app, round, entries, room)
      :review(grade, lineup) => show_review(edit app, grade, lineup)
      :drill(drill) => show_drill(edit app, drill, room)
    })
  })

  if app.screen is not :menu and ui.is_pressed(:escape, help: "lists") { app.show_menu() }
  ui.key_help()
}

fn show_menu(edit app: App) {
  ui.label("Which list would you like to practice?", style: heading)
  selected = ui.list("decks", app.courses.size, app.selected, at => {
    course = app.courses[at]
    ui.row(gap: 2, padding: (1, 0), () => {
      ui.label(course.deck.title, width: :fill)
      ui.label(counts(course.value), style: muted)
    })
  })

  unsaved = app.courses.filter(course => not course.is_saved).map(course => course.deck.title)
  if unsaved.size == app.courses.size {
    ui.label("{not_saved}.", style: warning)
  } else if not unsaved.is_empty() {
    ui.label("{not_saved} for: {unsaved.join("; ")}", style: warning)
  }

  app.select(selected)
  if ui.is_pressed(:enter, help: "say them") { app.recite() }
  offer_short_round(edit app)
  if ui.is_pressed(:char('s'), help: "study") { app.study() }
  if ui.is_pressed(:char('q'), help: "quit") { ui.quit() }
}

fn counts(course: Course) -> Text {
  items = course.deck.names.size.with_noun("item", "items")
  if not course.weak.is_empty() { return "{items}, {course.weak.size.with_commas()} weak" }
  "{items}, {course.deck.precedence.stated.size.with_noun("requirement", "requirements")}"
}

fn show_study(edit app: App, order: [Item]) {
  deck = app.deck()
  is_only_order = every at in 1..order.size {
    deck.precedence.must_precede(order[at - 1], order[at])
  }

  ui.text(
    if is_only_order {
      "This is the order."
    } else {
      "This is one right order. Any that meets the requirements will do."
    },
    style: heading,
  )
  ui.scroll_list("order", order.size, at => {
    note = if is_only_order { "" } else { requirements_note(deck.value, order[at]) }
    mark = if app.course().weak.has(order[at]) { "  (weak)" } else { "" }
    numbered(at, order.size, deck.names[order[at]] + mark, note)
  })

  if ui.is_pressed(:enter, help: "say them") { app.recite() }
}

fn requirements_note(deck: Deck, item: Item) -> Text {
  earlier =
    deck.precedence.stated.filter(each => each.second == item).map(each => deck.names[each.first])
  if earlier.is_empty() { "" } else { "(after {earlier.join(", ")})" }
}

fn show_recital(edit app: App, round: Round, entries: [Item], room: Room) {
  deck = app.deck()
  plan = plan_recital(room, deck.value, round, app.refusal is not none)
  ui.column(() => {
    ui.label("Say them in order: item {entries.size + 1} of {round.asked.size}", style: heading)
    for note in plan.neighbors { ui.label(note) }
  })

  if plan.has_entries {
    ui.scroll_list("entries", entries.size, follows_end: true, takes_focus: false, at => {
      numbered(at, round.asked.size, deck.names[entries[at]])
    })
  }

  (up_help, tab_help) = if plan.has_long_help {
    ("take one back", "that's all I know")
  } else {
    ("take back", "stop")
  }

  if prompt(edit app, plan.refusal_rows) { app.add_entry() }
  if ui.is_pressed(:up, help: up_help) { app.take_back() }
  if ui.is_pressed(:tab, help: tab_help) { app.stop_early() }
}

// The defaults are for a screen that isn't cramped.
data RecitalPlan {
  neighbors: List<Text> = [],
  has_entries: Bool = true,
  refusal_rows: Size = 1,
  has_long_help: Bool = true,
}

fn plan_recital(room: Room, deck: Deck, round: Round, is_refused: Bool) -> RecitalPlan {
  if not round.is_short { return RecitalPlan {} }
  roomy = RecitalPlan { neighbors: neighbor_notes(deck, round) }
  top_rows = heading_rows + roomy.neighbors.size
  if room.holds([top_rows, min_entry_rows, roomy.refusal_rows + input_rows]) { return roomy }

  // The latest entry and a refusal take turns in one row. The longer help would take two rows of a
  // narrow screen.
  RecitalPlan {
    ..roomy,
    has_entries: not is_refused,
    refusal_rows: if is_refused { 1 } else { 0 },
    has_long_help: false,
  }
}

fn neighbor_notes(deck: Deck, round: Round) -> List<Text> {
  [
    round.before.last().map(item => "They follow {deck.names[item]}.") else "They start the list.",
    round.after.first().map(item => "Then comes {deck.names[item]}.") else "They end the list.",
  ]
}

fn show_review(edit app: App, grade: Grade, lineup: Lineup) {
  deck = app.deck()
  ui.text(summary(grade), style: if grade.is_perfect() { good } else { heading })
  if not app.course().is_saved { ui.label("{not_saved}.", style: warning) }
  ui.scroll_list("lineup", lineup.rows.size, at => {
    row = lineup.rows[at]
    is_placed = row.indent == 0 and lineup.phase is not :stepping_out
    show_row(deck.value, at, lineup.rows.size, row, is_placed)
  })

  if lineup.is_moving() and ui.every("tick", tick) {
    animate(edit app, (edit moving) => moving.tick())
  }

  match lineup.phase {
    :stepping_out | :walking(_) => if ui.is_pressed(:enter, help: "skip") {
      animate(edit app, (edit moving) => moving.skip())
    }
    :waiting => if ui.is_pressed(:enter, help: "put them in place") {
      animate(edit app, (edit waiting) => waiting.send_next())
    }
    :settled if grade.is_perfect() => offer_another_try(edit app)
    :settled => if ui.is_pressed(:enter, help: "questions") { app.start_drill() }
  }

  if not grade.is_perfect() and ui.is_pressed(:char('r'), help: "replay") { app.replay() }
}

// Moves the lineup on, and keeps the row that's out of line in sight.
fn animate(edit app: App, step: fn(edit Lineup)) {
  app.animate((edit lineup) => {
    step(edit lineup)
    if lineup.focus() is some(at) { ui.scroll_to("lineup", at) }
  })
}

fn show_row(deck: Deck, at: Size, count: Size, row: Row, is_placed: Bool) {
  name = deck.names[row.item]
  fault = row.fault else return numbered(at, count, "│ {name}")
  if is_placed {
    return numbered(at, count, "│ {name}", "(was {fault_name(fault)})", good)
  }

  (mark, style) = look(fault)
  numbered(at, count, "{mark} {name}", "({explain(deck, fault)})", style, row.indent)
}

table fault_name(fault: Fault) -> Str {
  :early(_)  => "too early"
  :late(_)   => "too late"
  :forgotten => "left out"
}

table look(fault: Fault) -> (Str, Style) {
  :early(_)  => ("↓", warning)
  :late(_)   => ("↑", warning)
  :forgotten => ("+", Style { color: :magenta, bold: true })
}

fn summary(grade: Grade) -> Text {
  if grade.is_perfect() { return "All in order!" }
  var parts: List<Text> = ["{grade.kept.size} in order"]
  if grade.misplaced_count() > 0 { parts.push("{grade.misplaced_count()} misplaced") }
  if grade.forgotten_count() > 0 { parts.push("{grade.forgotten_count()} left out") }
  parts.join(", ")
}

fn explain(deck: Deck, fault: Fault) -> Text {
  match fault {
    :early(other) => "belongs after {deck.names[other]}"
    :late(other) => "belongs before {deck.names[other]}"
    :forgotten => "left out"
  }
}

fn numbered(
  at: Size,
  count: Size,
  name: Str,
  note: Str = "",
  style: Style = Style {},
  indent: Size = 0,
) {
  ui.row(gap: 2 + indent, () => {
    ui.label("{at + 1}".pad_start("{count}".size), style: muted)
    ui.styled_text(
      [Run { text: name, style }, Run { text: "  {note}", style: muted }],
      width: :fill,
    )
  })
}
