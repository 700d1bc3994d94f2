// The styles, parts and keys that several screens share.
import extra/term_ui as ui
import extra/tui { Style }
import ./app { App }
import ./deck { Deck }
import ./drill { Question }

pub const heading = Style { bold: true }
pub const muted = Style { dim: true }
pub const good = Style { color: :green, bold: true }
pub const warning = Style { color: :yellow, bold: true }

// What the prompt takes, apart from a refusal.
pub const input_rows = 1

// Shows as much of `text` as fits in `rows`. One row is cut at its edge, and not at a space.
pub fn paragraph(text: Str, rows: Int, style: Style = Style {}) {
  if rows == 1 {
    ui.label(text, style: style)
  } else if rows > 1 {
    ui.column(height: :at_most(rows), () => ui.text(text, style: style))
  }
}

// It's empty if nothing was refused.
pub fn refusal_text(app: App) -> Text {
  match app.refusal {
    none => ""
    some(:unknown) => "That isn't on this list."
    some(:ambiguous) => "That fits more than one item. Type more of its name."
    some(:outside_round) => "That's outside this round."
    some(:repeated(item)) => "You've already said {app.deck().names[item]}."
    some(:not_required(question)) =>
      "That can go there, but name one that has to come {side_phrase(app.deck().value, question)}."
  }
}

// Such as "before Rinse".
fn side_phrase(deck: Deck, question: Question) -> Text {
  match question {
    :before(item) => "before {deck.names[item]}"
    :after(item) => "after {deck.names[item]}"
    :between(first, last) => "between {deck.names[first]} and {deck.names[last]}"
  }
}

// Returns true when Enter is pressed.
pub fn prompt(edit app: App, refusal_rows: Int) -> Bool {
  var is_entered = false
  ui.column(() => {
    paragraph(refusal_text(app), refusal_rows, warning)
    ui.row(gap: 1, () => {
      ui.label(">", style: heading)
      is_entered =
        ui.text_input("item", edit app.typed, placeholder: "a name, or a word of it, and Enter")
    })
  })

  is_entered
}

pub fn offer_another_try(edit app: App) {
  if ui.is_pressed(:enter, help: "say them again") { app.recite() }
  offer_short_round(edit app)
}

pub fn offer_short_round(edit app: App) {
  if not app.course().weak.is_empty() and ui.is_pressed(:char('w'), help: "weak") {
    app.start_short_round()
  }
}
