// What the screen shows, and what each key does.
import extra/term_ui as ui
import extra/tui { Run, Style }
import ./app { App }
import ./deck { Deck }
import ./precedence { Item }

const heading = Style { bold: true }
const muted = Style { dim: true }

// This runs several times for each key or timer, so the state changes only inside handlers.
pub fn show(edit app: App) {
  title = if app.screen is :menu { "Say Them in Order" } else { app.deck().title }
  ui.panel(title, height: :fill, gap: 1, padding: (2, 1), () => match app.screen {
    :menu => show_menu(edit app)
    :study(order) => show_study(edit app, order)
  })

  if app.screen is not :menu and ui.is_pressed(:escape, help: "lists") { app.show_menu() }
  ui.key_help()
}

fn show_menu(edit app: App) {
  ui.label("Which list would you like to practice?", style: heading)
  selected = ui.list("decks", app.decks.size, app.selected, at => {
    deck = app.decks[at]
    items = deck.names.size.with_noun("item", "items")
    requirements = deck.precedence.stated.size.with_noun("requirement", "requirements")
    ui.row(gap: 2, padding: (1, 0), () => {
      ui.label(deck.title, width: :fill)
      ui.label("{items}, {requirements}", style: muted)
    })
  })

  app.select(selected)
  if ui.is_pressed(:char('s'), help: "study") { app.study() }
  if ui.is_pressed(:char('q'), help: "quit") { ui.quit() }
}

fn show_study(edit app: App, order: [Item]) {
  deck = app.deck()
  is_only_order = every at in 1..order.size {
    deck.precedence.must_precede(order[at - 1], order[at])
  }

  ui.text(
    if is_only_order {
      "This is the order."
    } else {
      "This is one right order. Any that meets the requirements will do."
    },
    style: heading,
  )
  ui.scroll_list("order", order.size, at => {
    note = if is_only_order { "" } else { requirements_note(deck.value, order[at]) }
    numbered(at, order.size, deck.names[order[at]], note)
  })
}

fn requirements_note(deck: Deck, item: Item) -> Text {
  earlier =
    deck.precedence.stated.filter(each => each.second == item).map(each => deck.names[each.first])
  if earlier.is_empty() { "" } else { "after {earlier.join(", ")}" }
}

fn numbered(at: Size, count: Size, name: Str, note: Str = "") {
  ui.row(gap: 2, () => {
    ui.label("{at + 1}".pad_start("{count}".size), style: muted)
    ui.styled_text([Run { text: name }, Run { text: "  {note}", style: muted }], width: :fill)
  })
}
