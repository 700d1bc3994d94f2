// Where the user is in a session, and what they can do from there. It knows nothing of the
// terminal.
import ./deck { Deck }
import ./grade { Grade }
import ./precedence { Item }

// `study` holds one valid order.
pub type Screen = menu | study(List<Item>)

// The decks are frozen because the event loop copies the whole App at each key.
pub type App {
  pub readonly decks: List<Frozen<Deck>>,
  pub readonly selected: Size = 0,
  pub readonly screen: Screen = :menu,
} where selected < decks.size

pub fn App.new(decks: [Deck]) -> App {
  require not decks.is_empty()

  App { decks: decks.map(deck => Frozen.of(deck)) }
}

pub fn App.deck(self) -> Frozen<Deck> { @decks[@selected] }

pub fn App.select(edit self, position: Size) {
  require position < @decks.size

  @selected = position
}

pub fn App.show_menu(edit self) { @screen = :menu }

pub fn App.study(edit self) { @screen = :study(Grade(@deck().precedence, []).corrected) }
