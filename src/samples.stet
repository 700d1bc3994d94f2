// The lists that are offered when no file is given.
import ./deck { Deck }

const files = embed "samples/"

pub fn decks() -> List<Deck> {
  files.map(((name, bytes)) => {
    text = bytes.utf8() else panic("the samples are UTF-8")
    deck.parse(text, name) catch _ { panic("the samples are valid lists") }
  })
}

expect decks().map(sample => sample.names.size) == [8, 7, 7]
