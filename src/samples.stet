// The lists that are offered when no file is given.
import ./deck { Deck }

const files = embed "samples/"

// Progress is saved under a sample's file name, so renaming one loses it.
pub fn by_name() -> List<(Text, Deck)> {
  files.map(((name, bytes)) => {
    text = bytes.utf8() else panic("the samples are UTF-8")
    sample = deck.parse(text, name) catch _ { panic("the samples are valid lists") }
    ("{name}", sample)
  })
}

expect by_name().map(((_, sample)) => sample.names.size) == [8, 7, 7]
