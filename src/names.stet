// Says when two names are the same.
import unicode

// Names with the same key are the same item.
pub fn key(name: Str) -> Text { unicode.name_key(unicode.words(visible(name)).join(" ")) }

pub fn visible(text: Str) -> Text { unicode.split_where(text, is_invisible).join("") }

// Such as a zero-width space, which comes along with pasted text. The exception is the tags that
// tell the flags of England, Scotland and Wales apart.
pub fn is_invisible(char: Char) -> Bool {
  unicode.is_default_ignorable(char) and char is not '\u{e0020}'..='\u{e007f}'
}

pub spec fn have_distinct_keys(names: [Text]) -> Bool {
  every j in 0..names.size {
    every i in 0..j { key(names[i]) != key(names[j]) }
  }
}
