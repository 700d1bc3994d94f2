// Works out which item the user means by what they typed.
import unicode
import ./precedence { Item }

pub type Match = one(Item) | several | nothing

// Names with the same key are the same item.
pub fn key(name: Str) -> Text { unicode.name_key(unicode.words(name).join(" ")) }

pub spec fn have_distinct_keys(names: [Text]) -> Bool {
  every j in 0..names.size {
    every i in 0..j { key(names[i]) != key(names[j]) }
  }
}

// Takes the first of these that fits any name: the whole name, all of its words, some of its words,
// and then the last two again with a typo allowed in each word.
pub fn find(names: [Text], typed: Str) -> Match {
  claim if result is :one(item) { item < names.size }

  // A name that's typed in full is that item, however near the others are.
  claim if have_distinct_keys(names) {
    every item, name in names {
      if key(name) == key(typed) { result is :one(found) and found == item }
    }
  }

  typed_key = key(typed)
  if names.find_where(name => key(name) == typed_key) is some(item) { return :one(item) }

  typed_words = words(typed)
  if typed_words.is_empty() { return :nothing }
  fits = names.map(name => fit(words(name), typed_words))
  best = Fit.all.first_where(kind => fits.has(kind)) else return :nothing
  if fits.count(each => each == best) == 1 and fits.find(best) is some(item) {
    :one(item)
  } else {
    :several
  }
}

// The best comes first.
type Fit = all_words | some_words | all_words_with_typos | some_words_with_typos

fn fit(name: [Text], typed: [Text]) -> Fit? {
  is_whole = typed.size == name.size
  if has_in_order(name, typed, (word, attempt) => word == attempt) {
    if is_whole { :all_words } else { :some_words }
  } else if has_in_order(
    name,
    typed,
    (word, attempt) => word == attempt or is_typo(word, attempt),
  ) {
    if is_whole { :all_words_with_typos } else { :some_words_with_typos }
  } else {
    none
  }
}

fn has_in_order(name: [Text], typed: [Text], is_same: fn(Str, Str) -> Bool) -> Bool {
  var found = 0
  for word in name {
    if typed.get(found) is some(attempt) and is_same(word, attempt) { found += 1 }
  }

  found == typed.size
}

fn words(name: Str) -> List<Text> {
  folded = key(name)
  unicode
    .split_where(folded, char => char == ' ' or unicode.is_punctuation_or_symbol(char))
    .filter(word => not word.is_empty())
    .map(word => "{word}")
}

// One slip in a shorter word is too likely to be another word, as with "on" and "in".
const min_letters_for_typo = 4

// Whether one letter is wrong, missing or extra, or two neighbors are swapped. Numbers have to be
// exact.
fn is_typo(word: Str, attempt: Str) -> Bool {
  (right, typed) = (word.char_list(), attempt.char_list())
  if right.size < min_letters_for_typo or right.any(char => unicode.is_digit(char)) { return false }

  start = shared_start(right, typed)
  end = shared_start(right[start..].reversed(), typed[start..].reversed())
  (missing, extra) = (right[start..right.size - end], typed[start..typed.size - end])
  (missing.size <= 1 and extra.size <= 1) or (missing.size == 2 and missing.reversed() == extra)
}

fn shared_start(a: [Char], b: [Char]) -> Size {
  var size: Size = 0
  while size < a.size and size < b.size and a[size] == b[size] { size += 1 }
  size
}
