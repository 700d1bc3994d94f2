// Says how well what was typed, which is called the entry here, fits each name.
import unicode
import ./names { key }
import ./spelling { Spelling, Word }

// How what was typed falls short of a name, with the worst way first. The least is the best.
pub data Fit { has_typos: Bool, has_stray_marks: Bool, is_partial: Bool }

pub Fit is Ordered

pub fn is_exact(found: Fit?) -> Bool { found is some(Fit { has_typos: false, .. }) }

fn spell(name: Str) -> Spelling { Spelling(key(name)) }

// If what's typed is a whole name but for its punctuation, `item` has no more to its name than
// that.
pub spec fn is_not_longer(names: [Text], typed: Str, item: Int) -> Bool {
  not names.any(name => is_whole_name(spell(name), spell(typed)))
    or is_whole_name(spell(names[item]), spell(typed))
    or is_as_short(spell(names[item]), spell(typed))
}

// Has none for a name that doesn't fit at all.
pub fn fits_of(names: [Text], typed: Str) -> List<Fit?> {
  claim result.size == names.size
  claim every item, found in result { found is none or is_not_longer(names, typed, item) }

  entry = spell(typed)
  if entry.words.is_empty() { return List.filled(names.size, none) }
  marked = unicode.words(entry.key).filter(word => word.chars.any(unicode.is_punctuation_or_symbol))
  spellings = names.map(name => spell(name))
  can_be_part = not spellings.any(name => is_whole_name(name, entry))
  spellings.map(name => if can_be_part or is_whole_name(name, entry) or is_as_short(name, entry) {
    fit(name, entry, marked)
  } else {
    none
  })
}

// Whether they differ only in the punctuation that `bare` drops, or in a space that stands for it.
fn is_whole_name(name: Spelling, entry: Spelling) -> Bool {
  name.bare == entry.bare
    or (name.bare.replace(" ", "") == entry.bare.replace(" ", "") and has_same_words(name, entry))
}

// A symbol that stands alone isn't a word, but it does make a name longer.
fn is_as_short(name: Spelling, entry: Spelling) -> Bool {
  name.bare.count(" ") <= entry.bare.count(" ") and has_same_words(name, entry)
}

fn has_same_words(name: Spelling, entry: Spelling) -> Bool {
  fewest_left_out(name.words, entry.words, allows_slips: false) == 0
}

// `marked` is the words that have punctuation or a symbol, just as they were typed.
fn fit(name: Spelling, entry: Spelling, marked: [Str]) -> Fit? {
  // Punctuation that splits a whole name into other words, as in "usa" for U.S.A., counts as a
  // slip.
  with_slips = if is_whole_name(name, entry) {
    0
  } else {
    try fewest_left_out(name.words, entry.words, allows_slips: true)
  }

  exactly = fewest_left_out(name.words, entry.words, allows_slips: false)
  Fit {
    has_typos: exactly is none,
    has_stray_marks: marked.any(word => not name.key.contains(word)),
    is_partial: (exactly else with_slips) > 0,
  }
}

// How few of the name's words can be left out to give those that were typed, in order. A typed word
// can stand for several that are joined.
fn fewest_left_out(name: [Word], typed: [Word], allows_slips: Bool) -> Int? {
  // `fewest[end]` is the answer for `name[..end]` and the typed words so far.
  var fewest: List<Int?> = List.filled_by(name.size + 1, end => some(end))
  for attempt in typed {
    before = replace(edit fewest, List.filled(name.size + 1, none))
    for end in 1..=name.size {
      fewest[end] = fewest[end - 1].map(count => count + 1)
      for start in reverse 0..end {
        if before[start] is some(count)
            and stands_for(attempt.text, name[start..end], allows_slips) {
          fewest[end] = min(count, fewest[end] else count)
        }

        // Each part has a letter, so a longer run is more than a slip away.
        if not name[start].is_joined or end - start > attempt.text.size { break }
      }
    }
  }

  fewest[name.size]
}

fn stands_for(attempt: Str, parts: [Word], allows_slips: Bool) -> Bool {
  var word = ""
  for part in parts { word.add(part.text) }
  if word == attempt { return true }

  // XVII is no more a slip for XVI's than it is for XVI.
  allows_slips
    and is_typo(word, attempt)
    and not parts.any(part => could_be_another_number(part.text, attempt))
}

// One slip in a shorter word is too likely to be another word, as with "on" and "in".
const min_letters_for_typo = 4

// Whether one letter is wrong, missing or extra, or two neighbors are swapped. Numbers have to be
// exact.
fn is_typo(word: Str, attempt: Str) -> Bool {
  (right, typed) = (word.char_list(), attempt.char_list())
  if right.size < min_letters_for_typo or could_be_another_number(word, attempt) { return false }

  start = shared_start(right, typed)
  end = shared_start(right[start..].reversed(), typed[start..].reversed())
  (missing, extra) = (right[start..right.size - end], typed[start..typed.size - end])
  (missing.size <= 1 and extra.size <= 1) or (missing.size == 2 and missing.reversed() == extra)
}

fn could_be_another_number(word: Str, attempt: Str) -> Bool {
  word.chars.any(unicode.is_digit)
    or attempt.chars.any(unicode.is_digit)
    or (is_roman_numeral(word) and is_roman_numeral(attempt))
}

// With C, D and M, words such as "mild" and "civil" would be numerals too.
fn is_roman_numeral(word: Str) -> Bool { word.chars.all(char => char is 'i' | 'v' | 'x' | 'l') }

fn shared_start(a: [Char], b: [Char]) -> Size {
  var size: Size = 0
  while size < a.size and size < b.size and a[size] == b[size] { size += 1 }
  size
}
