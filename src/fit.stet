// Says how well what was typed, which is called the entry here, fits each name. A slip is one
// letter that's wrong, missing or extra in a word, or two neighbors that are swapped.
import unicode
import ./names { key }
import ./spelling { Spelling, Word }

// The ways that an entry falls short of a name, with the worst first. The least Fit is the best.
pub data Fit {
  is_inexact: Bool,       // A word has a slip, or the words are split differently.
  has_stray_marks: Bool,  // The name doesn't have a word's punctuation as it was typed.
  is_partial: Bool,       // Some of the name's words are left out.
}

pub Fit is Ordered

pub fn is_exact(found: Fit?) -> Bool { found is some(Fit { is_inexact: false, .. }) }

fn spell(name: Str) -> Spelling { Spelling(key(name)) }

// `marked` is its words that have punctuation or a symbol, just as they were typed. A name has no
// use for those, and every name is spelled again at each Enter, so they aren't part of a Spelling.
data Entry { spelling: Spelling, marked: List<Text> }

fn Entry.new(typed: Str) -> Entry {
  claim identical(result.spelling, spell(typed))

  spelled = spell(typed)
  marked =
    unicode.words(spelled.key).filter(word => word.chars.any(unicode.is_punctuation_or_symbol))
  Entry { marked: marked.map(word => "{word}"), spelling: spelled }
}

fn Entry.has_marks_not_in(self, name: Spelling) -> Bool {
  @marked.any(word => not name.key.contains(word))
}

// If the entry is some item's name but for punctuation, the name of `item` has no more to it.
pub spec fn is_not_longer(names: [Text], typed: Str, item: Int) -> Bool {
  not names.any(name => is_same_but_for_punctuation(spell(name), spell(typed)))
    or is_same_but_for_punctuation(spell(names[item]), spell(typed))
    or adds_no_word_or_symbol(spell(names[item]), spell(typed))
}

// Has none for a name that doesn't fit at all.
pub fn fits_of(names: [Text], typed: Str) -> List<Fit?> {
  claim result.size == names.size
  claim every item, found in result { found is none or is_not_longer(names, typed, item) }

  entry = Entry(typed)
  if entry.spelling.words.is_empty() { return List.filled(names.size, none) }
  spellings = names.map(name => spell(name))
  if spellings.any(name => is_same_but_for_punctuation(name, entry.spelling)) {
    spellings.map(name => fit_unless_longer(name, entry))
  } else {
    spellings.map(name => fit_by_words(name, entry))
  }
}

fn fit_unless_longer(name: Spelling, entry: Entry) -> Fit? {
  claim result is none
    or is_same_but_for_punctuation(name, entry.spelling)
    or adds_no_word_or_symbol(name, entry.spelling)

  if is_split_differently(name, entry.spelling) {
    Fit { is_inexact: true, has_stray_marks: entry.has_marks_not_in(name), is_partial: false }
  } else if is_same_but_for_punctuation(name, entry.spelling)
      or adds_no_word_or_symbol(name, entry.spelling) {
    fit_by_words(name, entry)
  } else {
    none
  }
}

fn fit_by_words(name: Spelling, entry: Entry) -> Fit? {
  with_slips = try fewest_left_out(name.words, entry.spelling.words, allows_slips: true)
  exactly = fewest_left_out(name.words, entry.spelling.words, allows_slips: false)
  Fit {
    is_inexact: exactly is none,
    has_stray_marks: entry.has_marks_not_in(name),
    is_partial: (exactly else with_slips) > 0,
  }
}

// Whether they differ only in the punctuation that `bare` drops, or in a space that stands for it,
// as "wifi" and "wi fi" do from Wi-Fi.
fn is_same_but_for_punctuation(name: Spelling, entry: Spelling) -> Bool {
  name.bare == entry.bare
    or (name.bare.replace(" ", "") == entry.bare.replace(" ", "") and adds_no_word(name, entry))
}

// Whether the name has exactly the entry's words, as both (Stop) and Stop 🔴 do for "stop".
fn adds_no_word(name: Spelling, entry: Spelling) -> Bool {
  fewest_left_out(name.words, entry.words, allows_slips: false) == 0
}

// This rules out Stop 🔴 as well, since a symbol that stands alone makes a name longer.
fn adds_no_word_or_symbol(name: Spelling, entry: Spelling) -> Bool {
  name.bare.count(" ") <= entry.bare.count(" ") and adds_no_word(name, entry)
}

// Whether the entry is all of the name, but its punctuation gives it other words, as with "usa" for
// U.S.A.
fn is_split_differently(name: Spelling, entry: Spelling) -> Bool {
  is_same_but_for_punctuation(name, entry)
    and fewest_left_out(name.words, entry.words, allows_slips: false) is none
}

// How few of the name's words can be left out to give those that were typed, in order. A typed word
// can stand for several that are joined.
fn fewest_left_out(name: [Word], typed: [Word], allows_slips: Bool) -> Int? {
  // `fewest[end]` is the answer for `name[..end]` and the typed words so far.
  var fewest: List<Int?> = List.filled_by(name.size + 1, end => some(end))
  for attempt in typed {
    before = replace(edit fewest, List.filled(name.size + 1, none))
    for end in 1..=name.size {
      fewest[end] = fewest[end - 1].map(count => count + 1)
      for start in reverse 0..end {
        if before[start] is some(count)
            and stands_for(attempt.text, name[start..end], allows_slips) {
          fewest[end] = min(count, fewest[end] else count)
        }

        // Each part has a letter, so a longer run is more than a slip away.
        if not name[start].is_joined or end - start > attempt.text.size { break }
      }
    }
  }

  fewest[name.size]
}

fn stands_for(attempt: Str, parts: [Word], allows_slips: Bool) -> Bool {
  var word = ""
  for part in parts { word.add(part.text) }
  if word == attempt { return true }

  // XVII is no more a slip for XVI's than it is for XVI.
  allows_slips
    and is_slip(word, attempt)
    and not parts.any(part => could_be_another_number(part.text, attempt))
}

// One slip in a shorter word is too likely to be another word, as with "on" and "in".
const min_letters_for_slip = 4

// Whether `attempt` is `word` with one slip that's forgiven. Numbers have to be exact.
fn is_slip(word: Str, attempt: Str) -> Bool {
  (right, typed) = (word.char_list(), attempt.char_list())
  if right.size < min_letters_for_slip or could_be_another_number(word, attempt) { return false }

  start = shared_start(right, typed)
  end = shared_start(right[start..].reversed(), typed[start..].reversed())
  (missing, extra) = (right[start..right.size - end], typed[start..typed.size - end])
  (missing.size <= 1 and extra.size <= 1) or (missing.size == 2 and missing.reversed() == extra)
}

fn could_be_another_number(word: Str, attempt: Str) -> Bool {
  word.chars.any(unicode.is_digit)
    or attempt.chars.any(unicode.is_digit)
    or (is_roman_numeral(word) and is_roman_numeral(attempt))
}

// With C, D and M, words such as "mild" and "civil" would be numerals too.
fn is_roman_numeral(word: Str) -> Bool { word.chars.all(char => char is 'i' | 'v' | 'x' | 'l') }

fn shared_start(a: [Char], b: [Char]) -> Size {
  var size: Size = 0
  while size < a.size and size < b.size and a[size] == b[size] { size += 1 }
  size
}
