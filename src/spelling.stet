// Reads a name or an entry for matching: which words it has, and what its marks count for.
import unicode

// `is_joined` says that just a hyphen or an apostrophe is between it and the word before.
pub data Word { text: Text, is_joined: Bool = false }

// `bare` is the key without the punctuation that a user may leave out or add.
pub data Spelling { key: Text, words: List<Word>, bare: Text }

pub fn Spelling.new(take key: Text) -> Spelling {
  chars = key.char_list()
  Spelling { words: words(chars), bare: bare(chars), key }
}

// A sign, as in C# or -5, counts as a word. Other marks only separate words, unless they're in a
// number.
fn words(chars: [Char]) -> List<Word> {
  var found = List<Word>(), word = Word { text: "" }
  for at, char in chars {
    if is_in_word(char) or is_mark_in_number(chars, at) {
      word.text.push_char(char)
      continue
    }

    ended = replace(edit word, Word { text: "", is_joined: joins_letters(chars, at) })
    if not ended.text.is_empty() { found.push(ended) }
    touches_one_word = is_in_word(chars.get(at - 1)) != is_in_word(chars.get(at + 1))
    if sign(char, touches_one_word) is some(plain) { found.push(Word { text: "{plain}" }) }
  }

  if not word.text.is_empty() { found.push(word) }
  found
}

fn bare(chars: [Char]) -> Text {
  var kept = List<Char>()
  for at, char in chars {
    if not is_stop_or_quote(char) or is_mark_in_number(chars, at) {
      kept.push(char)
    } else if is_digit(chars.get(at - 1)) or is_digit(chars.get(at + 1)) {
      kept.push(' ')  // Or else 5'10" would become another number.
    }
  }

  var text = ""
  for at, char in kept {
    if not joins_letters(kept, at) { text.push_char(char) }
  }

  text.words().list().join(" ")
}

// U+2018 to U+201F are the curly quotation marks.
fn is_stop_or_quote(char: Char) -> Bool {
  char is '.' | ',' | ';' | ':' | '!' | '?'
    or char is '"' | '\'' | '\u{2018}'..='\u{201f}' | '«' | '»' | '‹' | '›' | '「'..='』'
}

fn is_in_word(char: Char?) -> Bool {
  char is some(found) and found != ' ' and not unicode.is_punctuation_or_symbol(found)
}

// As in 2.5, 1,000, 1/2, 10:30 or .5, but not No.5 or Wait...5.
fn is_mark_in_number(chars: [Char], at: Size) -> Bool {
  if chars[at] is not '.' | ',' | '/' | ':' or not is_digit(chars.get(at + 1)) { return false }
  before = chars.get(at - 1)
  is_digit(before) or (chars[at] == '.' and before != '.' and not is_in_word(before))
}

fn is_digit(char: Char?) -> Bool { char is some(found) and unicode.is_digit(found) }

// Whether it's a hyphen or an apostrophe between two letters.
fn joins_letters(chars: [Char], at: Size) -> Bool {
  chars[at] is '-' | '\u{2010}' | '\u{2011}' | '\'' | '’' | '‘'
    and is_letter(chars.get(at - 1))
    and is_letter(chars.get(at + 1))
}

// An accent or a vowel sign can be a character of its own.
fn is_letter(char: Char?) -> Bool {
  char is some(found)
    and (unicode.is_letter(found) or unicode.category(found) is :nonspacing_mark | :spacing_mark)
}

// The sign that a character stands for, as it's written on a keyboard if it can be. A dash that
// joins two words, or stands alone, isn't one.
fn sign(char: Char, touches_one_word: Bool) -> Char? {
  match (char, unicode.category(char)) {
    ('−', _) | (_, :dash_punctuation) => if touches_one_word { '-' } else { none }
    ('♯', _) => '#'
    ('#' | '%' | '♭' | '♮', _) | (_, :math_symbol | :currency_symbol) => char
    else => none
  }
}
