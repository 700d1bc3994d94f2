import random
import unicode
import ./fit { is_one_slip }
import ./models { all_items, pick }

const steps: List<Text> = ["Unlock the door", "Turn off the alarm", "Turn on the lights", "Café"]

test "case, spacing and punctuation don't matter" {
  expect find(steps, each("  unlock  THE door ", "unlock the door!")) == :one(0)
  expect find(steps, "CAFE\u{301}") == :one(3)
}

test "a few words will do if only one item has them" {
  expect find(steps, each("alarm", "turn off")) == :one(1)
  expect find(steps, "turn") == :several
  expect find(steps, each("al", "window", "", "?")) == :nothing
}

test "one slip in a word is forgiven, and two aren't" {
  expect find(steps, each("alram", "alam", "allarm", "elarm", "trun off the alarn")) == :one(1)
  expect find(steps, "cafe") == :one(3)
  expect find(steps, "elarn") == :nothing
}

test "short words and numbers have to be exact" {
  expect find(["Henry IV", "Year 1066"], each("Henry V", "1067")) == :nothing
}

test "a whole name beats a longer one that contains it" {
  expect find(["Dark green", "Green"], each("green", "green.", "gren")) == :one(1)
}

test "a slip that could be either of two items is neither" {
  expect find(["June", "July"], "Jule") == :several
}

test "names that differ only in symbols are told apart" {
  names: List<Text> = ["C", "C++", "C#", "+"]
  item = each(0..4)
  expect find(names, names[item]) == :one(item)
}

test "a name typed in full finds that item" (names: List<Text>) {
  for name in names {
    expect find(names, name) is :one(item) and key(names[item]) == key(name)
  }
}

// Most of these are within a slip of another, or differ from it only in punctuation or symbols.
const near_words: List<Text> = [
  "Henry", "Henri", "VII", "VIII", "XVII", "XVIII", "form", "from", "for", "1066", "1067", "cafe",
  "café", "C", "C++", "C#", "T-shirt", "shirt", "tshirt", "skirt.", "shirt!", "re-sign", "resign,",
  "sign", "design", "co-re-sign", "coresign", "we're", "we’re", "were", "we",
]

// One to three words, all from one short stretch of `near_words`.
fn near_name(edit rng: random.Rng, start: Size) -> Text {
  List
    .filled_by(rng.between(1, 3), _ => near_words[(start + rng.below(5)) % near_words.size])
    .join(" ")
}

fn near_names(edit rng: random.Rng, start: Size) -> List<Text> {
  Set.of(List.filled_by(rng.between(2, 10), _ => near_name(edit rng, start))).keys()
}

test "a name typed in full finds that item among names that are nearly the same" (seed: u64) {
  var rng = random.new(seed)
  start = rng.below(near_words.size)
  names = near_names(edit rng, start)
  for item, name in names {
    for typed in [
      name,
      unicode.upper(name),
      " {name.replace(" ", "\u{a0} ")} ",
      name.replace("é", "e\u{301}"),
    ] {
      expect find(names, typed) == :one(item)
    }
  }
}

test "kings with nearly the same name are told apart" {
  kings: List<Text> = ["Henry VIII", "Henry VII", "Henry VI", "Louis XVIII", "Louis XVII"]
  item = each(0..5)
  expect find(kings, kings[item] + each("", ".")) == :one(item)
}

// Whether leaving out some of the name's words can give those that were typed.
fn can_give(name: [Text], typed: [Text], allows_slips: Bool) -> Bool {
  if typed.is_empty() { return true }
  any at, word in name {
    (word == typed[0] or (allows_slips and is_one_slip(word, typed[0])))
      and can_give(name[at + 1..], typed[1..], allows_slips)
  }
}

// The rules in README.md and NOTES.md, for names that are made of `near_words`.
fn find_plainly(names: [Text], typed: Str) -> Match {
  if names.find_where(name => name == typed) is some(item) { return :one(item) }
  typed_words = plain_words(typed)
  marked = typed.words().filter(word => word.chars.any(char => "+#-'’.,!".contains("{char}")))
  is_same = names.map(name => is_plainly_same(name, typed))
  for step in 0..8 {
    (allows_slips, needs_marks, needs_all) = (step >= 4, step % 4 < 2, step % 2 == 0)
    var found = List<Item>()
    for item, name in names {
      if is_same.has(true) and not is_same[item] { continue }
      if needs_marks and marked.any(word => not name.contains(word)) { continue }
      ways = readings(name).filter(way => not needs_all or way.size == typed_words.size)
      if ways.any(way => can_give(way, typed_words, allows_slips))
          or (is_same[item] and allows_slips) {
        found.push(item)
      }
    }

    if found is [item] { return :one(item) }
    if found.size > 1 { return :several }
  }

  :nothing
}

fn replace_marks(name: Str, by_text: Str) -> Text {
  unicode.split_where(name, char => "-'’.,!".contains("{char}")).join(by_text).lower_ascii()
}

fn plain_words(name: Str) -> List<Text> {
  replace_marks(name, " ").replace("+", " +").replace("#", " #").words().map(word => "{word}")
}

// The name's words, for each choice of the hyphens and apostrophes to leave out.
fn readings(name: Str) -> List<List<Text>> {
  parts = unicode.split_where(name, char => char is '-' | '\'' | '’')
  var ways: List<Text> = [parts[0]]
  for part in parts[1..] {
    ways = ways.map(way => way + part) + ways.map(way => "{way} {part}")
  }

  ways.map(way => plain_words(way))
}

// Whether they're the same but for punctuation.
fn is_plainly_same(name: Str, typed: Str) -> Bool {
  replace_marks(name, "") == replace_marks(typed, "") or readings(name).has(plain_words(typed))
}

test "part of a name, or one with slips, is taken for the only item that fits it best" (seed: u64) {
  var rng = random.new(seed)
  start = rng.below(near_words.size)
  names = near_names(edit rng, start)
  for _ in 0..20 {
    typed = near_name(edit rng, start)
    expect find(names, typed) == find_plainly(names, typed)
  }
}

test "a word that several items have is taken for the only one that wasn't said" {
  expect find(steps, each("turn", "trun"), said: [1]) == :one(2)
  expect find(steps, "the", said: [2, 0]) == :one(1)
  expect find(["June", "July"], "Jule", said: [0]) == :one(1)
}

test "what picks none of the rest is matched against the whole list" {
  expect find(steps, "alarm", said: [1]) == :one(1)
  expect find(steps, each("turn", "the"), said: [0]) == :several
  expect find(steps, "turn", said: [1, 2]) == :several
  expect find(steps, "window", said: [1]) == :nothing
  expect find(["Green", "Dark green", "Light green"], "gren", said: [0]) == :one(0)
  expect find(["C# major", "C minor"], "c#", said: [0]) == :one(0)
}

test "a slip isn't forgiven if an item that was said has those words exactly" {
  names: List<Text> = ["Grind the coffee", "Melt the toffee", "Pour the coffee"]
  expect find(names[..2], "coffee", said: [0]) == :one(0)
  expect find(names, "coffee", said: [0, 2]) == :several
  expect find(names, "coffee", said: [0]) == :one(2)
  expect find(names, each("melt coffee", "offee"), said: [0, 2]) == :one(1)
}

test "the full name of an item that was said isn't taken for one that's left" {
  expect find(["Green", "Dark green"], each("green", " GREEN "), said: [0]) == :one(0)
  expect find(["C", "C#"], "c", said: [0]) == :one(0)
  expect find(["Green", "Dark green"], "gren", said: [0]) == :one(1)
}

// The same pages' rules for an entry: it's matched against a list that has just the rest.
fn find_entry_plainly(names: [Text], typed: Str, said: [Item]) -> Match {
  in_whole = find_plainly(names, typed)
  if said.any(item => names[item] == typed) { return in_whole }
  rest = all_items(names.size).filter(item => not said.has(item))
  :one(at) = find_plainly(rest.map(item => names[item]), typed) else return in_whole
  is_same = names.map(name => is_plainly_same(name, typed))
  if is_same.has(true) and not is_same[rest[at]] { return in_whole }
  exact = names.map(name => readings(name).any(way => can_give(way, plain_words(typed), false)))
  if not exact[rest[at]] and said.any(item => exact[item]) { in_whole } else { :one(rest[at]) }
}

test "at any point in an attempt, an entry is matched against the rest" (seed: u64) {
  var rng = random.new(seed)
  start = rng.below(near_words.size)
  names = near_names(edit rng, start)
  var order = all_items(names.size)
  rng.shuffle(edit order)
  for _ in 0..20 {
    (typed, said) = (near_name(edit rng, start), order[..rng.below(order.size)])
    expect find(names, typed, said) == find_entry_plainly(names, typed, said)
    if find(names, typed) is :one(item) and not said.has(item) {
      expect find(names, typed, said) == :one(item)
    }
  }
}

test "a word with a symbol isn't taken for the same word without it" {
  expect find(["C", "C#/Db", "D"], "C#") == :one(1)
  expect find(["-10 degrees", "10"], "-10") == :one(0)
  expect find(["n (count)", "n! (factorial)"], "n!") == :one(1)
}

test "a wrong sign isn't forgiven, and a missing one doesn't settle which item is meant" {
  expect find(["A-", "E", "-5", "F♯"], each("A+", "E#", "+5", "F♭")) == :nothing
  expect find(["C#", "C major"], "C") == :several
}

test "signs and hyphens can be left out, or typed as a keyboard has them" {
  expect find(["E", "F♯"], each("f", "f#")) == :one(1)
  expect find(["5", "−5 °C"], each("-5", "-5 c")) == :one(1)
  expect find(["North-north-east", "North–east"], "north east") == :one(1)
  expect find(["- Dark green", "- Green"], "green") == :one(1)
}

test "any punctuation or symbol tells a word from the same word without it" {
  for code in 0..0x2800 {
    if Char.of(u32(code)) is some(mark) and unicode.is_punctuation_or_symbol(mark) {
      for (plain, marked) in [("x", "x{mark}"), ("5", "{mark}5"), ("1 5", "1{mark}5")] {
        expect find(["{plain} first", "{marked} again"], marked) == :one(1)

        // But some don't tell it from a whole name.
        is_same = ".,;:!?\"'‘’‚\u{201b}“”„\u{201f}«»‹›".contains(key("{mark}"))
          and not [".5", "1.5", "1,5", "1:5"].has(marked)
        expect find([plain, "{marked} again"], marked) == :one(if is_same { 0 } else { 1 })
      }
    }
  }
}

const signed_words: List<Text> = [
  "B", "B#", "B♭", "B♮", "B+", "B++", "B-", "5", "-5", "+5", "<5", "5%", "$5", "€5", "major",
]

test "a word is never taken for an item that lacks its sign, or over the only one that has it" (
  seed: u64,
) {
  var rng = random.new(seed), words = copy signed_words
  rng.shuffle(edit words)
  groups = words[..8].chunks(2).map(pair => pair.first_items(rng.between(1, 2)))
  names = groups.map(group => group.join(" "))
  for word in signed_words {
    owner = groups.find_where(group => group.has(word))
    match find(names, word) {
      :one(item) => {
        expect owner is none or owner == item
        expect word.chars.all(char => names[item].contains("{char}"))
      }
      :several => expect names.count(name => word.chars.all(char => name.contains("{char}"))) > 1
      :nothing => expect owner is none
    }
  }
}

test "a word with a sign is found whatever punctuation is around it" {
  (open, close) = each(("(", ")"), ("", ","), ("“", "”"), ("x/", "/y"))
  for word in signed_words { expect find(["Type {open}{word}{close}"], word) == :one(0) }
}

// Each is a part of another, has another's digits or is within a slip of another.
const numbers: List<Text> = [
  "2", "5", "25", "2.5", "2,5", "2/5", "2:5", ".5", "2.5.2", "5.2", "2,500", "2500", "2501", "500",
  "2.5ml", "5ml", "dose2", "dose5", "٢", "٢.٥", "XVII", "XVIII", "XLVII", "VIII", "III",
]

test "a number is taken only for an item that has that very number, and finds the only one" (
  seed: u64,
) {
  var rng = random.new(seed), shuffled = copy numbers
  rng.shuffle(edit shuffled)
  groups = shuffled[..8].chunks(2).map(pair => pair.first_items(rng.between(1, 2)))
  (gaps, endings) = ([" ", ", ", ": ", " / ", ";", "-", "'", "... "], ["", ".", ",", "!"])
  names = groups.map(group => "Dose {group.join(pick(edit rng, gaps))}{pick(edit rng, endings)}")
  said = all_items(names.size).filter(_ => rng.chance(0.3))
  for number in numbers {
    expected: Match = if groups.find_where(group => group.has(number)) is some(item) {
      :one(item)
    } else {
      :nothing
    }

    for typed in [number, "dose {number}", "dsoe {number}."] {
      expect find(names, typed, said) == expected
    }
  }
}

test "a word whose hyphens or apostrophes are left out is the name's own, so a slip is forgiven" {
  names: List<Text> = ["Call my mother-in-law", "Iron a T-shirt", "Shirt"]
  expect find(names, each("motherinlaw", "mother inlaw", "inlaw", "motherinlwa")) == :one(0)
  expect find(names, each("tshirt", "tshrit"), said: [1]) == :one(1)
}

test "only a hyphen or an apostrophe between letters joins words, and no number is changed" {
  names: List<Text> = ["Take B-12 and/or 5-10 pills", "The 80's north–east", "Louis XVI's trial"]
  expect find(names, each("b12", "andor", "510", "80s", "northeast", "louis xvii")) == :nothing
}

test "a whole name isn't part of a longer one if its punctuation splits it into other words" {
  (name, typed) =
    each(("U.S.A.", "usa"), ("Wifi", "wi-fi"), ("Wi-Fi", "wi fi"), ("St. John", "st.john"))
  expect find([name, "{typed} again"], typed, said: if each(true, false) { [0] } else { [] })
    == :one(0)
  expect find(["Were", "We’re"], "we're") == :one(1)
}

test "dropping punctuation doesn't make a number" {
  (name, typed) = each((`5'10"`, "510"), ("1;2", "12"), ("1.5", "15"), ("1, 5", "1,5"), (".5", "5"))
  expect find([name], typed) == :nothing and find([typed], name) == :nothing
}

test "a sign or a bracket isn't mere punctuation, and a name with the same words isn't longer" {
  expect find(["C#", "C major"], "c", said: [0]) == :one(1)
  expect find(["Wash (hands)", "Wash and dry hands"], "wash hands", said: [0]) == :one(1)
  expect find(["Stop!", "(Stop)"], "stop", said: [0]) == :one(1)
}

// A _ stands for a hyphen, an apostrophe or nothing.
const joinable_words: List<Text> = [
  "wash", "hands", "t_shirt", "don_t", "mother_in_law", "café_bar", "माता_पिता", "2nd_hand", "2.5",
  "10", "c#",
]

fn punctuated(edit rng: random.Rng, plain: [Text]) -> Text {
  plain
    .map(word => {
      joint = pick(edit rng, ["", "", "-", "\u{2010}", "\u{2011}", "'", "’"])
      open = pick(edit rng, ["", "", "", "\"", "'", "“", "‘", "„", "«", "「"])
      close = pick(edit rng, ["", "", "", "\"", "'", "”", "’", "»", "」"])
      stop = pick(edit rng, ["", "", "", ".", ",", ";", ":", "!", "?", "...", " !"])
      open + word.replace("_", joint) + close + stop
    })
    .join(" ")
}

test "a whole name is that item however either is punctuated, and whatever has been said" (
  seed: u64,
) {
  var rng = random.new(seed)
  plain = List.filled_by(rng.between(1, 3), _ => pick(edit rng, joinable_words))
  for _ in 0..20 {
    (name, typed) = (punctuated(edit rng, plain), punctuated(edit rng, plain))
    names: List<Text> = ["{typed} again", name, "Then {name}", "{typed} 🔴"]
    said = all_items(names.size).filter(_ => rng.chance(0.5))
    expect find(names, typed, said) == :one(1)
  }
}
