// A list to practice, and the format of its file, which README.md describes.
import unicode
import ./names { have_distinct_keys }
import ./precedence { Circle, Item, Precedence, Requirement }

pub type Deck {
  pub readonly title: Text,
  pub readonly names: List<Text>,
  pub readonly precedence: Precedence,
} where 0 < names.size == precedence.size
  claim have_distinct_keys(@names)
  // Some order is wrong, so there's something to learn.
  claim any stated in @precedence.stated { @precedence.must_precede(stated.first, stated.second) }

// `line` is the one that says that this item comes before the next in the circle.
pub data Link { name: Text, line: Int }

pub type Problem =
  | no_items
  | no_requirements
  | missing_item(line: Int)
  | control_char(line: Int, char: Char)
  | lone_hash(line: Int)
  | leading_hash_digit(line: Int)
  | second_title(line: Int, first_line: Int)
  | circle(List<Link>)

pub fn Problem.explain(self) -> Text {
  match self {
    :no_items => "it has no items"
    :no_requirements => "nothing in it is put in order, so write A -> B to put A before B"
    :missing_item(line) => "line {line}: each -> and | needs an item on both sides"
    :control_char(line, char) =>
      "line {line}: it has a control character, U+{Int(char).hex(4).upper_ascii()}"
    :lone_hash(line) =>
      "line {line}: a comment needs a line of its own, and a name can have \"#\" in quotes"
    :leading_hash_digit(line) => "line {line}: a line of items can't start with # and a digit, "
      + "and a comment needs a space there"
    :second_title(line, first_line) => "line {line}: there's already a title, on line {first_line}"
    :circle(links) => "its requirements form a circle, so no order can meet them\n\n{draw(links)}"
  }
}

fn draw(links: [Link]) -> Text {
  var drawing = ""
  for at, link in links {
    margin = if at == 0 { "╭─>" } else { "│  " }
    drawing.add("  {margin} {link.name}\n  │    │ must come before (line {link.line})\n")
  }

  drawing + "  ╰────╯"
}

// What has been read so far. `lines` has the line that first stated each requirement.
type Draft {
  names: List<Text> = [],
  items_by_key: Map<Text, Item> = Map(),
  lines: Map<Requirement, Int> = Map(),
  last_group: List<Item> = [],
}
  claim every item, name in @names { @items_by_key.get(names.key(name)) == item }
  claim every key, item in @items_by_key { item < @names.size and names.key(@names[item]) == key }

pub fn parse(text: Str, default_title: Str) -> Deck {
  var draft = Draft {}, title = default_title, title_line: Int? = none
  for index, untrimmed in text.lines() {
    number = index + 1
    (_, line) =
      unicode.split_prefix_where(untrimmed, char => char.is_space() or names.is_invisible(char))
    if unicode.trim(line).chars.first_where(is_control) is some(char) {
      fail Problem.control_char(number, char)
    }

    if line.is_empty() { continue }
    if line.strip_prefix("#") is some(comment) {
      (_, shown) = unicode.split_prefix_where(comment, names.is_invisible)
      if shown.bytes is ['0'..='9', ..] { fail Problem.leading_hash_digit(number) }
    } else if line.cut(':') is (word, some(rest)) and word.equals_no_case_ascii("title") {
      if title_line is some(first_line) { fail Problem.second_title(number, first_line) }
      title_line = number
      if not names.key(rest).is_empty() { title = unicode.trim(rest) }
    } else {
      draft.add_line(line, number)
    }
  }

  if draft.names.is_empty() { fail Problem.no_items }
  if draft.lines.is_empty() { fail Problem.no_requirements }
  precedence = Precedence.new(draft.names.size, draft.lines.keys()) catch circle {
    fail Problem.circle(draft.links(circle))
  }

  Deck { title, names: draft.names, precedence }
}

// These can't be typed, and some editors show them as the end of a line.
fn is_control(char: Char) -> Bool {
  char.is_unsafe_to_print() and char != '\t' and not names.is_invisible(char)
}

fn Draft.add_line(edit self, text: Str, line: Int) {
  // There's no telling "Rinse # cold water" from "Press # to confirm".
  if unicode.words(names.visible(text)).has("#") { fail Problem.lone_hash(line) }
  parts = split_at_arrows(text)

  // A leading arrow carries on from the line above.
  carries_on = parts[0].is_empty()
  if not carries_on {
    @last_group.clear()
  } else if @last_group.is_empty() {
    fail Problem.missing_item(line)
  }

  for part in parts[if carries_on { 1 } else { 0 }..] {
    var group = List<Item>()
    for name in part.split('|') { group.push(@item_named(name, line)) }
    for first in @last_group {
      for second in group {
        _ = @lines.get_or_insert(Requirement { first, second }, line)
      }
    }

    @last_group = group
  }
}

fn split_at_arrows(text: Str) -> List<Str> {
  var parts = List<Str>(), start = 0
  for (at, char) in unicode.char_indices(text) {
    part = match char {
      '→' => text[start..at]
      '>' => strip_dashes(text[start..at]) else continue
      else => continue
    }

    parts.push(part)
    start = at + char.utf8_size()
  }

  parts.push(text[start..])
  parts
}

// Returns none if `text` doesn't end in a dash. Invisible characters go with the dashes, apart from
// those before the first, which may be part of an emoji.
fn strip_dashes(text: Str) -> Str? {
  (_, ending) = unicode.split_suffix_where(text, char => is_dash(char) or names.is_invisible(char))
  (_, dashes) = unicode.split_prefix_where(ending, names.is_invisible)
  if dashes.is_empty() { none } else { text.strip_suffix(dashes) }
}

// U+2010 and U+2011 are the typeset and no-break hyphens, which look just like the plain one.
fn is_dash(char: Char) -> Bool { char is '-' | '\u{2010}' | '\u{2011}' | '–' | '—' }

// Adds the item if it's new.
fn Draft.item_named(edit self, written: Str, line: Int) -> Item {
  claim if succeeds { result < @names.size }
  claim (old @names).is_prefix_of(@names)

  name = unicode.words(written).join(" ")
  key = names.key(name)
  if key.is_empty() { fail Problem.missing_item(line) }
  item = @items_by_key.get_or_insert(key, @names.size)
  if item == @names.size { @names.push(name) }
  item
}

fn Draft.links(self, circle: Circle) -> List<Link> {
  List.filled_by(circle.items.size, at => {
    (first, second) = (circle.items[at], circle.items[(at + 1) % circle.items.size])
    line = @lines.get(Requirement { first, second }) else panic("a circle's steps were stated")
    Link { name: @names[first], line }
  })
}
