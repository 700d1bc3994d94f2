import random
import ./matching
import ./models { all_items, closure, pick }

fn stated(text: Str) -> Text {
  deck = parse(text, "")
  deck.precedence.stated.map(each => "{deck.names[each.first]}<{deck.names[each.second]}").join(" ")
}

fn complaint(text: Str) -> Text {
  _ = parse(text, "") catch problem { return problem.explain() }
  "accepted"
}

test "arrows make a chain, which can go on over several lines" {
  expect stated(each("a -> b -> c", "a→b→c", "a\n-> b\n# note\n\n  -> c")) == "a<b b<c"
}

test "an arrow can be long, or drawn with dashes" {
  expect stated("Wash --> Rinse\nRinse—>Dry\n  ---> Fold") == "Wash<Rinse Rinse<Dry Dry<Fold"
}

test "a dash or a > that's no part of an arrow stays in its name" {
  expect parse("A+ -> A -> A- --> B+", "").names == ["A+", "A", "A-", "B+"]
  expect parse("x > y -> z", "").names == ["x > y", "z"]
  expect parse("A-→>B->>C--> -5 - > 6", "").names == ["A-", ">B", ">C", "-5 - > 6"]
}

test "an emoji that touches an arrow stays whole" {
  expect parse("❤\u{fe0f}->b", "").names == ["❤\u{fe0f}", "b"]
}

test "a line with no leading arrow starts again" { expect stated("a -> b\nc -> d") == "a<b c<d" }

test "the items in a group are free among themselves" {
  expect stated("a -> b | c -> d") == "a<b a<c b<d c<d"
}

test "an item needs no requirement" {
  expect parse("a -> b\nRinse, then dry", "").names == ["a", "b", "Rinse, then dry"]
}

test "a list needs one requirement, and any other problem is reported first" {
  expect parse("Wash -> Rinse\nHum", "").names.size == 3
  expect parse("title: A -> B\n# A -> B\nA | B", "") fails :no_requirements
  expect parse("Wash # cold", "") fails :lone_hash(1)
  expect parse("Wash\nRinse |", "") fails :missing_item(2)
}

test "a name keeps its first spelling, whatever its case and spacing later" {
  expect stated("a -> Deep  Red\ndeep\tred -> b") == "a<Deep Red Deep Red<b"
}

test "a file from Windows is read the same" {
  expect stated("\u{feff}# note\r\na -> b\r\n") == "a<b"
}

test "an invisible character doesn't make another item, or hide a circle" {
  expect parse("a -> b\n\u{200b}", "").names == ["a", "b"]
  expect parse("a -> b\n\u{feff}b -> a", "") fails :circle(_)
}

test "an invisible character isn't an item, but flags that differ only in their tags are two" {
  expect parse("a -> \u{200b}", "") fails :missing_item(1)
  flags = ["\u{e0065}\u{e006e}\u{e0067}", "\u{e0073}\u{e0063}\u{e0074}"].map(
    country => "🏴\u{e0067}\u{e0062}{country}\u{e007f}"
  )
  expect parse(flags.join(" -> "), "").names == flags
}

test "the title is optional" {
  expect parse("Title: Tea: a guide\na -> b", "tea.txt").title == "Tea: a guide"
  expect parse(each("", "title:\n", "title:\u{a0}\n") + "a -> b", "tea.txt").title == "tea.txt"
}

test "a second title is rejected, with the line of the first" {
  expect complaint("title: Paper\nAbstract -> Body\nTitle: write it -> Abstract")
    == "line 3: there's already a title, on line 1"
}

test "a title can hold arrows and #" {
  deck = parse("title: Sun -> outward # 1\nMercury -> Venus", "")
  expect deck.title == "Sun -> outward # 1" and deck.names == ["Mercury", "Venus"]
}

test "a missing item is reported with its line" {
  expect parse("# note\n" + each("a ->", "-> a", "a -> -> b", "a | -> b"), "") fails :missing_item(
    2
  )
  expect parse(each("", "title: Nothing\n# note"), "") fails :no_items
}

test "a comment after a line's items is rejected, and so is a name that looks like one" {
  line = each("Wash -> Rinse # cold water", "Wash -> Rinse #", "Dial -> Press # to confirm")
  expect complaint(line)
    == `line 1: a comment needs a line of its own, and a name can have "#" in quotes`
}

test "a name can have a # that doesn't stand alone" {
  expect parse(`C# -> Gate #2 -> Press "#" to confirm`, "").names
    == ["C#", "Gate #2", `Press "#" to confirm`]
}

test "a line that starts with # and a digit is rejected" {
  expect complaint("Soak -> Wash\n#1 Wash -> #2 Rinse")
    == "line 2: a line of items can't start with # and a digit, and a comment needs a space there"
}

test "other lines that start with # are comments" {
  comment = each("# 1 Wash -> Rinse", "#Wash -> Rinse")
  expect parse("Soak -> Wash\n{comment}", "").names == ["Soak", "Wash"]
}

test "a circle is drawn with the lines that make it" {
  expected = """
    its requirements form a circle, so no order can meet them

      ╭─> Egg
      │    │ must come before (line 1)
      │   Chick
      │    │ must come before (line 2)
      │   Hen
      │    │ must come before (line 4)
      ╰────╯
    """
  expect complaint("Nest -> Egg -> Chick\n-> Hen -> Soup\n\nhen -> egg") == expected
}

test "an item that's repeated in a chain makes a circle" {
  expect parse("a -> A", "") fails :circle([Link { name: "a", line: 1 }])
}

test "any mix of the format's marks is read or refused" (choices: List<u8>) {
  pieces = ["a", "B", "b", "é", " ", "->", "→", "—", ">", "|", "\n", "#", "title:"]
  _ = complaint(choices.map(choice => pieces[choice % pieces.size]).join(""))
}

// The rest of these tests draw what a file should say, write it in any of the ways that the format
// allows, and expect to read that back.

// Each row has the ways to write one item. Some come close to the format's own marks.
const spellings: List<List<Text>> = [
  ["Henry VII", "henry  vii"],
  ["Henry VIII", "HENRY\tVIII"],
  ["C#", "c#"],
  ["C", "c"],
  [`Press "#" at gate #2`, "press\t\"#\" at gate\t#2"],
  ["Café", "CAFE\u{301}"],
  ["Subtitle: x > y", "subtitle:\u{a0}X > Y"],
  ["Title page", "title page"],
  ["- 1 -", "-  1  -"],
  [">9–5 — >", ">9–5  —  >"],
]

const skipped_lines: List<Text> = ["", " \t", "# C -> C# # 1", "  #C", "#", "# title: C"]
const title_lines: List<Text> = ["title: C -> Café # 1", "TITLE:", "  Title:#1 —> C"]

// `first` and `second` are rows of `spellings`.
data Statement { first: Item, second: Item, line: Int }

// `shown` has the name that each row should be shown by, in the order that they first appear.
type Writer {
  rng: random.Rng,
  lines: List<Text> = [],
  shown: Map<Item, Text> = Map(),
  statements: List<Statement> = [],
}

fn Writer.write(edit self, text: Str) {
  padding = pick(edit @rng, ["", " ", "\t ", "\u{a0}"])
  @lines[@lines.size - 1].add(padding + text)
}

fn Writer.write_arrow(edit self) {
  if @rng.chance(0.3) { return @write("→") }
  var arrow: Text = if @lines[@lines.size - 1].ends_with("-") { " " } else { "" }
  for _ in 0..=@rng.below(4) {
    arrow.add(pick(edit @rng, ["-", "\u{2010}", "\u{2011}", "–", "—"]))
  }

  @write("{arrow}>")
}

fn Writer.start_line(edit self) {
  while @rng.chance(0.3) {
    has_title = @lines.any(line => title_lines.has(line))
    @lines.push(
      pick(edit @rng, if has_title { skipped_lines } else { skipped_lines + title_lines })
    )
  }

  @lines.push("")
}

fn Writer.write_chain(edit self, groups: [List<Item>]) {
  @start_line()
  for at, group in groups {
    if at > 0 {
      if @rng.chance(0.3) { @start_line() }
      @write_arrow()
      for first in groups[at - 1] {
        for second in group {
          @statements.push(Statement { first, second, line: @lines.size })
        }
      }
    }

    for position, row in group {
      if position > 0 { @write("|") }
      spelling = pick(edit @rng, spellings[row])
      @write(spelling)
      _ = @shown.get_or_insert(
        row,
        spelling.replace("  ", " ").replace("\t", " ").replace("\u{a0}", " "),
      )
    }
  }
}

// Most chains follow one hidden order, so that only some files have a circle.
fn written(seed: u64) -> Writer {
  var rng = random.new(seed), order = all_items(spellings.size)
  rng.shuffle(edit order)
  var writer = Writer { rng: random.new(rng.next()) }
  has_arrows = rng.chance(0.95)
  for _ in 0..rng.between(1, 5) {
    var rows = order.filter(row => row == order[0] or rng.chance(0.5)), groups = List<List<Item>>()
    if rng.chance(0.2) { rng.shuffle(edit rows) }
    for row in rows {
      if groups.is_empty() or (has_arrows and rng.chance(0.7)) { groups.push([]) }
      groups[groups.size - 1].push(row)
    }

    writer.write_chain(groups)
  }

  writer
}

fn Writer.text(edit self) -> Text {
  ending = pick(edit @rng, ["\n", "\r\n"])
  pick(edit @rng, ["", "\u{feff}"]) + @lines.join(ending) + pick(edit @rng, ["", ending])
}

fn Writer.has_circle(self) -> Bool {
  requirements = @statements.map(each => Requirement { first: each.first, second: each.second })
  leads = closure(spellings.size, requirements)
  any row in 0..spellings.size { leads[row][row] }
}

fn Writer.is_rejected(self) -> Bool { @statements.is_empty() or @has_circle() }

fn Writer.first_line_saying(self, first: Str, second: Str) -> Int? {
  @statements.first_where(
    each => @shown[each.first] == first and @shown[each.second] == second
  )?.line
}

test "a file's items and requirements are those that it states, or its circle is its own" (
  seed: u64,
) {
  var writer = written(seed)
  if writer.statements.is_empty() {
    expect parse(writer.text(), "") fails :no_requirements
    return
  }

  deck = parse(writer.text(), "") catch :circle(links) {
    expect writer.has_circle()
    expect 0 < links.size == Set.of(links.map(link => link.name)).size
    drawn = Problem.circle(links).explain().lines()
    expect drawn.size == 2 * links.size + 3
    for at, link in links {
      expect writer.first_line_saying(link.name, links[(at + 1) % links.size].name) == link.line
      expect drawn[2 * at + 2].ends_with(" {link.name}")
      expect drawn[2 * at + 3].ends_with("(line {link.line})")
    }

    return
  }

  expect not writer.has_circle()
  expect deck.names == writer.shown.values()
  read = deck.precedence.stated.map(each => (deck.names[each.first], deck.names[each.second]))
  meant = writer.statements.map(each => (writer.shown[each.first], writer.shown[each.second]))
  expect read == Set.of(meant).keys()
}

fn Writer.pick_line_of_items(edit self) -> Int {
  listing = List
    .filled_by(@lines.size, at => at)
    .filter(at => not (skipped_lines + title_lines).has(@lines[at]))
  pick(edit @rng, listing)
}

test "a mark with no item after it is reported on its own line" (seed: u64) {
  var writer = written(seed)
  at = writer.pick_line_of_items()
  writer.lines[at].add(pick(edit writer.rng, [
    " ->", " —->", "→ ", "|", " -> -> C", "| | C", " -> | C",
  ]))
  expect parse(writer.text(), "") fails :missing_item(line) and line == at + 1
}

test "a # that stands alone anywhere among a line's items is reported, and no other is" (
  seed: u64,
) {
  var writer = written(seed)
  at = writer.pick_line_of_items()
  words = unicode.words(writer.lines[at]).map(word => "{word}")
  cut = 1 + writer.rng.below(words.size)
  (head, tail) = (words[..cut].join(" "), words[cut..].join(" "))
  gaps: List<Text> = ["", " ", "\t", "\u{a0}"]
  mark = pick(edit writer.rng, ["#", "\u{200b}#", "#\u{200b}"])
  for before in gaps {
    for after in gaps {
      writer.lines[at] = "{head}{before}{mark}{after}{tail}"
      stands_alone = before != "" and (after != "" or tail == "")
      expect complaint(writer.text()).starts_with("line {at + 1}: a comment needs a line")
        == stands_alone
    }
  }
}

test "a line that starts with # is reported if a digit comes next, and else changes nothing" (
  seed: u64,
) {
  var writer = written(seed)
  at = writer.rng.below(writer.lines.size + 1)
  writer.lines.insert(at, "")
  original = writer.text()
  start = pick(edit writer.rng, ["#", " \t#", "\u{200b}#\u{200b}"])
  for next in "0123456789/: \t#-a²٣".chars {
    writer.lines[at] = "{start}{next} C -> #2 Rinse"
    if next is '0'..='9' {
      expect complaint(writer.text()).starts_with("line {at + 1}: a line of items can't start")
    } else {
      expect complaint(writer.text()) == complaint(original)
      expect writer.is_rejected() or stated(writer.text()) == stated(original)
    }
  }
}

test "of any titles on any lines, the second is reported along with the first" (seed: u64) {
  var writer = written(seed)
  for _ in 0..2 {
    writer.lines.insert(writer.rng.below(writer.lines.size + 1), pick(edit writer.rng, title_lines))
  }

  titles = List
    .filled_by(writer.lines.size, at => at + 1)
    .filter(line => title_lines.has(writer.lines[line - 1]))
  expect complaint(writer.text())
    == "line {titles[1]}: there's already a title, on line {titles[0]}"
}

test "characters that can't be seen don't change what a file says" (seed: u64) {
  invisible: List<Text> = [
    "\u{ad}",
    "\u{200b}",
    "\u{200d}",
    "\u{200f}",
    "\u{202c}",
    "\u{2060}",
    "\u{fe0f}",
    "\u{feff}",
  ]
  var writer = written(seed), pasted = ""
  original = writer.lines.join("\n")
  extra = pick(edit writer.rng, invisible)
  for char in original.chars {
    pasted.push_char(char)

    // Anywhere but inside "title:".
    if not "title".contains("{char.lower_ascii()}") and writer.rng.chance(0.3) { pasted.add(extra) }
  }

  expect complaint(pasted).replace(extra, "").words().list() == complaint(original).words().list()
  if writer.is_rejected() { return }
  (deck, meant) = (parse(pasted, ""), parse(original, ""))
  expect deck.names.size == meant.names.size and deck.precedence.stated == meant.precedence.stated
  for item, name in meant.names { expect matching.find(deck.names, name) == :one(item) }
}

test "no control character gets into a name, joins two lines or hides one in a comment" {
  for code in 0..=0x2029 {
    char = Char.of(u32(code)) else continue
    if char is '\t' | '\n' { continue }
    if unicode.category(char) is :control | :line_separator | :paragraph_separator {
      for start in ["a -> b", "# note", "title: Tea"] {
        expect complaint("z\n{start}{char}c -> d").starts_with("line 2: ")
      }
    }
  }
}
