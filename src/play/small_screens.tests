// What stays in sight when the screen is small, or the names or the list are long.
import random
import system { FakeDisk }
import unicode
import /src/course { Course }
import /src/deck
import /src/models { pick }
import /src/store { Slot }
import /src/year { months, two_slips, typing, year_without }
import ./player {
  Player, ScreenSize, down, erase, escape, fits_several, neptune_first, outside_round, panel_lines,
  shows, to_questions, to_shop, trees, unknown, up,
}

with Fs, Disk, FileInfo, FileControl = FakeDisk.new()

type Columns = Int where 40 <= it <= 120
type Rows = Int where 8 <= it <= 40
type ExtraWords = Int where 0 <= it <= 80

type Choices = List<u8> where it.size <= 400

test "Esc leads to the menu after any keys, on any screen size" (
  columns: u8,
  rows: u8,
  choices: Choices,
) {
  keys = ["\r", "\r\r", "\t", up, down, "s", "r", "w", erase, "mars\r", "venus\r", "earth\r"]
  var player = Player((Int(columns), Int(rows)))
  for choice in choices { player.press(keys[choice % keys.size]) }
  player.wait(1)
  player.press(escape)
  expect player.app.screen is :menu
}

test "a short screen shows the latest entries" {
  var player = Player((80, 12))
  player.press("\r")
  for name in ["Mercury", "Venus", "Earth", "Mars", "Jupiter"] {
    expect player.press("{name}\r").contains(name)
  }
}

test "the prompt can be seen below a question on a short screen" {
  var player = Player((80, 12))
  player.press("{neptune_first}{to_questions}uranus\r")
  screen = player.expect_refusal("pluto", unknown)
  expect screen.contains("just after Uranus?") and screen.contains("Right: Uranus.")
}

test "what's typed and its refusal are in sight at every prompt, on any screen" (
  columns: Columns,
  rows: Rows,
  extra_words: ExtraWords,
) {
  steps = trees.map(tree => tree + " leaf".repeat(extra_words))
  var player = Player.with_chain(steps, (columns, rows))

  // The recital, and then a question of each kind.
  for keys in ["\rash\rcedar\relm\r", "fir\t{to_questions}", "ash\r", "cedar\r"] {
    player.press(keys)
    player.expect_refusal("oak", unknown)
  }
}

test "where there's room, the longest question and its answer are whole" (
  columns: Columns,
  rows: Rows,
  extra_words: ExtraWords,
) {
  // One word needs 10 rows, and up to 40 more need 80 by 24.
  (leaves, min_columns, min_rows) = each((0, 40, 10), (extra_words / 2, 80, 24))
  steps = trees.map(tree => tree + " leaf".repeat(leaves))
  var player = Player.with_chain(steps, (max(columns, min_columns), max(rows, min_rows)))
  screen = player.press("\rash\rcedar\relm\rfir\t{to_questions}ash\rcedar\r")
  question = "What comes directly between {steps[0]} and {steps[2]}?"
  expect shows(screen, question) and shows(player.expect_refusal("oak", unknown), question)
  missed = player.press("elm\r")
  may_lack_chain = leaves > 25 and rows < 32
  expect shows(missed, "→ {steps[1]}") or (may_lack_chain and shows(missed, "Answer: {steps[1]}"))
}

test "an answer is given away in its chain, until the names are too long for that" {
  (leaves, lead) = each((25, "→"), (26, "Answer:"))
  steps = trees.map(tree => tree + " leaf".repeat(leaves))
  var player = Player.with_chain(steps, (80, 24))
  screen = player.press("\rash\rcedar\relm\rfir\t{to_questions}ash\rcedar\relm\r")
  expect shows(screen, "{lead} {steps[1]}")
}

test "a refused answer is told which side is wanted, and stays in sight, on any screen" (
  columns: Columns,
  rows: Rows,
  extra_words: ExtraWords,
) {
  var player =
    Player.with_list("Ash -> Birch{" leaf".repeat(extra_words)} | Cedar", (columns, rows))
  screen = player.press("\rash\rcedar\t{to_questions}cedar\r")
  expect shows(screen, "What comes just before Birch") and shows(screen, "> cedar")
  expect shows(screen, "That can go there, but name one that has to come before Birch")
}

test "the smallest screen has a question's items, and the answer after Tab" {
  var player = Player((40, 8))
  player.press("{to_shop}\runlock\rlights\rtill\rsweep\rcoffee\rsign\r\t{to_questions}\t\r")
  (door, alarm, lights) = ("Unlock the door", "Turn off the alarm", "Switch on the lights")
  second = player.press("\t")
  for text in [alarm, lights] { expect second.contains(text) }
  player.press("\r")
  refused = player.expect_refusal("zzz", unknown)
  for text in [door, lights, unknown] { expect refused.contains(text) }
  third = player.press("\t")
  for text in [door, alarm, lights] { expect third.contains(text) }
}

test "a question that's short of rows loses its chain, then the last Right, and then the count" {
  rows = each(8..=11)
  var player = Player((40, rows))
  player.press("{to_shop}\runlock\rlights\rtill\rsweep\rcoffee\rsign\r\t{to_questions}")
  screen = player.press("unlock\rlights\r")
  expect screen.contains("→") == (rows == 11)
  expect screen.contains("Right") == (rows >= 9)
  expect screen.contains("2 of 3 answered")
  expect player.expect_refusal("zzz", unknown).contains("2 of 3 answered") == (rows >= 9)
}

// Most are about 25 columns wide. They differ in where a row could break.
fn drawn_name(edit rng: random.Rng, tree: Str) -> Text {
  width = pick(edit rng, [0, 25, 25, rng.between(8, 40), rng.between(26, 300)])
  filler = pick(edit rng, [" leaf", "x", "-wood", "木"])
  var name = "{tree}"
  for char in filler.repeat(width).chars {
    if unicode.display_width(name) + unicode.char_width(char) <= width { name.push_char(char) }
  }

  name.trim()
}

// Whether the panel has these in order, each of up to 25 columns whole and on one row. A longer one
// needs just its start, unless the screen has room for anything that `drawn_name` gives.
fn can_read(screen: Str, size: ScreenSize, texts: [Str]) -> Bool {
  has_room = (size.0 - 6) * (size.1 - 16) >= 1200
  var rest = panel_lines(screen).join("").replace(" ", "")
  for text in texts {
    is_short = unicode.display_width(text) <= 25
    if is_short and not screen.contains(text) { return false }
    needed = if is_short or has_room { "{text}" } else { unicode.truncate(text, 20, "") }
    (_, some(after)) = rest.cut_text(needed.replace(" ", "")) else return false
    rest = "{after}"
  }

  true
}

test "each question, refusal and answer can be read, whatever the names and the screen" (
  seed: u64,
) {
  var rng = random.new(seed)
  size: ScreenSize = (
    pick(edit rng, [40, rng.between(40, 70), 120]),
    pick(edit rng, [8, rng.between(8, 12), rng.between(8, 30)]),
  )
  [ash, birch, cedar, elm, fir] = trees.map(tree => drawn_name(edit rng, tree)) else panic("five")
  var player = Player.with_list("{ash} -> {birch} -> {cedar} -> {elm}\n{fir}", size)
  player.press("\r{typing([ash, cedar, elm, fir])}\t{to_questions}")
  questions: List<(List<Str>, Str)> = [
    (["What comes", "just before", birch], ash),
    (["What comes", "just after", birch], cedar),
    (["What comes", "directly between", ash, "and", cedar], birch),
  ]

  // Each is given up, then missed, and then answered.
  for turn in 0..3 {
    for (question, answer) in questions {
      expect can_read(player.press(""), size, question + ["> a name"])
      if turn < 2 {
        screen = player.press(if turn == 0 { "\t" } else { "{elm}\r" })
        expect can_read(screen, size, question + [answer])
        expect can_read(screen, size, if turn == 0 { ["This one", "back"] } else { ["Not", elm] })
        player.press("\r")
        continue
      }

      expect can_read(player.expect_refusal("zzz", unknown), size, question + [unknown])
      if answer != birch {
        screen = player.press("{fir}\r")
        expect can_read(screen, size, question + ["That can go there", ">"])
        expect shows(screen, "but name one that has to come")
      }

      player.press("{erase}{answer}\r")
    }
  }

  expect player.press("").contains("3 of 3 answered")
}

test "the refusal of an answer that fits several items is cut only to make room for the question" {
  steps = trees.map(tree => "{tree} leaf ".pad_end(25, 'x'))
  rows = each(8, 9)
  var player = Player.with_chain(steps, (40, rows))
  first = player.press("\rash\rcedar\relm\rfir\t{to_questions}leaf\r")
  expect shows(first, "before {steps[1]}? {fits_several} > leaf")
  third = player.press("{erase}ash\rcedar\rleaf\r")
  expect shows(third, "between {steps[0]} and {steps[2]}? That fits more than one item.")
  expect shows(third, "> leaf") and shows(third, fits_several) == (rows == 9)
}

test "a short screen follows the item that's walking" {
  var player = Player((80, 10))
  player.press("{neptune_first}\r\r")
  for _ in 0..15 { expect player.wait(1).contains("Neptune  (") }
}

const long_chain = List.filled_by(40, at => "Step {at + 1}")

test "skipping the animation shows a misplaced entry that's far down the list" {
  var player = Player.with_chain(long_chain, (80, 24)), entries = copy long_chain
  entries.swap(38, 39)
  expect player.press("\r{entries.join("\r")}\r\r").contains("↓ Step 40")
}

test "while rows are out of line, one is in sight, whatever the timing of the keys" (
  seed: u64,
  rows: Rows,
) {
  var rng = random.new(seed), entries = copy long_chain
  entries.swap(rng.below(entries.size), rng.below(entries.size))
  _ = entries.remove(rng.below(entries.size))
  var player = Player.with_chain(long_chain, (80, rows))
  player.press("\r{entries.join("\r")}\t")
  for _ in 0..12 {
    screen = match rng.below(4) {
      0 => player.press("r")
      1 => player.press("\r")
      else => player.wait(rng.below(8))
    }

    :review(_, lineup) = player.app.screen else return
    if lineup.rows.any(row => row.indent > 0) {
      expect ["↓ Step", "↑ Step", "+ Step"].any(mark => screen.contains(mark))
    }
  }
}

test "a short round's count, neighbors and prompt are in sight on any screen" (
  columns: Columns,
  rows: Rows,
  extra_words: ExtraWords,
) {
  steps = months.map(month => month + " day".repeat(extra_words))
  var player = Player.with_chain(steps, each((40, each(8..=10)), (Int(columns), Int(rows))))
  player.press(year_without("May") + escape)
  screen = player.press("wmarch\rapril\r")
  if extra_words == 0 { expect screen.contains("2  April") }
  refused = player.expect_refusal("january", outside_round)
  for text in ["item 3 of 7", "follow February", "comes October"] { expect shows(refused, text) }
}

test "the smallest screen has room for w among its keys" {
  var player = Player.with_chain(months, (40, 8))
  menu = player.press(two_slips + escape)
  expect menu.contains("w weak") and menu.contains("q quit")
  grade = player.press("w{typing(months[..7])}")
  expect grade.words().list().join(" ").ends_with("w weak escape lists")
}

test "the warning that progress isn't saved is in sight on any screen" (
  columns: Columns,
  rows: Rows,
) {
  course = Course.open(deck.parse(months.join(" -> "), ""), Slot { folder: none, list: "year" })
  var player = Player.with_courses([course], (columns, rows))
  for keys in [two_slips, "\r", "\r\r", "r", escape] {
    expect player.press(keys).contains("Progress isn't being saved.")
  }
}
