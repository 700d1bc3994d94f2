// These tests play drawn lists by their keys, read the screen as a user would, and judge what it
// says by trying every order.
import random
import system { FakeDisk }
import /src/deck
import /src/models {
  Puzzle, all_items, always_precedes, fewest_moves, is_before, pick, small_size, valid_orders,
}
import /src/precedence { Item }
import ./player { Player, down, has_to_come, panel_lines, sample_decks, to_questions, trees }

with Fs, Disk, FileInfo, FileControl = FakeDisk.new()

fn tree_named(name: Str) -> Item {
  trees.find_where(tree => tree == name) else panic("{name} is a tree")
}

// A list with no requirements is rejected, so it's drawn again.
fn playable_puzzle(seed: u64) -> Puzzle {
  puzzle = Puzzle(seed)
  if puzzle.precedence.stated.is_empty() { playable_puzzle(seed +% 1) } else { puzzle }
}

// Loads the puzzle's list from its text, after another list, and selects it.
fn Player.with_puzzle(puzzle: Puzzle) -> Player {
  lines = puzzle.precedence.stated.map(each => "{trees[each.first]} -> {trees[each.second]}")
  decks = [sample_decks()[0], deck.parse((trees + lines).join("\n"), "Trees")]
  var player = Player.with_decks(decks)
  player.press(down)
  player
}

fn Player.say(edit self, entries: [Item]) -> ignorable Text {
  @press("\r")
  for entry in entries { @press("{trees[entry]}\r") }
  @press(if entries.size < small_size { "\t" } else { "" })
}

// Presses Enter until the bottom row offers something else than the animation.
fn Player.settle(edit self) -> ignorable Text {
  while ["enter skip", "enter put them in place"].any(help => @press("").contains(help)) {
    @press("\r")
  }

  @press("")
}

// `column` is how far the mark is from the row's number.
data ShownRow { mark: Text, column: Int, item: Item, note: Text }

fn shown_rows(screen: Str) -> List<ShownRow> {
  var rows = List<ShownRow>()
  for line in panel_lines(screen)[1..] {
    rest = line.strip_prefix("{rows.size + 1}") else panic("{line} has the next number")
    words = rest.words().list()
    rows.push(ShownRow {
      mark: words[0],
      column: rest.size - rest.trim_start().size,
      item: tree_named(words[1]),
      note: words[2..].join(" "),
    })
  }

  rows
}

test "the review's counts, marks and notes are true of what was typed" (seed: u64) {
  puzzle = playable_puzzle(seed)
  (entries, orders) = (puzzle.entries, valid_orders(puzzle.precedence.stated))
  var player = Player.with_puzzle(puzzle)
  player.say(entries)
  screen = player.wait(10)

  (misplaced, left_out) = (fewest_moves(orders, entries), small_size - entries.size)
  counts = "{entries.size - misplaced} in order, {misplaced} misplaced, {left_out} left out"
  expect panel_lines(screen)[0]
    == if orders.has(entries) {
      "All in order!"
    } else {
      counts.replace(", 0 misplaced", "").replace(", 0 left out", "")
    }

  rows = shown_rows(screen)
  expect rows.map(row => row.item).sorted() == [0, 1, 2, 3, 4]
  expect rows[..entries.size].map(row => row.item) == entries
  staying = rows.filter(row => row.mark == "│").map(row => row.item)
  expect staying.size == entries.size - misplaced
  expect orders.any(order => order.filter(item => staying.has(item)) == staying)
  for row in rows {
    // The entries that stay and that this one has to pass, downward or upward.
    below = staying.filter(
      other => is_before(entries, row.item, other) and always_precedes(orders, other, row.item)
    )
    above = staying.filter(
      other => is_before(entries, other, row.item) and always_precedes(orders, row.item, other)
    )
    expect "{row.mark} {row.note}" == match (below.last(), above.first()) {
      (some(other), _) => "↓ (belongs after {trees[other]})"
      (_, some(other)) => "↑ (belongs before {trees[other]})"
      else => if entries.has(row.item) { "│ " } else { "+ (left out)" }
    }

    expect row.column == if staying.has(row.item) { 2 } else { 8 }
  }

  settled = shown_rows(player.settle())
  order = settled.map(row => row.item)
  expect orders.has(order) and order.filter(item => staying.has(item)) == staying
  for row in rows {
    note = match row.mark {
      "↓" => "(was too early)"
      "↑" => "(was too late)"
      "+" => "(was left out)"
      else => ""
    }

    expect settled.has(ShownRow { mark: "│", column: 2, item: row.item, note })
  }
}

// The items that the question on the screen puts side by side, with none for the blank.
fn shown_question(screen: Str) -> List<Item?>? {
  [_, question, chain, ..] = panel_lines(screen) else return none
  place = try question.strip_prefix("What comes ")
  run: List<Item?> = match place.trim_suffix("?").words().list() {
    ["just", "before", name] => [none, tree_named(name)]
    ["just", "after", name] => [tree_named(name), none]
    ["directly", "between", first, "and", last] => [tree_named(first), none, tree_named(last)]
    else => panic("{question} is one of the three kinds")
  }

  expect chain == run.map(item => if item is some(known) { trees[known] } else { "?" }).join(" → ")
  run
}

fn fits(orders: [List<Item>], question: [Item?], answer: Item) -> Bool {
  run = question.map(item => item else answer)
  orders.any(order => order.find(run[0]) is some(at) and order[at..].first_items(run.size) == run)
}

// Some order has the answer in the blank, and none has it on the other side of a neighbor.
fn is_right(orders: [List<Item>], question: [Item?], answer: Item) -> Bool {
  run = question.map(item => item else answer)
  fits(orders, question, answer)
    and every at in 1..run.size { always_precedes(orders, run[at - 1], run[at]) }
}

test "the questions on the screen are about the marked rows, and are marked as they read" (
  seed: u64,
) {
  puzzle = playable_puzzle(seed)
  orders = valid_orders(puzzle.precedence.stated)
  var player = Player.with_puzzle(puzzle), rng = random.new(seed)
  marked =
    shown_rows(player.say(puzzle.entries)).filter(row => row.mark != "│").map(row => row.item)
  if marked.is_empty() { return }

  player.settle()
  player.press("\r")
  var answered = List<List<Item?>>(), missed = List<List<Item?>>()
  while shown_question(player.press("")) is some(question) {
    expect not answered.has(question)
    expect panel_lines(player.press(""))[0].starts_with("{answered.size} of ")
    expect marked.any(item => question.has(item) or is_right(orders, question, item))

    // Every answer that merely fits is refused, and changes nothing above the prompt.
    asking = panel_lines(player.press(""))
    side = asking[1].trim_prefix("What comes just ").trim_suffix("?")
    for item, tree in trees {
      if not fits(orders, question, item) or is_right(orders, question, item) { continue }
      screen = player.expect_refusal(tree, has_to_come(side))
      expect panel_lines(screen)[..3] == asking[..3]
    }

    // Of the other answers, the first try is a guess, and the second is right.
    choices = all_items(small_size).filter(
      item => is_right(orders, question, item)
        or not (missed.has(question) or fits(orders, question, item))
    )
    answer = pick(edit rng, choices)
    screen = player.press("{trees[answer]}\r")
    if is_right(orders, question, answer) {
      answered.push(question)
      expect screen.contains("Right: {trees[answer]}.") or any item, tree in trees {
        screen.contains("Right. {tree} can go there too.")
          and item != answer
          and is_right(orders, question, item)
      }
    } else {
      missed.push(question)
      expect screen.contains("Not {trees[answer]}.")
      shown = panel_lines(screen)[2].split_text(" → ").map(name => tree_named(name))
      blank = question.find_where(item => item is none) else panic("a question has a blank")
      expect shown == question.map(item => item else shown[blank])
      expect is_right(orders, question, shown[blank])
      player.press("\r")
    }
  }

  expect missed.all(question => answered.has(question))
  expect panel_lines(player.press(""))[0] == "{answered.size} of {answered.size} answered"
  for item in marked {
    is_constrained = puzzle.precedence.stated.any(each => each.first == item or each.second == item)
    expect answered.any(question => question.has(item)) == is_constrained
  }
}

// Takes a question at its word: items are neighbors only if it says "just" or "directly".
fn is_true_as_worded(order: [Item], words: [Str], answer: Item) -> Bool {
  at = order.find(answer) else panic("an order has every item")
  distances = words.filter_map(word => (try order.find_where(item => trees[item] == word)) - at)
  signs: List<Int> = if words.has("between") {
    [-1, 1]
  } else if words.has("before") {
    [1]
  } else {
    [-1]
  }

  if words.has("just") or words.has("directly") { return distances == signs }
  distances.map(distance => distance.sign()) == signs
}

test "a question marks wrong just the answers that its words rule out" (seed: u64) {
  puzzle = playable_puzzle(seed)
  orders = valid_orders(puzzle.precedence.stated)
  var player = Player.with_puzzle(puzzle)
  player.press("\r\t{to_questions}")
  :drill(drill) = copy player.app.screen else panic("everything was left out")
  for card in drill.waiting {
    wording = panel_lines(player.press(""))[1]
    words = wording.trim_suffix("?").words().list()
    for answer in 0..small_size {
      expect (card.question.mark(puzzle.precedence, answer) is not :wrong)
        == orders.any(order => is_true_as_worded(order, words, answer))
    }

    player.press("\t\r")
  }
}

test "the order to study is a valid one, and is called the only one just when it is" (seed: u64) {
  puzzle = playable_puzzle(seed)
  orders = valid_orders(puzzle.precedence.stated)
  var player = Player.with_puzzle(puzzle)
  lines = panel_lines(player.press("s"))
  expect (lines[0] == "This is the order.") == (orders.size == 1)
  expect orders.has(lines[1..].map(line => tree_named(line.words().list()[1])))
}
