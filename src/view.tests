// A Session runs the view with no terminal.
import random
import system { FakeDisk }
import unicode
import ./models { Puzzle, always_precedes, fewest_moves, is_before, small_size, valid_orders }
import ./play/player {
  Player, ScreenSize, down, erase, escape, fits_several, neptune_first, panel_lines, sample_decks,
  shop_without_sweeping, shows, to_questions, to_shop, trees, unknown, up,
}
import ./store { Slot }
import ./year { marked_weak, months, two_slips, typing, year_without }

with Fs, Disk, FileInfo, FileControl = FakeDisk.new()

test "the menu names the lists without giving their items away" {
  var player = Player()
  screen = player.press("")
  expect screen.contains("The planets") and screen.contains("8 items, 7 requirements")
  expect not screen.contains("Mercury")
}

test "studying shows the order, and Esc goes back" {
  var player = Player()
  screen = player.press("s")
  expect screen.contains("This is the order.") and screen.contains("5  Jupiter")
  expect player.press(escape).contains("Which list")
}

test "studying a list with several orders shows its requirements" {
  var player = Player()
  screen = player.press("{to_shop}s")
  expect screen.contains("one right order")
  expect screen.contains("Start the coffee  (after Turn off the alarm)")
}

test "reciting shows only what has been said" {
  var player = Player()
  screen = player.press("s\rmercry\r")
  expect screen.contains("1  Mercury") and screen.contains("item 2 of 8")
  expect not screen.contains("Venus")
}

test "different valid orders are accepted" {
  var player = Player()
  middle = each("lights\rtill\rsweep\rcoffee", "coffee\rlights\rsweep\rtill")
  expect player.press("{to_shop}\rdoor\ralarm\r{middle}\rsign\r").contains("All in order!")
}

test "one planet far too early is one mistake" {
  var player = Player()
  screen = player.press(neptune_first)
  expect screen.contains("7 in order, 1 misplaced")
  expect screen.contains("Neptune  (belongs after Uranus)")
}

test "an entry that can't be taken is explained, and isn't counted" {
  (typed, complaint) = each(
    ("window", "isn't on this list"),
    ("the", "more than one item"),
    ("unlock", "already said Unlock the door"),
  )
  var player = Player()
  screen = player.press("{to_shop}\rdoor\r\r{typed}" + each("\r", "\t"))
  expect screen.contains(complaint) and screen.contains("item 2 of 7")
}

test "Up takes back the last entry" {
  var player = Player()
  player.press("\r{up}mercury\rmars\r{up}venus\r")
  expect player.app.screen is :recite(_, [0, 1])
}

test "Tab stops early, and counts the entry that's being typed" {
  var player = Player()
  expect player.press("\rmercury\rearth\t").contains("2 in order, 6 left out")
}

test "a misplaced entry steps out, waits, walks to its place and steps in" {
  var player = Player()
  expect player.press(neptune_first).contains("1  ↓ Neptune")
  expect player.wait(2).contains("1    ↓ Neptune")
  screen = player.wait(50)
  expect screen.contains("1        ↓ Neptune") and screen.contains("2  │ Mercury")
  player.press("\r")
  expect player.wait(3).contains("4        ↓ Neptune")
  settled = player.wait(50)
  expect settled.contains("8  │ Neptune  (was too early)") and settled.contains("1  │ Mercury")
  expect player.session.next_timeout() is none
  expect player.press("r").contains("1  ↓ Neptune")
}

test "Enter skips the animation" {
  var player = Player()
  expect player.press("{neptune_first}\r\r\r").contains("8  │ Neptune")
}

test "a short screen follows the item that's walking" {
  var player = Player((80, 10))
  player.press("{neptune_first}\r\r")
  for _ in 0..15 { expect player.wait(1).contains("Neptune  (") }
}

test "the questions follow the review, and lead to another try" {
  var player = Player()
  expect player.press("{neptune_first}{to_questions}").contains("What comes just before Neptune?")
  screen = player.press("uranus\r")
  expect screen.contains("Right: Uranus.") and screen.contains("Uranus → ?")
  expect player.press("neptune\r").contains("2 of 2 answered")
  expect player.press("\rmercury\r").contains("item 2 of 8")
}

test "a miss shows the answer, which is gone when the question comes back" {
  var player = Player()
  miss = each("mars\r", "\t")
  expect player.press("{neptune_first}{to_questions}uranus\r{miss}").contains("Uranus → Neptune")
  screen = player.press("\r")
  expect screen.contains("just after Uranus?") and not screen.contains("Neptune")
  expect player.press("neptune\r").contains("That's all")
}

test "an answer that names no item isn't a miss" {
  var player = Player()
  screen = player.press("{neptune_first}{to_questions}pluto\r")
  expect screen.contains("isn't on this list") and screen.contains("? → Neptune")
}

test "an answer that fits several items isn't a miss" {
  var player = Player()
  player.press("{to_shop}\rsign\rdoor\ralarm\rlights\rtill\rsweep\rcoffee\r{to_questions}")
  screen = player.press("the\r")
  expect screen.contains("more than one item") and screen.contains("? → Flip the sign")
}

test "names that are nearly the same are each taken as typed" {
  list = "Henry VII -> Henry VIII -> C -> C++ -> C# -> Café -> Cafe"
  var player = Player.with_list(list)
  player.press("\rhenry viii\rhenry vii\rc#\rc++\rcafe\rcafé\r")
  expect player.app.screen is :recite(_, [1, 0, 4, 3, 6, 5])
}

test "an answer from another valid order is right" {
  var player = Player()
  player.press("{to_shop}\rsign\rdoor\ralarm\rlights\rtill\rsweep\rcoffee\r{to_questions}")
  expect player.press("till\r").contains("Right. Start the coffee can go there too.")
}

test "a question says so if its answer has to be all that's between two items" {
  var player = Player()
  player.press("{to_shop}\rlights\rdoor\ralarm\rtill\rsweep\rcoffee\rsign\r{to_questions}")
  screen = player.press("alarm\rtill\r")
  expect player.press("coffee\r").contains("Not Start the coffee.")
  expect screen.contains("What comes directly between Turn off the alarm and Count the till?")
}

test "there are no questions about an item that can go anywhere" {
  var player = Player.with_list("a -> b\nc")
  expect player.press("\ra\rb\t{to_questions}").contains("nothing to ask")
}

test "an answer that can go there but needn't is refused, and the question stays" {
  var player = Player()
  player.press("{shop_without_sweeping}{to_questions}")
  for answer in ["coffee", "till"] {
    screen = player.press("{answer}\r")
    expect screen.contains(
      "That can go there, but name one that has to come before Sweep the floor."
    )
    expect screen.contains("just before Sweep the floor?") and screen.contains("0 of 3 answered")
    player.press(erase)
  }

  expect player.press("lights\r").contains("Right: Switch on the lights.")
}

test "a wrong answer sends its question to the back, and a refused one doesn't" {
  var player = Player()
  player.press("{shop_without_sweeping}{to_questions}")
  expect player.press("lights\r").contains("just after Sweep the floor?")
  expect player.press("door\r").contains("Not Unlock the door.")
  expect player.press("\rcoffee\r")
    .contains("name one that has to come after Switch on the lights.")
  screen = player.press("{erase}till\r")
  expect screen.contains("2 of 3 answered") and screen.contains("just after Sweep the floor?")
  expect player.press("sign\r").contains("3 of 3 answered")
}

test "Tab shows a right answer after a refusal, and clears it" {
  var player = Player()
  screen = player.press("{shop_without_sweeping}{to_questions}coffee\r\t")
  expect screen.contains("Switch on the lights → Sweep the floor") and not screen.contains("Not ")
  next = player.press("\r")
  expect next.contains("just after Sweep the floor?")
  expect not next.contains("can go there") and not next.contains("coffee")
}

test "an item that can go anywhere answers no question" {
  var player = Player.with_list("Wash -> Rinse -> Dry\nHum")
  player.press("\rhum\rwash\rdry\r\t{to_questions}")
  expect player.press("hum\r").contains("has to come before Rinse.")
  expect player.press("{erase}wash\rhum\r").contains("has to come after Rinse.")
  screen = player.press("{erase}dry\rhum\r")
  expect screen.contains("directly between Wash and Dry?") and screen.contains("Not Hum.")
}

type Choices = List<u8> where it.size <= 400

test "Esc leads to the menu after any keys, on any screen size" (
  columns: u8,
  rows: u8,
  choices: Choices,
) {
  keys = ["\r", "\r\r", "\t", up, down, "s", "r", "w", erase, "mars\r", "venus\r", "earth\r"]
  var player = Player((Int(columns), Int(rows)))
  for choice in choices { player.press(keys[choice % keys.size]) }
  player.wait(1)
  player.press(escape)
  expect player.app.screen is :menu
}

test "a short screen shows the latest entries" {
  var player = Player((80, 12))
  player.press("\r")
  for name in ["Mercury", "Venus", "Earth", "Mars", "Jupiter"] {
    expect player.press("{name}\r").contains(name)
  }
}

test "the prompt can be seen below a question on a short screen" {
  var player = Player((80, 12))
  screen = player.press("{neptune_first}{to_questions}uranus\rpluto\r")
  for text in ["just after Uranus?", "Right: Uranus.", "isn't on this list", "> pluto"] {
    expect screen.contains(text)
  }
}

type Columns = Int where 40 <= it <= 120
type Rows = Int where 8 <= it <= 40
type ExtraWords = Int where 0 <= it <= 80

test "what's typed and its refusal are always in sight, and so are a question and its answer if they fit" (
  columns: Columns,
  rows: Rows,
  extra_words: ExtraWords,
) {
  steps = trees.map(tree => tree + " leaf".repeat(extra_words))
  var player = Player.with_chain(steps, (columns, rows))

  // The recital, and then a question of each kind.
  for keys in ["\rash\rcedar\relm\r", "fir\t{to_questions}", "ash\r", "cedar\r"] {
    screen = player.press("{keys}oak\r")
    expect shows(screen, "That isn't on this list. > oak")
    player.press(erase)
  }

  if extra_words == 0 and rows >= 10 or extra_words <= 40 and columns >= 80 and rows >= 24 {
    expect shows(player.press(""), "What comes directly between {steps[0]} and {steps[2]}?")
    expect shows(player.press("elm\r"), "→ {steps[1]}")
  }
}

test "a refused answer is told which side is wanted, and stays in sight, on any screen" (
  columns: Columns,
  rows: Rows,
  extra_words: ExtraWords,
) {
  var player =
    Player.with_list("Ash -> Birch{" leaf".repeat(extra_words)} | Cedar", (columns, rows))
  screen = player.press("\rash\rcedar\t{to_questions}cedar\r")
  expect shows(screen, "What comes just before Birch") and shows(screen, "> cedar")
  expect shows(screen, "That can go there, but name one that has to come before Birch")
}

test "the smallest screen has a question's items, and the answer after Tab" {
  var player = Player((40, 8))
  player.press("{to_shop}\runlock\rlights\rtill\rsweep\rcoffee\rsign\r\t{to_questions}\t\r")
  (door, alarm, lights) = ("Unlock the door", "Turn off the alarm", "Switch on the lights")
  second = player.press("\t")
  for text in [alarm, lights] { expect second.contains(text) }
  refused = player.press("\rzzz\r")
  for text in [door, lights, unknown, "> zzz"] { expect refused.contains(text) }
  third = player.press("\t")
  for text in [door, alarm, lights] { expect third.contains(text) }
}

// Most are about 25 columns wide. They differ in where a row could break.
fn drawn_name(edit rng: random.Rng, tree: Str) -> Text {
  width = [0, 25, 25, rng.between(8, 40), rng.between(26, 300)][rng.below(5)]
  filler = [" leaf", "x", "-wood", "木"][rng.below(4)]
  var name = "{tree}"
  for char in filler.repeat(width).chars {
    if unicode.display_width(name) + unicode.char_width(char) <= width { name.push_char(char) }
  }

  name.trim()
}

// Whether the panel has these in order, each of up to 25 columns whole and on one row. A longer one
// needs just its start, unless the screen has room for anything that `drawn_name` gives.
fn can_read(screen: Str, size: ScreenSize, texts: [Str]) -> Bool {
  has_room = (size.0 - 6) * (size.1 - 16) >= 1200
  var rest = panel_lines(screen).join("").replace(" ", "")
  for text in texts {
    is_short = unicode.display_width(text) <= 25
    if is_short and not screen.contains(text) { return false }
    needed = if is_short or has_room { "{text}" } else { unicode.truncate(text, 20, "") }
    (_, some(after)) = rest.cut_text(needed.replace(" ", "")) else return false
    rest = "{after}"
  }

  true
}

test "each question, refusal and answer can be read, whatever the names and the screen" (
  seed: u64,
) {
  var rng = random.new(seed)
  size: ScreenSize = (
    [40, rng.between(40, 70), 120][rng.below(3)],
    [8, rng.between(8, 12), rng.between(8, 30)][rng.below(3)],
  )
  [ash, birch, cedar, elm, fir] = trees.map(tree => drawn_name(edit rng, tree)) else panic("five")
  var player = Player.with_list("{ash} -> {birch} -> {cedar} -> {elm}\n{fir}", size)
  player.press("\r{typing([ash, cedar, elm, fir])}\t{to_questions}")
  questions: List<(List<Str>, Str)> = [
    (["What comes", "just before", birch], ash),
    (["What comes", "just after", birch], cedar),
    (["What comes", "directly between", ash, "and", cedar], birch),
  ]

  // Each is given up, then missed, and then answered.
  for turn in 0..3 {
    for (question, answer) in questions {
      expect can_read(player.press(""), size, question + ["> a name"])
      if turn < 2 {
        screen = player.press(if turn == 0 { "\t" } else { "{elm}\r" })
        expect can_read(screen, size, question + [answer])
        expect can_read(screen, size, if turn == 0 { ["This one", "back"] } else { ["Not", elm] })
        player.press("\r")
        continue
      }

      expect can_read(player.press("zzz\r"), size, question + [unknown, "> zzz"])
      if answer != birch {
        screen = player.press("{erase}{fir}\r")
        expect can_read(screen, size, question + ["That can go there", ">"])
        expect shows(screen, "but name one that has to come")
      }

      player.press("{erase}{answer}\r")
    }
  }

  expect player.press("").contains("3 of 3 answered")
}

test "the refusal of an answer that fits several items is cut only to make room for the question" {
  steps = trees.map(tree => "{tree} leaf ".pad_end(25, 'x'))
  rows = each(8, 9)
  var player = Player.with_chain(steps, (40, rows))
  first = player.press("\rash\rcedar\relm\rfir\t{to_questions}leaf\r")
  expect shows(first, "before {steps[1]}? {fits_several} > leaf")
  third = player.press("{erase}ash\rcedar\rleaf\r")
  expect shows(third, "between {steps[0]} and {steps[2]}? That fits more than one item.")
  expect shows(third, "> leaf") and shows(third, fits_several) == (rows == 9)
}

const long_chain = List.filled_by(40, at => "Step {at + 1}")

test "skipping the animation shows a misplaced entry that's far down the list" {
  var player = Player.with_chain(long_chain, (80, 24)), entries = copy long_chain
  entries.swap(38, 39)
  expect player.press("\r{entries.join("\r")}\r\r").contains("↓ Step 40")
}

test "while rows are out of line, one is in sight, whatever the timing of the keys" (
  seed: u64,
  rows: Rows,
) {
  var rng = random.new(seed), entries = copy long_chain
  entries.swap(rng.below(entries.size), rng.below(entries.size))
  _ = entries.remove(rng.below(entries.size))
  var player = Player.with_chain(long_chain, (80, rows))
  player.press("\r{entries.join("\r")}\t")
  for _ in 0..12 {
    screen = match rng.below(4) {
      0 => player.press("r")
      1 => player.press("\r")
      else => player.wait(rng.below(8))
    }

    :review(_, lineup) = player.app.screen else return
    if lineup.rows.any(row => row.indent > 0) {
      expect ["↓ Step", "↑ Step", "+ Step"].any(mark => screen.contains(mark))
    }
  }
}

// Returns the names that the study screen marks, and ends at the menu, whose count has to agree.
fn Player.weak_names(edit self) -> List<Text> {
  @press(escape)
  marked = marked_weak(@press("s"))
  count = if marked.is_empty() { " requirement" } else { " items, {marked.size} weak" }
  expect panel_lines(@press(escape))[1 + @app.selected].contains(count)
  marked
}

test "what's misplaced or left out is weak, until it has been in order twice running" {
  var player = Player.with_chain(months)
  expect player.press(two_slips).contains("10 in order, 1 misplaced, 1 left out")
  expect player.weak_names() == ["March", "September"]
  player.press("\r{typing(months)}")
  expect player.weak_names() == ["March", "September"]
  player.press(year_without("March"))
  expect player.weak_names() == ["March"]
  player.press("\r{typing(months)}")
  expect player.weak_names() == ["March"]
  player.press("\r{typing(months)}")
  expect player.weak_names().is_empty()
}

test "replays, answers, and attempts that are abandoned or empty don't count" {
  var player = Player.with_chain(months)
  player.press(year_without("March") + escape)
  player.press(year_without("December"))
  expect player.press("rr{to_questions}june\r").contains("Not June.")
  player.press(escape)
  player.press("\r{typing(months[..3])}{escape}")
  expect player.press("\r\t").contains("0 in order, 12 left out")
  expect player.weak_names() == ["March", "December"]
  player.press("\r{typing(months)}")
  expect player.weak_names() == ["December"]
}

test "each list has its own weak items, which keep their requirements on the study screen" {
  var player = Player()
  screen = player.press(shop_without_sweeping + escape)
  expect screen.contains("7 items, 1 weak") and screen.contains("7 items, 6 requirements")
  expect player.press("s").contains("Sweep the floor  (weak)  (after Switch on the lights)")
}

test "a short round asks for the stretch around the first weak item, until that isn't weak" {
  var player = Player.with_chain(months)
  player.press(two_slips + escape)
  opening = player.press("w")
  expect shows(opening, "item 1 of 7 They start the list. Then comes August. >")
  expect player.press(typing(months[..7])).contains("All in order!")
  expect player.weak_names() == ["March", "September"]
  expect player.press("w") == opening
  player.press(typing(months[..7]))
  expect player.weak_names() == ["September"]

  expect shows(player.press("w"), "item 1 of 7 They follow May. They end the list. >")
  expect shows(player.press("may\r"), "That's outside this round. > may")
  screen = player.press("{erase}{typing(months[6..])}\t")
  expect screen.contains("6 in order, 1 left out")
  expect months.filter(month => screen.contains(month)) == months[5..]
  expect player.press(to_questions).contains("What comes just before June?")
  expect player.press("may\r").contains("Right: May.")
  expect shows(player.press("july\rjune\rw"), "They follow March. Then comes November.")
  expect player.press(typing(months[3..10])).contains("w weak")
  expect player.weak_names() == ["June"]
}

test "a short round matches names in the whole list, and accepts any valid order" {
  list = "Wake -> Wash -> Dress -> Eat -> Pack | Wash up -> Lock -> Walk -> Ride -> Work"
  var player = Player.with_list(list)
  player.press("\rwake\rwash\rdress\reat\rwash up\rlock\rwalk\rride\rwork\r\t{escape}")
  expect shows(player.press("w"), "They follow Wash. Then comes Work.")
  screen = player.press("wash" + each("\r", "\t"))
  expect screen.contains("outside this round") and screen.contains("item 1 of 7")
  expect player.press("{erase}dress\reat\rwash up\rpack\rlock\rwalk\rride\r")
    .contains("All in order!")
  expect player.press("wride\rdress\reat\rpack\rwash up\rlock\rwalk\r")
    .contains("6 in order, 1 misplaced")
  expect player.weak_names() == ["Ride"]
}

test "w is offered only if the list has weak items" {
  var player = Player.with_chain(months)
  screen = player.press(each("", "\r{typing(months)}"))
  expect not screen.contains("weak") and player.press("w") == screen
}

test "Up and Esc work in a short round, and Enter still starts the whole list" {
  var player = Player.with_chain(months)
  player.press(two_slips + escape)
  screen = player.press("wjanuary\rmay\r{up}")
  expect screen.contains("item 2 of 7") and not screen.contains("May")
  expect player.weak_names() == ["March", "September"]
  expect shows(player.press("w{typing(months[..7])}\r"), "item 1 of 12 >")
}

test "a short round of a short list asks for all of it" {
  var player = Player.with_chain(trees)
  player.press("\rash\t{escape}")
  expect shows(player.press("w"), "item 1 of 5 They start the list. They end the list. >")
}

test "a short round's count, neighbors and prompt are in sight on any screen" (
  columns: Columns,
  rows: Rows,
  extra_words: ExtraWords,
) {
  steps = months.map(month => month + " day".repeat(extra_words))
  var player = Player.with_chain(steps, each((40, each(8..=10)), (Int(columns), Int(rows))))
  player.press(year_without("May") + escape)
  screen = player.press("wmarch\rapril\r")
  if extra_words == 0 { expect screen.contains("2  April") }
  refused = player.press("january\r")
  for text in ["item 3 of 7", "follow February", "comes October", "outside this round. > january"] {
    expect shows(refused, text)
  }
}

test "the smallest screen has room for w among its keys" {
  var player = Player.with_chain(months, (40, 8))
  menu = player.press(two_slips + escape)
  expect menu.contains("w weak") and menu.contains("q quit")
  grade = player.press("w{typing(months[..7])}")
  expect grade.words().list().join(" ").ends_with("w weak escape lists")
}

test "the warning that progress isn't saved is in sight on any screen" (
  columns: Columns,
  rows: Rows,
) {
  course = Course.open(deck.parse(months.join(" -> "), ""), Slot { folder: none, list: "year" })
  var player = Player.with_courses([course], (columns, rows))
  for keys in [two_slips, "\r", "\r\r", "r", escape] {
    expect player.press(keys).contains("Progress isn't being saved.")
  }
}

const shop_day = "Unlock the door -> Switch on the lights -> Count the till -> Empty the till"
  + " -> Switch off the lights -> Lock the door"

test "a repeated word is taken for the only item that's left with it" {
  var player = Player.saying(shop_day)
  expect player.press("unlock\ron\rcount\rtill\rligths\rdoor\r").contains("All in order!")
}

test "an entry that's taken back counts as not said" {
  var player = Player.saying(shop_day)
  refused = player.press("door\r")
  expect shows(refused, "item 1 of 6 {fits_several} > door")
  expect player.press("{erase}unlock\rdoor\r").contains("2  Lock the door")
  expect player.press("{up}{up}door\r") == refused
}

test "what fits only items that were said is refused as the whole list has it" {
  var player = Player.saying(shop_day)
  expect shows(player.press("unlock\runlock\r"), "You've already said Unlock the door. > unlock")
  screen = player.press("{erase}count\rempty\rtill\r")
  expect shows(screen, "{fits_several} > till") and screen.contains("item 4 of 6")
}

test "Tab takes the only item that's left, and an answer is matched against the whole list" {
  var player = Player.saying(shop_day)
  expect player.press("unlock\ron\rcount\rtill\t").contains("4 in order, 2 left out")
  screen = player.press("{to_questions}lights\r")
  expect screen.contains("What comes") and shows(screen, "{fits_several} > lights")
}

test "a word is refused while it fits several of the rest" {
  var player = Player.saying("White wine -> Red wine -> Port wine")
  expect shows(player.press("white\rwine\r"), "{fits_several} > wine")
  expect player.press("{erase}red\rwine\r").contains("All in order!")
}

test "a word of an item that was said isn't taken as a slip for another's" {
  var player = Player.saying("Grind the coffee -> Melt the toffee -> Serve")
  expect shows(player.press("grind\rcoffee\r"), "You've already said Grind the coffee. > coffee")
  expect player.press("{erase}tofee\r").contains("2  Melt the toffee")
}

test "the items outside a short round count as not said" {
  list = """
    Open the door -> Lights -> Count the till -> Sweep -> Serve -> Empty the till -> Mop -> Alarm
      -> Lock the door
    """
  var player = Player.saying(list)
  player.press("open\rcount\rsweep\rserve\rempty\rmop\ralarm\rlock\r\t{escape}")
  expect shows(player.press("w"), "item 1 of 7 They start the list. Then comes Alarm. >")
  expect shows(player.press("door\r"), "{fits_several} > door")
  expect shows(player.press("{erase}open\rdoor\r"), "That's outside this round. > door")
  expect player.press("{erase}lights\rcount\rsweep\rserve\rtill\rmop\r").contains("All in order!")
}

test "a full name that's said again is refused, though it fits the only item that's left" {
  var player = Player.saying("Green -> Dark green")
  screen = player.press("green\rgreen" + each("\r", "\t"))
  expect shows(screen, "You've already said Green. > green")
  expect player.press("{erase}dark\r").contains("All in order!")
}

test "part of a number isn't taken for the whole" {
  var player = Player.saying("Add 2.5 ml -> Take 1,000 mg -> Add 1/2 cup -> Meet at 10:30")
  for typed in ["add 5 ml", "add 25 ml", "take 1 mg", "2 cup", "meet at 30"] {
    player.expect_refusal(typed, unknown)
  }

  expect player.press("2.5\rtake mg\r1/2\r10:30\r").contains("All in order!")
}

test "a digit isn't forgiven as a slip" {
  var player = Player.saying("Open gate 1 -> Sweep -> Open gate 2")
  player.press("gate 1\r")
  for typed in ["gate1", "sweep1"] { player.expect_refusal(typed, unknown) }
  expect player.press("swep\rgtae 2\r").contains("All in order!")
}

test "one Roman numeral isn't a slip for another" {
  var player = Player.saying("Louis XVI -> Louis XVIII -> Henry VIII")
  player.press("louis xvi\r")
  for typed in ["louis xvii", "henry iii"] { player.expect_refusal(typed, unknown) }
  expect player.press("luois xviii\rhenry\r").contains("All in order!")
}

test "a name without its hyphen is that item, as an entry and as an answer" {
  var player = Player.saying("T-shirt -> Shirt -> Sweater -> Coat")
  expect player.press("tshirt\rshirt\rsweater\rcoat\r").contains("All in order!")
  expect player.press("\rshirt\rsweater\rcoat\r\t{to_questions}").contains("just after T-shirt?")
  screen = player.press("shirt\r")
  expect screen.contains("Right: Shirt.") and screen.contains("just before Shirt?")
  expect player.press("tshirt\r").contains("Right: T-shirt.")
}

test "a hyphen or an apostrophe can be left out, and a word's parts still match" {
  var player = Player.saying("Turn on Wi-Fi -> Take an X-ray -> Don’t stir")
  expect player.press(each("wifi\rxray\rdont stir\r", "wi fi\rray\rdon't\r"))
    .contains("All in order!")
}

test "a name that's said again with other punctuation is refused" {
  (list, first, second, name) = each(
    ("Wash hands. -> Glove up. -> Wash and dry hands.", "wash hands", "wash hands", "Wash hands."),
    ("St. John -> St. John the Baptist", "st john", "st john", "St. John"),
    ("Don’t stir -> Don’t stir again", "don't stir", "don't stir", "Don’t stir"),
    ("Green -> Dark green", "green", "green.", "Green"),
    ("Resign -> Re-sign", "resign", "resign", "Resign"),
  )
  var player = Player.saying(list)
  player.press("{first}\r")
  player.expect_refusal(second, "You've already said {name}.")
}

test "part of a said name, or one that another has whole, is still taken for what's left" {
  (list, keys) = each(
    ("Wash hands. -> Glove up. -> Wash and dry hands.", "wash hands\rglove\rhands\r"),
    ("Stop! -> Stop. -> Go", "stop!\rstop\rgo\r"),
  )
  var player = Player.saying(list)
  expect player.press(keys).contains("All in order!")
}

// The rest of these tests play drawn lists by their keys, read the screen as a user would, and
// judge what it says by trying every order.

fn tree_named(name: Str) -> Item {
  trees.find_where(tree => tree == name) else panic("{name} is a tree")
}

// A list with no requirements is rejected, so it's drawn again.
fn playable_puzzle(seed: u64) -> Puzzle {
  puzzle = Puzzle(seed)
  if puzzle.precedence.stated.is_empty() { playable_puzzle(seed +% 1) } else { puzzle }
}

// Loads the puzzle's list from its text, after another list, and selects it.
fn Player.with_puzzle(puzzle: Puzzle) -> Player {
  lines = puzzle.precedence.stated.map(each => "{trees[each.first]} -> {trees[each.second]}")
  decks = [sample_decks()[0], deck.parse((trees + lines).join("\n"), "Trees")]
  var player = Player.with_decks(decks)
  player.press(down)
  player
}

fn Player.say(edit self, entries: [Item]) -> ignorable Text {
  @press("\r")
  for entry in entries { @press("{trees[entry]}\r") }
  @press(if entries.size < small_size { "\t" } else { "" })
}

// Presses Enter until the bottom row offers something else than the animation.
fn Player.settle(edit self) -> ignorable Text {
  while ["enter skip", "enter put them in place"].any(help => @press("").contains(help)) {
    @press("\r")
  }

  @press("")
}

// `column` is how far the mark is from the row's number.
data ShownRow { mark: Text, column: Int, item: Item, note: Text }

fn shown_rows(screen: Str) -> List<ShownRow> {
  var rows = List<ShownRow>()
  for line in panel_lines(screen)[1..] {
    rest = line.strip_prefix("{rows.size + 1}") else panic("{line} has the next number")
    words = rest.words().list()
    rows.push(ShownRow {
      mark: words[0],
      column: rest.size - rest.trim_start().size,
      item: tree_named(words[1]),
      note: words[2..].join(" "),
    })
  }

  rows
}

test "the review's counts, marks and notes are true of what was typed" (seed: u64) {
  puzzle = playable_puzzle(seed)
  (entries, orders) = (puzzle.entries, valid_orders(puzzle.precedence.stated))
  var player = Player.with_puzzle(puzzle)
  player.say(entries)
  screen = player.wait(10)

  (misplaced, left_out) = (fewest_moves(orders, entries), small_size - entries.size)
  counts = "{entries.size - misplaced} in order, {misplaced} misplaced, {left_out} left out"
  expect panel_lines(screen)[0]
    == if orders.has(entries) {
      "All in order!"
    } else {
      counts.replace(", 0 misplaced", "").replace(", 0 left out", "")
    }

  rows = shown_rows(screen)
  expect rows.map(row => row.item).sorted() == [0, 1, 2, 3, 4]
  expect rows[..entries.size].map(row => row.item) == entries
  staying = rows.filter(row => row.mark == "│").map(row => row.item)
  expect staying.size == entries.size - misplaced
  expect orders.any(order => order.filter(item => staying.has(item)) == staying)
  for row in rows {
    // The entries that stay and that this one has to pass, downward or upward.
    below = staying.filter(
      other => is_before(entries, row.item, other) and always_precedes(orders, other, row.item)
    )
    above = staying.filter(
      other => is_before(entries, other, row.item) and always_precedes(orders, row.item, other)
    )
    expect "{row.mark} {row.note}" == match (below.last(), above.first()) {
      (some(other), _) => "↓ (belongs after {trees[other]})"
      (_, some(other)) => "↑ (belongs before {trees[other]})"
      else => if entries.has(row.item) { "│ " } else { "+ (left out)" }
    }

    expect row.column == if staying.has(row.item) { 2 } else { 8 }
  }

  settled = shown_rows(player.settle())
  order = settled.map(row => row.item)
  expect orders.has(order) and order.filter(item => staying.has(item)) == staying
  for row in rows {
    note = match row.mark {
      "↓" => "(was too early)"
      "↑" => "(was too late)"
      "+" => "(was left out)"
      else => ""
    }

    expect settled.has(ShownRow { mark: "│", column: 2, item: row.item, note })
  }
}

// The items that the question on the screen puts side by side, with none for the blank.
fn shown_question(screen: Str) -> List<Item?>? {
  [_, question, chain, ..] = panel_lines(screen) else return none
  place = try question.strip_prefix("What comes ")
  run: List<Item?> = match place.trim_suffix("?").words().list() {
    ["just", "before", name] => [none, tree_named(name)]
    ["just", "after", name] => [tree_named(name), none]
    ["directly", "between", first, "and", last] => [tree_named(first), none, tree_named(last)]
    else => panic("{question} is one of the three kinds")
  }

  expect chain == run.map(item => if item is some(known) { trees[known] } else { "?" }).join(" → ")
  run
}

fn fits(orders: [List<Item>], question: [Item?], answer: Item) -> Bool {
  run = question.map(item => item else answer)
  orders.any(order => order.find(run[0]) is some(at) and order[at..].first_items(run.size) == run)
}

// Some order has the answer in the blank, and none has it on the other side of a neighbor.
fn is_right(orders: [List<Item>], question: [Item?], answer: Item) -> Bool {
  run = question.map(item => item else answer)
  fits(orders, question, answer)
    and every at in 1..run.size { always_precedes(orders, run[at - 1], run[at]) }
}

test "the questions on the screen are about the marked rows, and are marked as they read" (
  seed: u64,
) {
  puzzle = playable_puzzle(seed)
  orders = valid_orders(puzzle.precedence.stated)
  var player = Player.with_puzzle(puzzle), rng = random.new(seed)
  marked =
    shown_rows(player.say(puzzle.entries)).filter(row => row.mark != "│").map(row => row.item)
  if marked.is_empty() { return }

  player.settle()
  player.press("\r")
  var answered = List<List<Item?>>(), missed = List<List<Item?>>()
  while shown_question(player.press("")) is some(question) {
    expect not answered.has(question)
    expect panel_lines(player.press(""))[0].starts_with("{answered.size} of ")
    expect marked.any(item => question.has(item) or is_right(orders, question, item))

    // Every answer that merely fits is refused, and changes nothing above the prompt.
    asking = panel_lines(player.press(""))
    side = asking[1].trim_prefix("What comes just ").trim_suffix("?")
    for item, tree in trees {
      if not fits(orders, question, item) or is_right(orders, question, item) { continue }
      screen = player.press("{tree}\r")
      expect shows(screen, "That can go there, but name one that has to come {side}. > {tree}")
      expect panel_lines(screen)[..3] == asking[..3]
      player.press(erase)
    }

    // Of the other answers, the first try is a guess, and the second is right.
    choices = List
      .filled_by(small_size, item => item)
      .filter(
        item => is_right(orders, question, item)
          or not (missed.has(question) or fits(orders, question, item))
      )
    answer = rng.choice(choices) else panic("the question has an answer")
    screen = player.press("{trees[answer]}\r")
    if is_right(orders, question, answer) {
      answered.push(question)
      expect screen.contains("Right: {trees[answer]}.") or any item, tree in trees {
        screen.contains("Right. {tree} can go there too.")
          and item != answer
          and is_right(orders, question, item)
      }
    } else {
      missed.push(question)
      expect screen.contains("Not {trees[answer]}.")
      shown = panel_lines(screen)[2].split_text(" → ").map(name => tree_named(name))
      blank = question.find_where(item => item is none) else panic("a question has a blank")
      expect shown == question.map(item => item else shown[blank])
      expect is_right(orders, question, shown[blank])
      player.press("\r")
    }
  }

  expect missed.all(question => answered.has(question))
  expect panel_lines(player.press(""))[0] == "{answered.size} of {answered.size} answered"
  for item in marked {
    is_constrained = puzzle.precedence.stated.any(each => each.first == item or each.second == item)
    expect answered.any(question => question.has(item)) == is_constrained
  }
}

// Takes a question at its word: items are neighbors only if it says "just" or "directly".
fn is_true_as_worded(order: [Item], words: [Str], answer: Item) -> Bool {
  at = order.find(answer) else panic("an order has every item")
  distances = words.filter_map(word => (try order.find_where(item => trees[item] == word)) - at)
  signs: List<Int> = if words.has("between") {
    [-1, 1]
  } else if words.has("before") {
    [1]
  } else {
    [-1]
  }

  if words.has("just") or words.has("directly") { return distances == signs }
  distances.map(distance => distance.sign()) == signs
}

test "a question marks wrong just the answers that its words rule out" (seed: u64) {
  puzzle = playable_puzzle(seed)
  orders = valid_orders(puzzle.precedence.stated)
  var player = Player.with_puzzle(puzzle)
  player.press("\r\t{to_questions}")
  :drill(drill) = copy player.app.screen else panic("everything was left out")
  for card in drill.waiting {
    wording = panel_lines(player.press(""))[1]
    words = wording.trim_suffix("?").words().list()
    for answer in 0..small_size {
      expect (card.question.mark(puzzle.precedence, answer) is not :wrong)
        == orders.any(order => is_true_as_worded(order, words, answer))
    }

    player.press("\t\r")
  }
}

test "the order to study is a valid one, and is called the only one just when it is" (seed: u64) {
  puzzle = playable_puzzle(seed)
  orders = valid_orders(puzzle.precedence.stated)
  var player = Player.with_puzzle(puzzle)
  lines = panel_lines(player.press("s"))
  expect (lines[0] == "This is the order.") == (orders.size == 1)
  expect orders.has(lines[1..].map(line => tree_named(line.words().list()[1])))
}
