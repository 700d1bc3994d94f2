// A Session runs the view with no terminal.
import ./samples

const up = "\x1b[A"
const down = "\x1b[B"
const escape = "\x1b"

// The menu starts on the planets.
const to_shop = "{down}{down}"
const neptune_first = "\rneptune\rmercury\rvenus\rearth\rmars\rjupiter\rsaturn\ruranus\r"

type Player { app: App, session: ui.Session }

fn Player.new(size: (Int, Int) = (100, 24)) -> Player {
  Player { app: App(samples.decks()), session: ui.Session.new(size) }
}

// Returns the text on the screen after these keys.
fn Player.press(edit self, keys: Str) -> ignorable Text {
  @session.send_keys(keys)
  edit app = @app
  @session.render((edit provider) => with ui.View = edit provider { show(edit app) }).text()
}

fn Player.wait(edit self, ticks: Int) -> ignorable Text {
  for _ in 0..ticks {
    @session.advance(tick)
    @press("")
  }

  @press("")
}

test "the menu names the lists without giving their items away" {
  var player = Player()
  screen = player.press("")
  expect screen.contains("The planets") and screen.contains("8 items, 7 requirements")
  expect not screen.contains("Mercury")
}

test "studying shows the order, and Esc goes back" {
  var player = Player()
  screen = player.press("s")
  expect screen.contains("This is the order.") and screen.contains("5  Jupiter")
  expect player.press(escape).contains("Which list")
}

test "studying a list with several orders shows its requirements" {
  var player = Player()
  screen = player.press("{to_shop}s")
  expect screen.contains("one right order")
  expect screen.contains("Start the coffee  (after Turn off the alarm)")
}

test "reciting shows only what has been said" {
  var player = Player()
  screen = player.press("s\rmercry\r")
  expect screen.contains("1  Mercury") and screen.contains("item 2 of 8")
  expect not screen.contains("Venus")
}

test "different valid orders are accepted" {
  var player = Player()
  middle = each("lights\rtill\rsweep\rcoffee", "coffee\rlights\rsweep\rtill")
  expect player.press("{to_shop}\rdoor\ralarm\r{middle}\rsign\r").contains("All in order!")
}

test "one planet far too early is one mistake" {
  var player = Player()
  screen = player.press(neptune_first)
  expect screen.contains("7 in order, 1 misplaced")
  expect screen.contains("Neptune  (belongs after Uranus)")
}

test "an entry that can't be taken is explained, and isn't counted" {
  (typed, complaint) = each(
    ("window", "isn't on this list"),
    ("the", "more than one item"),
    ("unlock", "already said Unlock the door"),
  )
  var player = Player()
  screen = player.press("{to_shop}\rdoor\r\r{typed}" + each("\r", "\t"))
  expect screen.contains(complaint) and screen.contains("item 2 of 7")
}

test "Up takes back the last entry" {
  var player = Player()
  player.press("\r{up}mercury\rmars\r{up}venus\r")
  expect player.app.screen is :recite([0, 1])
}

test "Tab stops early, and counts the entry that's being typed" {
  var player = Player()
  expect player.press("\rmercury\rearth\t").contains("2 in order, 6 left out")
}

test "a misplaced entry steps out, waits, walks to its place and steps in" {
  var player = Player()
  expect player.press(neptune_first).contains("1  ↓ Neptune")
  expect player.wait(2).contains("1    ↓ Neptune")
  screen = player.wait(50)
  expect screen.contains("1        ↓ Neptune") and screen.contains("2  │ Mercury")
  player.press("\r")
  expect player.wait(3).contains("4        ↓ Neptune")
  settled = player.wait(50)
  expect settled.contains("8  │ Neptune  (was too early)") and settled.contains("1  │ Mercury")
  expect player.session.next_timeout() is none
  expect player.press("r").contains("1  ↓ Neptune")
}

test "Enter skips the animation" {
  var player = Player()
  expect player.press("{neptune_first}\r\r\r").contains("8  │ Neptune")
}

test "a short screen follows the item that's walking" {
  var player = Player((80, 10))
  player.press("{neptune_first}\r\r")
  for _ in 0..15 { expect player.wait(1).contains("Neptune  (") }
}

// These keys skip through the review.
const to_questions = "\r\r\r\r"

test "the questions follow the review, and lead to another try" {
  var player = Player()
  expect player.press("{neptune_first}{to_questions}").contains("What comes just before Neptune?")
  screen = player.press("uranus\r")
  expect screen.contains("Right: Uranus.") and screen.contains("Uranus → ?")
  expect player.press("neptune\r").contains("2 of 2 answered")
  expect player.press("\rmercury\r").contains("item 2 of 8")
}

test "a miss shows the answer, which is gone when the question comes back" {
  var player = Player()
  miss = each("mars\r", "\t")
  expect player.press("{neptune_first}{to_questions}uranus\r{miss}").contains("Uranus → Neptune")
  screen = player.press("\r")
  expect screen.contains("just after Uranus?") and not screen.contains("Neptune")
  expect player.press("neptune\r").contains("That's all")
}

test "an answer that names no item isn't a miss" {
  var player = Player()
  screen = player.press("{neptune_first}{to_questions}pluto\r")
  expect screen.contains("isn't on this list") and screen.contains("? → Neptune")
}

test "an answer from another valid order is right" {
  var player = Player()
  player.press("{to_shop}\rsign\rdoor\ralarm\rlights\rtill\rsweep\rcoffee\r{to_questions}")
  expect player.press("till\r").contains("Right. Start the coffee can go there too.")
}

test "there are no questions about an item that can go anywhere" {
  var player = Player { ..Player(), app: App([deck.parse("a -> b\nc", "")]) }
  expect player.press("\ra\rb\t{to_questions}").contains("nothing to ask")
}

test "Esc leads to the menu after any keys, on any screen size" (
  columns: u8,
  rows: u8,
  choices: List<u8>,
) {
  keys = ["\r", "\r\r", "\t", up, down, "s", "r", "\x15", "mars\r", "venus\r", "earth\r"]
  var player = Player((Int(columns), Int(rows)))
  for choice in choices { player.press(keys[choice % keys.size]) }
  player.wait(1)
  player.press(escape)
  expect player.app.screen is :menu
}

test "a short screen shows the latest entries" {
  var player = Player((80, 12))
  player.press("\r")
  for name in ["Mercury", "Venus", "Earth", "Mars", "Jupiter"] {
    expect player.press("{name}\r").contains(name)
  }
}
