// A Session runs the view with no terminal.
import ./samples

const down = "\x1b[B"
const escape = "\x1b"

// The menu starts on the planets.
const to_shop = "{down}{down}"

type Player { app: App, session: ui.Session }

fn Player.new(size: (Int, Int) = (100, 24)) -> Player {
  Player { app: App(samples.decks()), session: ui.Session.new(size) }
}

// Returns the text on the screen after these keys.
fn Player.press(edit self, keys: Str) -> ignorable Text {
  @session.send_keys(keys)
  edit app = @app
  @session.render((edit provider) => with ui.View = edit provider { show(edit app) }).text()
}

test "the menu names the lists without giving their items away" {
  var player = Player()
  screen = player.press("")
  expect screen.contains("The planets") and screen.contains("8 items, 7 requirements")
  expect not screen.contains("Mercury")
}

test "studying shows the order, and Esc goes back" {
  var player = Player()
  screen = player.press("s")
  expect screen.contains("This is the order.") and screen.contains("5  Jupiter")
  expect player.press(escape).contains("Which list")
}

test "studying a list with several orders shows its requirements" {
  var player = Player()
  screen = player.press("{to_shop}s")
  expect screen.contains("one right order")
  expect screen.contains("Start the coffee  after Turn off the alarm")
}
