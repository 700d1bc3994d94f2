// What the tests in this folder share: a player who presses keys and reads the screen, with no
// terminal.
import extra/term_ui as ui
import /src/app { App }
import /src/course { Course }
import /src/deck { Deck }
import /src/samples
import /src/store { Slot }
import /src/view

pub const up = "\x1b[A"
pub const down = "\x1b[B"
pub const escape = "\x1b"
pub const erase = "\x15"

// These keys skip through the review.
pub const to_questions = "\r\r\r\r"

// Keys for the samples. The menu starts on the planets.
pub const neptune_first = "\rneptune\rmercury\rvenus\rearth\rmars\rjupiter\rsaturn\ruranus\r"
pub const to_shop = "{down}{down}"
pub const shop_without_sweeping = "{to_shop}\rdoor\ralarm\rlights\rtill\rcoffee\rsign\r\t"

// The refusals.
pub const unknown = "That isn't on this list."
pub const fits_several = "That fits more than one item. Type more of its name."
pub const outside_round = "That's outside this round."

pub fn already_said(name: Str) -> Text { "You've already said {name}." }

// `side` is a phrase such as "before Rinse".
pub fn has_to_come(side: Str) -> Text { "That can go there, but name one that has to come {side}." }

pub const trees: List<Text> = ["Ash", "Birch", "Cedar", "Elm", "Fir"]

// Columns and rows.
pub type ScreenSize = (Int, Int)

const roomy: ScreenSize = (100, 24)

pub data Player { app: App, session: ui.Session }

pub fn sample_decks() -> List<Deck> { samples.by_name().map(((_, sample)) => sample) }

// Starts at the menu of the samples.
pub fn Player.new(size: ScreenSize = roomy) -> Player { Player.with_decks(sample_decks(), size) }

pub fn Player.with_courses(courses: [Course], size: ScreenSize) -> Player {
  Player { app: App(courses), session: ui.Session.new(size) }
}

pub fn Player.with_decks(decks: [Deck], size: ScreenSize = roomy) -> Player {
  courses = decks.map(each => Course.open(each, Slot { folder: "state", list: each.title }))
  Player.with_courses(courses, size)
}

// `list` is the text of a file.
pub fn Player.with_list(list: Str, size: ScreenSize = roomy) -> Player {
  Player.with_decks([deck.parse(list, "")], size)
}

// Each of `names` is one item, which has to come before the next.
pub fn Player.with_chain(names: [Text], size: ScreenSize = roomy) -> Player {
  Player.with_list(names.join(" -> "), size)
}

// Like `with_list`, but already at the prompt for the first item.
pub fn Player.saying(list: Str) -> Player {
  var player = Player.with_list(list)
  player.press("\r")
  player
}

// Returns the text on the screen after these keys.
pub fn Player.press(edit self, keys: Str) -> ignorable Text {
  @session.send_keys(keys)
  edit app = @app
  @session.render((edit provider) => with ui.View = edit provider { view.show(edit app) }).text()
}

pub fn Player.wait(edit self, ticks: Int) -> ignorable Text {
  for _ in 0..ticks {
    @session.advance(view.tick)
    @press("")
  }

  @press("")
}

// The lines inside the panel that aren't blank.
pub fn panel_lines(screen: Str) -> List<Text> {
  screen.lines().filter_map(line => {
    inside = try (try line.strip_prefix("│")).strip_suffix("│")
    if inside.is_blank() { none } else { "{inside.trim()}" }
  })
}

// Whether all of `text` is in the panel, however it's wrapped.
pub fn shows(screen: Str, text: Str) -> Bool { panel_lines(screen).join(" ").contains(text) }

// Types the text and presses `key`. Returns the screen that has the refusal, and leaves the prompt
// clear.
pub fn Player.expect_refusal(
  edit self,
  typed: Str,
  refusal: Str,
  key: Str = "\r",
) -> ignorable Text {
  screen = @press(typed + key)
  expect shows(screen, "{refusal} > {typed}")
  @press(erase)
  screen
}
