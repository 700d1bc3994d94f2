// Types into the built program, PROGRAM, on a terminal of its own, and checks what it draws.
// The lists are far longer than anyone would learn.
import exec
import io
import net
import random
import settings
import tasks
import extra/tui

// The text to wait for, and the keys to press then.
type Cue = (Text, Text)

// Plays the program's output on `screen`, which is a terminal emulator, until that shows `text`.
fn wait_for(terminal: net.Conn, edit screen: tui.Pane, text: Str) {
  while not screen.frame(0).text().contains(text) {
    output = tasks.limit_waits(10s, () => terminal.next()) catch _ { none }
    _ = screen.push(output else panic("it didn't show {text}, but {screen.frame(0).text()}"))
  }
}

// Progress goes below this script's folder, and not to the home of whoever runs the tests.
fn start(folder: Path, file: Str) -> exec.Child {
  program = settings.program("PROGRAM") else panic("PROGRAM isn't set")
  options = exec.Start {
    input: :terminal,
    output: :terminal,
    rows: 24,
    columns: 80,
    input_permit: exec.any_input(),
    folder,
    settings: [exec.any_env("XDG_STATE_HOME", io.real_path(".") + "/state")],
  }

  :started(child) =
    exec.start("{program} {exec.any_argument(file)}", options) else panic("it didn't start")
  child
}

// Starts the program, follows `script`, and returns without waiting for the program to end.
fn play(folder: Path, file: Str, script: [Cue]) -> exec.Child {
  child = start(folder, file)
  terminal = Exec.stream(child, :input) else panic("it has no terminal")
  var screen = tui.Pane.new(80, 24, 0)
  for (text, keys) in script {
    wait_for(terminal, edit screen, text)
    terminal.add(keys.bytes)
  }

  child
}

fn play_and_kill(folder: Path, file: Str, script: [Cue]) {
  child = play(folder, file, script)
  _ = take child  // Dropping it kills the program.
}

// Says the entries of `list`, with nothing saved, follows `afterward` to the menu, and quits.
fn play_and_quit(list: Str, entries: [Text], afterward: [Cue]) {
  io.remove_tree("state")
  io.save("steps.txt", list)
  var script: List<Cue> = [("1,000 items", "\r")]
  for at, entry in entries { script.push(("item {at + 1} of", "{entry}\r")) }
  script.extend(afterward)
  script.push(("Which list", "q"))
  child = play(".", "steps.txt", script)

  // Read to the end, since it can't end while the terminal's buffer is full.
  terminal = Exec.stream(child, :input) else panic("it has no terminal")
  while tasks.limit_waits(10s, () => terminal.next()) is not none {}
  if not exec.wait_for_end(child) is :exited(0) { panic("it didn't end cleanly") }
}

const steps = List.filled_by(1000, at => "Step {at + 1}")

const skip_review: List<Cue> = [
  ("enter put them in place", "\r"),
  ("enter skip", "\r"),
  ("enter questions", "\r"),
]

// Every two entries clash, which is the most work for the grader.
fn say_a_chain_backward() {
  var script: List<Cue> = [("1 in order, 999 misplaced", "")]
  script.extend(skip_review)
  script.push(("What comes just before Step 2?", "step 1\r"))
  script.push(("Right: Step 1.", "\x1b"))
  play_and_quit(steps.join("\n-> "), steps.reversed(), script)
}

// The items of a stage can come in any order, so those that stay are the longest run of entries
// that never goes back a stage.
fn say_stages_at_random() {
  stage_size = 50
  var rng = random.new(1), order = List.filled_by(steps.size, at => at)
  rng.shuffle(edit order)
  var longest_ending_in = List.filled(steps.size / stage_size, 0)
  for item in order {
    stage = item / stage_size
    longest_ending_in[stage] = 1 + (longest_ending_in[..stage + 1].max() else 0)
  }

  kept = longest_ending_in.max() else 0
  var script: List<Cue> = [("{kept} in order, {steps.size - kept} misplaced", "")]
  script.extend(skip_review)
  script.push(("What comes just before", "\x1b"))
  list = steps.chunks(stage_size).map(stage => stage.join(" | ")).join("\n-> ")
  play_and_quit(list, order.map(item => steps[item]), script)
}

// No name is typed in full, and each gate's number fits two items until one of them is said.
fn say_repeated_words() {
  gates = List.filled_by(500, at => at + 1)
  list = gates.map(gate => "Open gate {gate}") + gates.map(gate => "Shut gate {gate}")
  entries = gates.map(gate => "open {gate}") + gates.map(gate => "gate {gate}")
  play_and_quit(list.join("\n-> "), entries, [("All in order!", "\x1b")])
}

fn come_back_to_weak_items() {
  io.remove_tree("state")
  io.save("steps.txt", steps.join("\n-> "))
  io.make_folders("elsewhere")
  round = steps[..7].join("\r") + "\r"
  play_and_kill(".", "steps.txt", [("999 requirements", "\rstep 1\t"), ("999 left out", "")])
  play_and_kill("elsewhere", "../steps.txt", [
    ("1,000 items, 999 weak", "w"),
    ("Then comes Step 8.", round),
    ("All in order!", ""),
  ])
  play_and_kill(".", "steps.txt", [
    ("999 weak", "w{round}"),
    ("All in order!", "\x1b"),
    ("993 weak", "w"),
    ("They follow Step 5.", ""),
  ])
}

fn main() {
  say_a_chain_backward()
  say_stages_at_random()
  say_repeated_words()
  come_back_to_weak_items()
}
