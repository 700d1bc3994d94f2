// Types into the built program, PROGRAM, on a terminal of its own, and checks what it draws.
// The list is far longer than anyone would learn, and saying it backward makes every two entries
// clash, which is the most work for the grader.
import exec
import io
import net
import settings
import tasks
import extra/tui

// Plays the program's output on `screen`, which is a terminal emulator, until that shows `text`.
fn wait_for(terminal: net.Conn, edit screen: tui.Pane, text: Str) {
  while not screen.frame(0).text().contains(text) {
    output = tasks.limit_waits(10s, () => terminal.next()) catch _ { none }
    _ = screen.push(output else panic("it didn't show {text}, but {screen.frame(0).text()}"))
  }
}

fn main() {
  program = settings.program("PROGRAM") else panic("PROGRAM isn't set")
  options = exec.Start {
    input: :terminal,
    output: :terminal,
    rows: 24,
    columns: 80,
    input_permit: exec.any_input(),
  }

  steps = List.filled_by(1000, at => "Step {at + 1}")
  io.save("steps.txt", steps.join("\n-> "))
  :started(child) = exec.start("{program} steps.txt", options) else panic("it didn't start")
  terminal = Exec.stream(child, :input) else panic("it has no terminal")
  var screen = tui.Pane.new(80, 24, 0)
  wait_for(terminal, edit screen, "1,000 items")
  terminal.add("\r".bytes)
  for at, step in steps.reversed() {
    wait_for(terminal, edit screen, "item {at + 1} of")
    terminal.add("{step}\r".bytes)
  }

  wait_for(terminal, edit screen, "1 in order, 999 misplaced")
  for action in ["put them in place", "skip", "questions"] {
    wait_for(terminal, edit screen, "enter {action}")
    terminal.add("\r".bytes)
  }

  wait_for(terminal, edit screen, "What comes just before Step 2?")
  terminal.add("step 1\r".bytes)
  wait_for(terminal, edit screen, "Right: Step 1.")
  terminal.add("\x1b".bytes)
  wait_for(terminal, edit screen, "Which list")
  terminal.add("q".bytes)

  // Read to the end, since it can't end while the terminal's buffer is full.
  while tasks.limit_waits(10s, () => terminal.next()) is not none {}
  if not exec.wait_for_end(child) is :exited(0) { panic("it didn't end cleanly") }
}
