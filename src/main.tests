// These tests run the real main on a fake terminal. Time is simulated, so waiting takes no time.
import sockets { FakeSignals }
import system { FakeDisk, FakeEnv, FakeLog, FakeStdin, FakeStdout }
import unix { FakeStderr, FakeTerminal }

with Env = FakeEnv.new(),
  Fs, Disk, FileInfo, FileControl = FakeDisk.new(),
  Stderr = FakeStderr.new(),
  Log = FakeLog.new(),
  Signals = FakeSignals.new(),
  Stdin = FakeStdin { input: [], stays_open: true },
  Stdout, Console = FakeStdout.new(),
  Terminal = FakeTerminal.new()

test "q quits, and the terminal is put back" {
  // If the q were lost, the program would rightly keep running.
  run_as_written()
  Stdin.after(1s, "s")
  Stdin.after(2s, "\x1b")
  Stdin.after(3s, "q")
  expect main() == 0 and Terminal.mode is :normal
  expect Stdout.out.contains("Jupiter")
}

test "Ctrl-C isn't a success" {
  run_as_written()
  Stdin.after(1s, "\x03")
  expect main() == 130
}

test "the terminal is put back after SIGTERM" {
  run_as_written()  // If the signal were lost, the program would rightly keep running.
  Signals.after(1s, :term)
  _ = main()
  expect Terminal.mode is :normal and Signals.exit_signal == :term
}

test "it says so if there's no terminal" {
  Terminal.attached = false
  expect main() == 1 and Log.lines.any(line => line.contains("can't use the terminal"))
}

fn give_file(text: Str) {
  Env.arguments = ["list.txt"]
  Fs.files["list.txt"] = copy text.bytes
}

test "a file takes the place of the samples" {
  run_as_written()
  give_file("Wash -> Dry")
  Stdin.after(1s, "q")
  expect main() == 0 and Stdout.out.contains("list.txt") and not Stdout.out.contains("planets")
}

test "a list with a circle is rejected, and the circle is shown" {
  run_as_written()
  give_file("Egg -> Hen\nHen -> Egg")
  expect main() == 1 and Stdout.out.is_empty()
  expect Stderr.bytes.starts_with("say-them: list.txt: its requirements form a circle")
  expect Stderr.bytes.contains("╭─> Egg")
}

test "a list that puts nothing in order is rejected" {
  run_as_written()
  give_file(each("Wash\nRinse\nDry", "Wash => Rinse => Dry", "A <- B", "A | B"))
  Stdin.after(1s, "q")
  expect main() == 1 and Stdout.out.is_empty()
  expect Stderr.bytes
    == "say-them: list.txt: nothing in it is put in order, so write A -> B to put A before B\n"
}

test "a missing file is reported" {
  run_as_written()
  Env.arguments = ["lost.txt"]
  expect main() == 1 and Stderr.bytes == "say-them: lost.txt: no such file or folder\n"
}

test "a file that isn't UTF-8 is rejected" {
  run_as_written()
  Env.arguments = ["l.txt"]
  Fs.files["l.txt"] = concat(["Caf", [0xe9], " -> Tea"])
  expect main() == 1 and Stderr.bytes == "say-them: l.txt: it isn't UTF-8 text\n"
}

test "one rejected file stops the program, wherever it's named" {
  run_as_written()
  (contents, complaint) = each(
    ("# Nothing yet", "it has no items"),
    ("Wash\nDry ->", "line 2: each -> and | needs an item on both sides"),
  )
  Fs.files["good.txt"] = copy "Wash -> Dry".bytes
  Fs.files["bad.txt"] = copy contents.bytes
  Env.arguments = if each(true, false) { ["good.txt", "bad.txt"] } else { ["bad.txt", "good.txt"] }
  expect main() == 1 and Stdout.out.is_empty()
  expect Stderr.bytes == "say-them: bad.txt: {complaint}\n"
}

test "a control character is reported, and doesn't join lines or reach the terminal" {
  run_as_written()
  (contents, code) = each(("a -> b\rb -> a", "000D"), ("a\x1b[8m -> a\x1b[8m", "001B"))
  give_file(contents)
  expect main() == 1
  expect Stderr.bytes == "say-them: list.txt: line 1: it has a control character, U+{code}\n"
}

test "of several slips, the first is reported, with the file and its line" {
  run_as_written()
  slips: List<(Text, Text)> = [
    ("Wash # cold", `a comment needs a line of its own, and a name can have "#" in quotes`),
    (
      "#1 Wash",
      "a line of items can't start with # and a digit, and a comment needs a space there",
    ),
    ("Title: Wash", "there's already a title, on line 1"),
    ("Wash —>", "each -> and | needs an item on both sides"),
  ]
  (first, complaint) = slips[each(0..slips.size)]
  give_file("title: Laundry\n{first}\n{slips.map(slip => slip.0).join("\n")}")
  expect main() == 1 and Stdout.out.is_empty()
  expect Stderr.bytes == "say-them: list.txt: line 2: {complaint}\n"
}
