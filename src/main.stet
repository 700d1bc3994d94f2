// say-them [FILE...]
//
// Loads the lists, and runs the trainer on the terminal until the user quits.
import cli
import io
import screen_io { ScreenIo }
import terminal
import extra/term_ui as ui
import ./app { App }
import ./course { Course }
import ./deck
import ./samples
import ./store { Slot }
import ./view

// Trains you to say each FILE's items in order. With no FILE, it offers a few samples.
//
// A line such as "Boil water -> Add tea | Add sugar -> Stir" says what must come before what.
data Options { files: List<cli.File> }

Options is cli.Cli { files as "FILE" }

type Rejected { message: Text }

// How long the program has to finish after a signal such as SIGTERM.
const time_to_stop = 5s

fn load(file: cli.File, folder: Path?) -> Course {
  text = io.read_text(file.path()) catch e { fail Rejected { message: "{e.unquoted()}" } }
  parsed = deck.parse(text, file.text()) catch problem {
    fail Rejected { message: "{file.text()}: {problem.explain()}" }
  }

  list: Text? = io.real_path(file.path()) catch _ { none }
  Course.open(parsed, Slot { folder, list })
}

fn load_samples(folder: Path?) -> List<Course> {
  samples.by_name()
    .map(((name, sample)) => Course.open(sample, Slot { folder, list: "sample {name}" }))
}

// Takes over the terminal, runs the view until it ends, and then puts the terminal back.
fn run_on_screen(edit app: App) -> ui.Ending {
  (ending, received) = terminal.full_screen(time_to_stop, screen => with ScreenIo = screen.io() {
    ui.run(edit app, (edit draft, edit provider) => with ui.View = edit provider {
      view.show(edit draft)
    })
  })

  // If a signal stopped the program, it exits by that signal once main has returned.
  if received is some(signal) { Signals.exit_with_signal(signal) }
  ending
}

fn main() -> u8 {
  options = cli.read<Options>("say-them") catch e { return cli.report(e) }
  folder = store.state_folder()
  courses = options.files.map(file => load(file, folder)) catch rejected {
    io.print_error("say-them: {rejected.message}")
    return 1
  }

  var app = App(if courses.is_empty() { load_samples(folder) } else { courses })
  ending = run_on_screen(edit app) catch e {
    return io.report(1, "say-them: can't use the terminal: {e}")
  }

  match ending {
    :quit => 0
    :interrupted => 130  // as a shell reports Ctrl-C
  }
}
