// These tests run the real main, often several times, on a simulated machine.
import file_details
import io
import sim
import extra/tui
import server/scenarios {
  HostProcess, becomes_true, main_host, power_loss, read_file, set_disk_fault, start_command, wait,
  write_file,
}
import ./main
import ./year { marked_weak, months, two_slips, typing, year_without }

const year_list = months.join(" -> ")
const warning = "Progress isn't being saved"

fn with_machine(variables: [Str] = ["HOME=/home/me"], scene: fn()) {
  scenarios.run(
    main.main,
    autostart: false,
    settings: variables,
    files: [("year.txt", year_list)],
    scene,
  )
}

fn open(arguments: Str = "year.txt") -> HostProcess {
  run = start_command(arguments, has_terminal: true)
  expect becomes_true(1s, () => screen(run).contains("Which list"))
  run
}

fn screen(run: HostProcess) -> Text {
  var pane = tui.Pane.new(80, 24, 0)
  _ = pane.push(run.terminal_output().bytes)
  pane.frame(0).text()
}

fn press(run: HostProcess, keys: Str) -> ignorable Text {
  run.type_text(keys)
  wait(1s)
  screen(run)
}

fn to_menu(run: HostProcess) -> ignorable Text { press(run, "\x1b") }

fn quit(run: HostProcess) {
  to_menu(run)
  run.type_text("q")
  expect run.wait_for_exit(1s) == 0
}

// Ends at the menu.
fn weak_names(run: HostProcess) -> List<Text> {
  to_menu(run)
  marked = marked_weak(press(run, "s"))
  to_menu(run)
  marked
}

fn saved_files() -> List<Text> {
  main_host().edit_disk(disk => disk.files.keys()).filter(path => path.ends_with(".json"))
}

// Leaves March and September weak, and is killed as soon as it shows the grade.
fn slip_twice() {
  run = open()
  run.type_text(two_slips)
  expect becomes_true(1s, () => screen(run).contains("10 in order, 1 misplaced, 1 left out"))
  run.signal(:kill)
  expect not screen(run).contains(warning)
}

test "a grade outlasts a kill, however the file's path is written" with scenarios {
  with_machine(() => {
    slip_twice()
    main_host().run_function(() => file_details.make_symlink("year.txt", "link.txt"))
    run = open(each("year.txt", "../here/./year.txt", "/here/year.txt", "link.txt"))
    expect screen(run).contains("12 items, 2 weak") and not screen(run).contains(warning)
    expect weak_names(run) == ["March", "September"]
    expect read_file("year.txt") == year_list
  })
}

test "the two attempts that clear an item can be in different runs" with scenarios {
  with_machine(() => {
    slip_twice()
    press(open(), "w{typing(months[..7])}")
    expect weak_names(open()) == ["March", "September"]
    press(open(), "w{typing(months[..7])}")
    expect weak_names(open()) == ["September"]
  })
}

test "progress is under XDG_STATE_HOME, or else in the home folder" with scenarios {
  (variable, folder) = each(
    ("XDG_STATE_HOME=/state", "/state/say-them/"),
    ("XDG_STATE_HOME=", "/home/me/.local/state/say-them/"),
    ("XDG_STATE_HOME=relative", "/home/me/.local/state/say-them/"),
    ("OTHER=", "/home/me/.local/state/say-them/"),
  )
  with_machine(["HOME=/home/me", variable], () => {
    expect not press(open(), "\r\t").contains(warning) and saved_files().is_empty()
    slip_twice()
    expect saved_files() is [path] and path.starts_with(folder)
  })
}

test "items keep their progress through an edit, and a copy has none" with scenarios {
  with_machine(() => {
    slip_twice()
    edited =
      "title: Anew\nNew Year -> " + year_list.replace("March", "MARCH").replace(" -> September", "")
    for path in ["year.txt", "copy.txt"] { write_file(path, edited) }
    run = open()
    expect screen(run).contains("12 items, 1 weak") and weak_names(run) == ["MARCH"]
    menu = press(open("copy.txt"), "w")
    expect menu.contains("12 items, 11 requirements") and not menu.contains("weak")
  })
}

const with_rinse = "Wash -> Rinse -> Dry"
const without_rinse = "Wash -> Dry"

fn open_edited(list: Str) -> HostProcess {
  write_file("wash.txt", list)
  open("wash.txt")
}

fn play_edited(list: Str, keys: Str) {
  run = open_edited(list)
  press(run, keys)
  quit(run)
}

test "a removed item isn't counted or asked, and has its progress when it's back" with scenarios {
  with_machine(() => {
    play_edited(with_rinse, "\rrinse\rwash\rdry\r")
    run = open_edited(without_rinse)
    expect screen(run).contains("2 items, 1 requirement") and not screen(run).contains("weak")
    for _ in 0..2 { expect press(run, "\rwash\rdry\r").contains("All in order!") }
    quit(run)
    expect screen(open_edited(with_rinse)).contains("3 items, 1 weak")
  })
}

test "a run that was opened while an item was out doesn't erase its progress" with scenarios {
  with_machine(() => {
    play_edited(with_rinse, "\rwash\rrinse\rdry\r")
    left_open = open_edited(without_rinse)
    play_edited(with_rinse, "\rrinse\rwash\rdry\r")
    expect press(left_open, "\rwash\rdry\r").contains("All in order!")
    run = open("wash.txt")
    expect screen(run).contains("3 items, 1 weak") and weak_names(run) == ["Rinse"]
  })
}

test "a renamed file has no progress, until it's renamed back" with scenarios {
  with_machine(() => {
    play_edited(with_rinse, "\rrinse\rwash\rdry\r")
    main_host().run_function(() => io.rename("wash.txt", "moved.txt"))
    expect screen(open("moved.txt")).contains("3 items, 2 requirements")
    main_host().run_function(() => io.rename("moved.txt", "wash.txt"))
    expect screen(open("wash.txt")).contains("3 items, 1 weak")
  })
}

test "each sample has its own progress, and a file that's named twice has one" with scenarios {
  with_machine(() => {
    press(open(""), "\rmercury\t")
    menu = screen(open(""))
    expect menu.contains("8 items, 7 weak") and menu.count("requirements") == 2
    run = open("year.txt ./year.txt")
    press(run, two_slips)
    expect to_menu(run).count("12 items, 2 weak") == 2
  })
}

test "two runs build on each other's grades" with scenarios {
  with_machine(() => {
    runs = [open(), open()]
    press(runs[0], year_without("March"))
    press(runs[1], year_without("October"))
    expect weak_names(runs[1]) == ["March", "October"]
    for at in each([0, 1], [1, 0]) { quit(runs[at]) }
    expect weak_names(open()) == ["March", "October"]
  })
}

test "a run from before an edit doesn't lose the progress of a new item" with scenarios {
  with_machine(() => {
    earlier = open()
    write_file("year.txt", "{year_list} -> Holiday")
    press(open(), year_without("Holiday"))
    press(earlier, year_without("May"))
    expect weak_names(open()) == ["May", "Holiday"]
  })
}

test "damaged progress is left alone, and weak items last for the run" with scenarios {
  with_machine(() => {
    slip_twice()
    path = saved_files()[0]
    saved = read_file(path) else panic("it was listed")
    junk = each("junk", "", "\{}", saved[..saved.size - 1], saved.replace("by_key", "newer"))
    write_file(path, junk)
    run = open()
    expect screen(run).contains("12 items, 11 requirements") and screen(run).contains(warning)
    grade = press(run, year_without("May"))
    expect grade.contains("11 in order, 1 left out") and grade.contains(warning)
    expect to_menu(run).contains(warning)
    expect press(run, "w{typing(months[2..9])}").contains("All in order!")
    quit(run)
    expect saved_files() == [path] and read_file(path) == junk
  })
}

test "damage during a run is left alone too, and doesn't stop another list" with scenarios {
  with_machine(() => {
    slip_twice()
    write_file("wash.txt", "Wash -> Dry")
    (run, path) = (open("year.txt wash.txt"), saved_files()[0])
    write_file(path, "junk")
    expect press(run, year_without("May")).contains(warning) and read_file(path) == "junk"
    expect weak_names(run) == ["March", "May", "September"]
    expect screen(run).contains("{warning} for: year.txt ")
    expect not press(run, "\x1b[B\rwash\t").contains(warning)
    expect weak_names(open("wash.txt")) == ["Dry"]
  })
}

test "once damaged progress is deleted, the next grade saves the earlier one too" with scenarios {
  with_machine(() => {
    play_edited(with_rinse, "\rwash\rrinse\rdry\r")
    path = saved_files()[0]
    write_file(path, "junk")
    run = open("wash.txt")
    first = press(run, "\rrinse\rwash\rdry\r")
    expect first.contains("2 in order, 1 misplaced") and first.contains(warning)
    _ = main_host().edit_disk(disk => disk.files.swap_remove(path))
    to_menu(run)
    second = press(run, "\rwash\rrinse\rdry\r")
    expect second.contains("All in order!") and not second.contains(warning)
    next = open("wash.txt")
    expect screen(next).contains("3 items, 1 weak") and weak_names(next) == ["Rinse"]
  })
}

test "with nowhere to save, there's a warning, and weak items last for the run" with scenarios {
  with_machine([each("OTHER=", "HOME=", "XDG_STATE_HOME=/here/year.txt")], () => {
    run = open()
    expect screen(run).contains(warning) and press(run, year_without("May")).contains(warning)
    expect weak_names(run) == ["May"] and saved_files().is_empty()
  })
}

test "a grade that couldn't be saved is saved with the next, and the warning goes" with scenarios {
  with_machine(() => {
    run = open()
    set_disk_fault(:full)
    expect press(run, year_without("May")).contains(warning) and to_menu(run).contains(warning)
    set_disk_fault(:ok)
    expect not press(run, year_without("June")).contains(warning)
    expect not to_menu(run).contains(warning) and weak_names(open()) == ["May", "June"]
  })
}

// Whether the run shows a grade with no warning, before it ends.
fn shows_saved_grade(run: HostProcess) -> Bool {
  for _ in 0..600 {
    if screen(run).contains("11 in order") { return not screen(run).contains(warning) }
    if run.exit_code() is not none { return false }

    // A simulated panic undoes the key, so no grade is shown.
    if screen(run).contains("A bug stopped the last change") { return false }
    wait(1s)
  }

  panic("a run that's still going shows its grade")
}

test "whatever fails, a grade that's shown with no warning is kept, and nothing is damaged"
    with scenarios {
  with_machine(() => {
    is_first = each(true, false)
    if not is_first { slip_twice() }
    run = open()
    is_promised = simulate(() => {
      run.type_text(year_without("May"))
      shows_saved_grade(run)
    })

    power_loss()
    next = open()
    expect not screen(next).contains(warning)
    weak = weak_names(next)
    expect weak.has("May") or not is_promised
    expect weak.filter(name => name != "May") == if is_first { [] } else { ["March", "September"] }
  })
}

test "two runs that grade at the same moment keep both grades" with scenarios {
  with_machine(() => {
    (first, second) = (open(), open())
    simulate(only: [], () => {
      sim.set_max_delay(100ms)  // The pauses in one save add up to less than the other will wait.
      first.type_text(year_without("March"))
      second.type_text(year_without("October"))
      expect shows_saved_grade(first) and shows_saved_grade(second)
    })

    expect weak_names(open()) == ["March", "October"]
  })
}
