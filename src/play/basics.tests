// The menu, studying a list, saying it, and the review.
import system { FakeDisk }
import ./player { Player, escape, neptune_first, panel_lines, to_shop, up }

with Fs, Disk, FileInfo, FileControl = FakeDisk.new()

test "the first try in README.md runs as shown" {
  var player = Player.saying("Boil the water -> Add the leaves -> Pour -> Drink")
  player.press("drink\rboil\rleaves\rpour\r")
  expect panel_lines(player.wait(20)) == [
    "3 in order, 1 misplaced",
    "1        ↓ Drink  (belongs after Pour)",
    "2  │ Boil the water",
    "3  │ Add the leaves",
    "4  │ Pour",
  ]
  player.press("\r")
  player.wait(20)
  expect panel_lines(player.press("\r")) == [
    "0 of 2 answered",
    "What comes just before Drink?",
    "? → Drink",
    "> a name, or a word of it, and Enter",
  ]
  expect player.press("pour\rdrink\r").contains("2 of 2 answered")
  expect player.press(escape).contains("q quit")
}

test "the menu names the lists without giving their items away" {
  var player = Player()
  screen = player.press("")
  expect screen.contains("The planets") and screen.contains("8 items, 7 requirements")
  expect not screen.contains("Mercury")
}

test "numbering, quotes and unknown arrows mean nothing in a list, and #FF0000 starts a comment" {
  (list, counts) = each(
    ("1. Wash -> Rinse\n2. Rinse -> Dry", "4 items, 2 requirements"),
    (`Run "ls | wc" -> Quit`, "3 items, 2 requirements"),
    ("Wash => Rinse -> Dry", "2 items, 1 requirement"),
    ("#FF0000 -> #00FF00\nWash -> Dry", "2 items, 1 requirement"),
  )
  var player = Player.with_list(list)
  expect player.press("").contains(counts)
}

test "studying shows the order, and Esc goes back" {
  var player = Player()
  screen = player.press("s")
  expect screen.contains("This is the order.") and screen.contains("5  Jupiter")
  expect player.press(escape).contains("Which list")
}

test "studying a list with several orders shows its requirements" {
  var player = Player()
  screen = player.press("{to_shop}s")
  expect screen.contains("one right order")
  expect screen.contains("Start the coffee  (after Turn off the alarm)")
}

test "reciting shows only what has been said" {
  var player = Player()
  screen = player.press("s\rmercry\r")
  expect screen.contains("1  Mercury") and screen.contains("item 2 of 8")
  expect not screen.contains("Venus")
}

test "different valid orders are accepted" {
  var player = Player()
  middle = each("lights\rtill\rsweep\rcoffee", "coffee\rlights\rsweep\rtill")
  expect player.press("{to_shop}\rdoor\ralarm\r{middle}\rsign\r").contains("All in order!")
}

test "one planet far too early is one mistake" {
  var player = Player()
  screen = player.press(neptune_first)
  expect screen.contains("7 in order, 1 misplaced")
  expect screen.contains("Neptune  (belongs after Uranus)")
}

test "Up takes back the last entry" {
  var player = Player()
  player.press("\r{up}mercury\rmars\r{up}venus\r")
  expect player.app.screen is :recite(_, [0, 1])
}

test "Tab stops early, and counts the entry that's being typed" {
  var player = Player()
  expect player.press("\rmercury\rearth\t").contains("2 in order, 6 left out")
}

test "a misplaced entry steps out, waits, walks to its place and steps in" {
  var player = Player()
  expect player.press(neptune_first).contains("1  ↓ Neptune")
  expect player.wait(2).contains("1    ↓ Neptune")
  screen = player.wait(50)
  expect screen.contains("1        ↓ Neptune") and screen.contains("2  │ Mercury")
  player.press("\r")
  expect player.wait(3).contains("4        ↓ Neptune")
  settled = player.wait(50)
  expect settled.contains("8  │ Neptune  (was too early)") and settled.contains("1  │ Mercury")
  expect player.session.next_timeout() is none
  expect player.press("r").contains("1  ↓ Neptune")
}

test "Enter skips the animation" {
  var player = Player()
  expect player.press("{neptune_first}\r\r\r").contains("8  │ Neptune")
}
