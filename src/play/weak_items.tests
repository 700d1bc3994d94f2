// Weak items and short rounds, within one run. src/store.tests has what outlasts a run.
import system { FakeDisk }
import /src/year { marked_weak, months, two_slips, typing, year_without }
import ./player {
  Player, escape, outside_round, panel_lines, shop_without_sweeping, shows, to_questions, trees, up,
}

with Fs, Disk, FileInfo, FileControl = FakeDisk.new()

// Returns the names that the study screen marks, and ends at the menu, whose count has to agree.
fn Player.weak_names(edit self) -> List<Text> {
  @press(escape)
  marked = marked_weak(@press("s"))
  count = if marked.is_empty() { " requirement" } else { " items, {marked.size} weak" }
  expect panel_lines(@press(escape))[1 + @app.selected].contains(count)
  marked
}

test "what's misplaced or left out is weak, until it has been in order twice running" {
  var player = Player.with_chain(months)
  expect player.press(two_slips).contains("10 in order, 1 misplaced, 1 left out")
  expect player.weak_names() == ["March", "September"]
  player.press("\r{typing(months)}")
  expect player.weak_names() == ["March", "September"]
  player.press(year_without("March"))
  expect player.weak_names() == ["March"]
  player.press("\r{typing(months)}")
  expect player.weak_names() == ["March"]
  player.press("\r{typing(months)}")
  expect player.weak_names().is_empty()
}

test "replays, answers, and attempts that are abandoned or empty don't count" {
  var player = Player.with_chain(months)
  player.press(year_without("March") + escape)
  player.press(year_without("December"))
  expect player.press("rr{to_questions}june\r").contains("Not June.")
  player.press(escape)
  player.press("\r{typing(months[..3])}{escape}")
  expect player.press("\r\t").contains("0 in order, 12 left out")
  expect player.weak_names() == ["March", "December"]
  player.press("\r{typing(months)}")
  expect player.weak_names() == ["December"]
}

test "each list has its own weak items, which keep their requirements on the study screen" {
  var player = Player()
  screen = player.press(shop_without_sweeping + escape)
  expect screen.contains("7 items, 1 weak") and screen.contains("7 items, 6 requirements")
  expect player.press("s").contains("Sweep the floor  (weak)  (after Switch on the lights)")
}

test "a short round asks for the stretch around the first weak item, until that isn't weak" {
  var player = Player.with_chain(months)
  player.press(two_slips + escape)
  opening = player.press("w")
  expect shows(opening, "item 1 of 7 They start the list. Then comes August. >")
  expect player.press(typing(months[..7])).contains("All in order!")
  expect player.weak_names() == ["March", "September"]
  expect player.press("w") == opening
  player.press(typing(months[..7]))
  expect player.weak_names() == ["September"]

  expect shows(player.press("w"), "item 1 of 7 They follow May. They end the list. >")
  player.expect_refusal("may", outside_round)
  screen = player.press("{typing(months[6..])}\t")
  expect screen.contains("6 in order, 1 left out")
  expect months.filter(month => screen.contains(month)) == months[5..]
  expect player.press(to_questions).contains("What comes just before June?")
  expect player.press("may\r").contains("Right: May.")
  expect shows(player.press("july\rjune\rw"), "They follow March. Then comes November.")
  expect player.press(typing(months[3..10])).contains("w weak")
  expect player.weak_names() == ["June"]
}

test "a short round matches names in the whole list, and accepts any valid order" {
  list = "Wake -> Wash -> Dress -> Eat -> Pack | Wash up -> Lock -> Walk -> Ride -> Work"
  var player = Player.with_list(list)
  player.press("\rwake\rwash\rdress\reat\rwash up\rlock\rwalk\rride\rwork\r\t{escape}")
  expect shows(player.press("w"), "They follow Wash. Then comes Work.")
  screen = player.expect_refusal("wash", outside_round, key: each("\r", "\t"))
  expect screen.contains("item 1 of 7")
  expect player.press("dress\reat\rwash up\rpack\rlock\rwalk\rride\r").contains("All in order!")
  expect player.press("wride\rdress\reat\rpack\rwash up\rlock\rwalk\r")
    .contains("6 in order, 1 misplaced")
  expect player.weak_names() == ["Ride"]
}

test "a short round that cuts through a group refuses the rest of that group" {
  group = "Open | Sweep | Mop | Dust | Wipe | Stock | Count | Polish | Water"
  var player = Player.with_list("{group} -> Prepare -> Cook")
  player.press("\ropen\rsweep\rmop\rdust\rstock\rcount\rpolish\rwater\rprepare\rcook\r\t{escape}")
  expect shows(player.press("w"), "They follow Sweep. Then comes Prepare.")
  player.expect_refusal("open", outside_round)
  expect player.press("water\rpolish\rcount\rstock\rwipe\rdust\rmop\r").contains("All in order!")
}

test "w is offered only if the list has weak items" {
  var player = Player.with_chain(months)
  screen = player.press(each("", "\r{typing(months)}"))
  expect not screen.contains("weak") and player.press("w") == screen
}

test "Up and Esc work in a short round, and Enter still starts the whole list" {
  var player = Player.with_chain(months)
  player.press(two_slips + escape)
  screen = player.press("wjanuary\rmay\r{up}")
  expect screen.contains("item 2 of 7") and not screen.contains("May")
  expect player.weak_names() == ["March", "September"]
  expect shows(player.press("w{typing(months[..7])}\r"), "item 1 of 12 >")
}

test "a short round of a short list asks for all of it" {
  var player = Player.with_chain(trees)
  player.press("\rash\t{escape}")
  expect shows(player.press("w"), "item 1 of 5 They start the list. They end the list. >")
}
