// The follow-up questions.
import system { FakeDisk }
import ./player {
  Player, fits_several, has_to_come, neptune_first, shop_without_sweeping, to_questions, to_shop,
  unknown,
}

with Fs, Disk, FileInfo, FileControl = FakeDisk.new()

test "the questions follow the review, and lead to another try" {
  var player = Player()
  expect player.press("{neptune_first}{to_questions}").contains("What comes just before Neptune?")
  screen = player.press("uranus\r")
  expect screen.contains("Right: Uranus.") and screen.contains("Uranus → ?")
  expect player.press("neptune\r").contains("2 of 2 answered")
  expect player.press("\rmercury\r").contains("item 2 of 8")
}

test "a miss shows the answer, which is gone when the question comes back" {
  var player = Player()
  miss = each("mars\r", "\t")
  expect player.press("{neptune_first}{to_questions}uranus\r{miss}").contains("Uranus → Neptune")
  screen = player.press("\r")
  expect screen.contains("just after Uranus?") and not screen.contains("Neptune")
  expect player.press("neptune\r").contains("That's all")
}

test "an answer that names no item isn't a miss" {
  var player = Player()
  player.press("{neptune_first}{to_questions}")
  expect player.expect_refusal("pluto", unknown).contains("? → Neptune")
}

test "an answer that fits several items isn't a miss" {
  var player = Player()
  player.press("{to_shop}\rsign\rdoor\ralarm\rlights\rtill\rsweep\rcoffee\r{to_questions}")
  expect player.expect_refusal("the", fits_several).contains("? → Flip the sign")
}

test "an answer from another valid order is right" {
  var player = Player()
  player.press("{to_shop}\rsign\rdoor\ralarm\rlights\rtill\rsweep\rcoffee\r{to_questions}")
  expect player.press("till\r").contains("Right. Start the coffee can go there too.")
}

test "a question says so if its answer has to be all that's between two items" {
  var player = Player()
  player.press("{to_shop}\rlights\rdoor\ralarm\rtill\rsweep\rcoffee\rsign\r{to_questions}")
  screen = player.press("alarm\rtill\r")
  expect player.press("coffee\r").contains("Not Start the coffee.")
  expect screen.contains("What comes directly between Turn off the alarm and Count the till?")
}

test "there are no questions about an item that can go anywhere" {
  var player = Player.with_list("a -> b\nc")
  expect player.press("\ra\rb\t{to_questions}").contains("nothing to ask")
}

test "an answer that can go there but needn't is refused, and the question stays" {
  var player = Player()
  player.press("{shop_without_sweeping}{to_questions}")
  for answer in ["coffee", "till"] {
    screen = player.expect_refusal(answer, has_to_come("before Sweep the floor"))
    expect screen.contains("just before Sweep the floor?") and screen.contains("0 of 3 answered")
  }

  expect player.press("lights\r").contains("Right: Switch on the lights.")
}

test "a wrong answer sends its question to the back, and a refused one doesn't" {
  var player = Player()
  player.press("{shop_without_sweeping}{to_questions}")
  expect player.press("lights\r").contains("just after Sweep the floor?")
  expect player.press("door\r").contains("Not Unlock the door.")
  player.press("\r")
  player.expect_refusal("coffee", has_to_come("after Switch on the lights"))
  screen = player.press("till\r")
  expect screen.contains("2 of 3 answered") and screen.contains("just after Sweep the floor?")
  expect player.press("sign\r").contains("3 of 3 answered")
}

test "Tab shows a right answer after a refusal, and clears it" {
  var player = Player()
  screen = player.press("{shop_without_sweeping}{to_questions}coffee\r\t")
  expect screen.contains("Switch on the lights → Sweep the floor") and not screen.contains("Not ")
  next = player.press("\r")
  expect next.contains("just after Sweep the floor?")
  expect not next.contains("can go there") and not next.contains("coffee")
}

test "an item that can go anywhere answers no question" {
  var player = Player.with_list("Wash -> Rinse -> Dry\nHum")
  player.press("\rhum\rwash\rdry\r\t{to_questions}")
  player.expect_refusal("hum", has_to_come("before Rinse"))
  player.press("wash\r")
  player.expect_refusal("hum", has_to_come("after Rinse"))
  screen = player.press("dry\rhum\r")
  expect screen.contains("directly between Wash and Dry?") and screen.contains("Not Hum.")
}
