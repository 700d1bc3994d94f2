// Which item is entered for what's typed, and what's refused.
import system { FakeDisk }
import ./player {
  Player, already_said, escape, fits_several, outside_round, shows, to_questions, to_shop, unknown,
  up,
}

with Fs, Disk, FileInfo, FileControl = FakeDisk.new()

const shop_day = "Unlock the door -> Switch on the lights -> Count the till -> Empty the till"
  + " -> Switch off the lights -> Lock the door"

test "an entry that can't be taken is explained, and isn't counted" {
  (typed, refusal) =
    each(("window", unknown), ("the", fits_several), ("unlock", already_said("Unlock the door")))
  var player = Player()
  player.press("{to_shop}\rdoor\r\r")
  expect player.expect_refusal(typed, refusal, key: each("\r", "\t")).contains("item 2 of 7")
}

test "names that are nearly the same are each taken as typed" {
  list = "Henry VII -> Henry VIII -> C -> C++ -> C# -> Café -> Cafe"
  var player = Player.with_list(list)
  player.press("\rhenry viii\rhenry vii\rc#\rc++\rcafe\rcafé\r")
  expect player.app.screen is :recite(_, [1, 0, 4, 3, 6, 5])
}

test "a repeated word is taken for the only item that's left with it" {
  var player = Player.saying(shop_day)
  expect player.press("unlock\ron\rcount\rtill\rligths\rdoor\r").contains("All in order!")
}

test "an entry that's taken back counts as not said" {
  var player = Player.saying(shop_day)
  refused = player.expect_refusal("door", fits_several)
  expect shows(refused, "item 1 of 6 {fits_several}")
  expect player.press("unlock\rdoor\r").contains("2  Lock the door")
  expect player.press("{up}{up}door\r") == refused
}

test "what fits only items that were said is refused as the whole list has it" {
  var player = Player.saying(shop_day)
  player.press("unlock\r")
  player.expect_refusal("unlock", already_said("Unlock the door"))
  player.press("count\rempty\r")
  expect player.expect_refusal("till", fits_several).contains("item 4 of 6")
}

test "Tab takes the only item that's left, and an answer is matched against the whole list" {
  var player = Player.saying(shop_day)
  expect player.press("unlock\ron\rcount\rtill\t").contains("4 in order, 2 left out")
  player.press(to_questions)
  expect player.expect_refusal("lights", fits_several).contains("What comes")
}

test "a word is refused while it fits several of the rest" {
  var player = Player.saying("White wine -> Red wine -> Port wine")
  player.press("white\r")
  player.expect_refusal("wine", fits_several)
  expect player.press("red\rwine\r").contains("All in order!")
}

test "a word of an item that was said isn't taken as a slip for another's" {
  var player = Player.saying("Grind the coffee -> Melt the toffee -> Serve")
  player.press("grind\r")
  player.expect_refusal("coffee", already_said("Grind the coffee"))
  expect player.press("tofee\r").contains("2  Melt the toffee")
}

test "the items outside a short round count as not said" {
  list = """
    Open the door -> Lights -> Count the till -> Sweep -> Serve -> Empty the till -> Mop -> Alarm
      -> Lock the door
    """
  var player = Player.saying(list)
  player.press("open\rcount\rsweep\rserve\rempty\rmop\ralarm\rlock\r\t{escape}")
  expect shows(player.press("w"), "item 1 of 7 They start the list. Then comes Alarm. >")
  player.expect_refusal("door", fits_several)
  player.press("open\r")
  player.expect_refusal("door", outside_round)
  expect player.press("lights\rcount\rsweep\rserve\rtill\rmop\r").contains("All in order!")
}

test "a full name that's said again is refused, though it fits the only item that's left" {
  var player = Player.saying("Green -> Dark green")
  player.press("green\r")
  player.expect_refusal("green", already_said("Green"), key: each("\r", "\t"))
  expect player.press("dark\r").contains("All in order!")
}

test "part of a number isn't taken for the whole" {
  var player = Player.saying("Add 2.5 ml -> Take 1,000 mg -> Add 1/2 cup -> Meet at 10:30")
  for typed in ["add 5 ml", "add 25 ml", "take 1 mg", "2 cup", "meet at 30"] {
    player.expect_refusal(typed, unknown)
  }

  expect player.press("2.5\rtake mg\r1/2\r10:30\r").contains("All in order!")
}

test "a digit isn't forgiven as a slip" {
  var player = Player.saying("Open gate 1 -> Sweep -> Open gate 2")
  player.press("gate 1\r")
  for typed in ["gate1", "sweep1"] { player.expect_refusal(typed, unknown) }
  expect player.press("swep\rgtae 2\r").contains("All in order!")
}

test "one Roman numeral isn't a slip for another" {
  var player = Player.saying("Louis XVI -> Louis XVIII -> Henry VIII")
  player.press("louis xvi\r")
  for typed in ["louis xvii", "henry iii"] { player.expect_refusal(typed, unknown) }
  expect player.press("luois xviii\rhenry\r").contains("All in order!")
}

test "a name without its hyphen is that item, as an entry and as an answer" {
  var player = Player.saying("T-shirt -> Shirt -> Sweater -> Coat")
  expect player.press("tshirt\rshirt\rsweater\rcoat\r").contains("All in order!")
  expect player.press("\rshirt\rsweater\rcoat\r\t{to_questions}").contains("just after T-shirt?")
  screen = player.press("shirt\r")
  expect screen.contains("Right: Shirt.") and screen.contains("just before Shirt?")
  expect player.press("tshirt\r").contains("Right: T-shirt.")
}

test "a hyphen or an apostrophe can be left out, and a word's parts still match" {
  var player = Player.saying("Turn on Wi-Fi -> Take an X-ray -> Don’t stir")
  expect player.press(each("wifi\rxray\rdont stir\r", "wi fi\rray\rdon't\r"))
    .contains("All in order!")
}

test "a name that's said again with other punctuation is refused" {
  (list, first, second, name) = each(
    ("Wash hands. -> Glove up. -> Wash and dry hands.", "wash hands", "wash hands", "Wash hands."),
    ("St. John -> St. John the Baptist", "st john", "st john", "St. John"),
    ("Don’t stir -> Don’t stir again", "don't stir", "don't stir", "Don’t stir"),
    ("Green -> Dark green", "green", "green.", "Green"),
    ("Resign -> Re-sign", "resign", "resign", "Resign"),
  )
  var player = Player.saying(list)
  player.press("{first}\r")
  player.expect_refusal(second, already_said(name))
}

test "part of a said name, or one that another has whole, is still taken for what's left" {
  (list, keys) = each(
    ("Wash hands. -> Glove up. -> Wash and dry hands.", "wash hands\rglove\rhands\r"),
    ("Stop! -> Stop. -> Go", "stop!\rstop\rgo\r"),
  )
  var player = Player.saying(list)
  expect player.press(keys).contains("All in order!")
}

test "a number's sign can be left out, but its point can't" {
  var player = Player.saying("Chill to -5 -> Use No.5 -> Add .5 ml")
  player.expect_refusal("5", fits_several)
  player.expect_refusal("+5", unknown)
  expect player.press("chill 5\r").contains("1  Chill to -5")
  expect player.press("5\r").contains("2  Use No.5")
  player.expect_refusal("add 5", unknown)
  expect player.press(".5\r").contains("All in order!")
}

test "a number in words and a symbol can be wrong, but an item has no other name" {
  var player = Player.saying("Sixth floor -> Cut the 🔵 wire -> Switch on the lights")
  expect player.press("sixty\r🔴 wire\r").contains("item 3 of 3")
  player.expect_refusal("turn on the lights", unknown)
  expect player.press("lights\r").contains("All in order!")
}
