const steps: List<Text> = ["Unlock the door", "Turn off the alarm", "Turn on the lights", "Café"]

test "case, spacing and punctuation don't matter" {
  expect find(steps, each("  unlock  THE door ", "unlock the door!")) == :one(0)
  expect find(steps, "CAFE\u{301}") == :one(3)
}

test "a few words will do if only one item has them" {
  expect find(steps, each("alarm", "turn off")) == :one(1)
  expect find(steps, "turn") == :several
  expect find(steps, each("al", "window", "", "?")) == :nothing
}

test "one slip in a word is forgiven, and two aren't" {
  expect find(steps, each("alram", "alam", "allarm", "elarm", "trun off the alarn")) == :one(1)
  expect find(steps, "cafe") == :one(3)
  expect find(steps, "elarn") == :nothing
}

test "short words and numbers have to be exact" {
  expect find(["Henry IV", "Year 1066"], each("Henry V", "1067")) == :nothing
}

test "a whole name beats a longer one that contains it" {
  expect find(["Dark green", "Green"], each("green", "green.", "gren")) == :one(1)
}

test "a slip that could be either of two items is neither" {
  expect find(["June", "July"], "Jule") == :several
}

test "names that differ only in symbols are told apart" {
  names: List<Text> = ["C", "C++", "C#", "+"]
  item = each(0..4)
  expect find(names, names[item]) == :one(item)
}

test "a name typed in full finds that item" (names: List<Text>) {
  for name in names {
    expect find(names, name) is :one(item) and key(names[item]) == key(name)
  }
}
