fn stated(text: Str) -> Text {
  deck = parse(text, "")
  deck.precedence.stated.map(each => "{deck.names[each.first]}<{deck.names[each.second]}").join(" ")
}

fn complaint(text: Str) -> Text {
  _ = parse(text, "") catch problem { return problem.explain() }
  "accepted"
}

test "arrows make a chain, which can go on over several lines" {
  expect stated(each("a -> b -> c", "a→b→c", "a\n-> b\n# note\n\n  -> c")) == "a<b b<c"
}

test "a line with no leading arrow starts again" { expect stated("a -> b\nc -> d") == "a<b c<d" }

test "the items in a group are free among themselves" {
  expect stated("a -> b | c -> d") == "a<b a<c b<d c<d"
}

test "an item needs no requirement" {
  expect parse("a -> b\nRinse, then dry", "").names == ["a", "b", "Rinse, then dry"]
}

test "a name keeps its first spelling, whatever its case and spacing later" {
  expect stated("a -> Deep  Red\ndeep\tred -> b") == "a<Deep Red Deep Red<b"
}

test "a file from Windows is read the same" {
  expect stated("\u{feff}# note\r\na -> b\r\n") == "a<b"
}

test "the title is optional" {
  expect parse("Title: Tea: a guide\na", "tea.txt").title == "Tea: a guide"
  expect parse(each("a", "title:\na"), "tea.txt").title == "tea.txt"
}

test "a missing item is reported with its line" {
  expect parse("# note\n" + each("a ->", "-> a", "a -> -> b", "a | -> b"), "") fails :missing_item(
    2
  )
  expect parse(each("", "title: Nothing\n# note"), "") fails :no_items
}

test "a circle is drawn with the lines that make it" {
  expected = """
    its requirements form a circle, so no order can meet them

      ╭─> Egg
      │    │ must come before (line 1)
      │   Chick
      │    │ must come before (line 2)
      │   Hen
      │    │ must come before (line 4)
      ╰────╯
    """
  expect complaint("Nest -> Egg -> Chick\n-> Hen -> Soup\n\nhen -> egg") == expected
}

test "an item that's repeated in a chain makes a circle" {
  expect parse("a -> A", "") fails :circle([Link { name: "a", line: 1 }])
}

test "any mix of the format's marks is read or refused" (choices: List<u8>) {
  pieces = ["a", "B", "b", "é", " ", "->", "→", "|", "\n", "#", "title:"]
  _ = complaint(choices.map(choice => pieces[choice % pieces.size]).join(""))
}
