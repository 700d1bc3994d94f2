// Makes every slip in turn, and sees if one of them gives the attempt.
pub fn is_one_slip(word: Str, attempt: Str) -> Bool {
  (right, typed) = (word.char_list(), attempt.char_list())
  both = right + typed
  if right.size < 4 or both.any(char => char.is_digit()) { return false }
  if both.all(char => "ivxl".contains("{char}")) { return false }
  for at in 0..=right.size {
    (head, tail) = (copy right[..at], copy right[at..])
    for char in typed {
      if head + [char] + tail == typed { return true }
      if tail.size >= 1 and head + [char] + tail[1..] == typed { return true }
    }

    if tail.size >= 1 and head + tail[1..] == typed { return true }
    if tail.size >= 2 and head + [tail[1], tail[0]] + tail[2..] == typed { return true }
  }

  false
}

fn spellings(letters: Str, size: Size) -> List<Text> {
  if size == 0 { return [""] }
  spellings(letters, size - 1).flat_map(start => letters.chars.map(letter => "{start}{letter}"))
}

test "exactly the words that are one slip away are forgiven" {
  letters = each("abé", "ivc", "xl1")
  attempts = spellings(letters, each(2..7))
  for word in spellings(letters, 3) + spellings(letters, 4) {
    for attempt in attempts { expect is_slip(word, attempt) == is_one_slip(word, attempt) }
  }
}
