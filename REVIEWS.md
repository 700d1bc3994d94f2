# Reviews

## 2027-01-08, of d8ffa93

I played the built program in a terminal, and tried:
- The ticket's shop and short round, keys sent in one burst, mouse clicks, and names with signs, numbers, accents and emoji.
- Files with odd arrows, `#`, titles, a byte order mark and circles. Lists reached by a link or a pipe, named twice, or with a name that isn't UTF-8.
- Progress that's cut short, empty, linked or deleted in use, each way of naming its folder, two runs at once, and edits between runs.
- Screens from 40 by 8 to 80 by 24. Chains of up to 5,000 items, and two stages of 500, open and grade a one-entry attempt in under a second.

I found no wrong grade of the entries that were taken, and no panic.

### Bugs

**1. A run that was left open erases the progress of an item that's been put back.**
- Input, all in one file:
  1. With `Wash -> Rinse -> Dry`, finish an attempt and quit.
  2. Edit it to `Wash -> Dry`. Start run A, and leave it at the menu.
  3. Put Rinse back. In run B, say "rinse", "wash", "dry". Its menu says "1 weak". Quit.
  4. In run A, say "wash", "dry". Then start a new run.
- Right: "3 items, 1 weak", since Rinse went wrong in the last attempt that asked for it (rules 10 and 11). NOTES.md also says that a run opened before an edit doesn't lose the progress of an item that the edit added.
- Seen: "3 items, 2 requirements", and no `w`. Rinse is gone from the saved file, and no run gave a warning.

**2. On a small screen, Tab doesn't show the answer.**
- Input: at 40 by 8, a size that README.md names, pick the sample "Opening the shop". Say "unlock", "lights", "till", "sweep", "coffee" and "sign", press Tab, and go on to the questions. Press Tab at the second, about what comes just after Turn off the alarm.
- Right: an answer, such as Switch on the lights (rule 7: "Tab shows one, so I can always finish a drill").
- Seen: `Turn off the alarm →     …` and "This one will come back.", with no part of the answer.
- The question can be lost too. The third reads "What comes directly between Unloc…" over `Unlock the door → ? →    …`, so its second item isn't on the screen.

**3. A word with a digit is forgiven as a slip, and enters an item with another number.**
- Input: with `Open gate 1 -> Sweep -> Open gate 2`, say "gate 1", "gate1" and "sweep".
- Right: "gate1" is refused. NOTES.md forgives a slip only in a word with no digits, and nobody means gate 2 by it.
- Seen: it's entered as Open gate 2, and the grade is "2 in order, 1 misplaced". Likewise, with `Open gate 1 -> Sweep`, "gate2" is taken for Open gate 1.

### For the owner to decide

These follow the written rules, but could hurt a user. I saw each one.
- **A name that's repeated without its punctuation is taken for another item.** With `Wash hands. -> Glove up. -> Wash and dry hands.`, a second "wash hands" enters Wash and dry hands., which is then misplaced. So does a second "don't stir" with `Don’t stir -> Don’t stir again`, where the file's apostrophe is a curly one. Rule 6 protects only the exact name. This goes with the open question in NOTES.md.
- **Part of a number matches the whole.** "add 5 ml" is taken for Add 2.5 ml, and "take 1 mg" for Take 1,000 mg.
- **A list with no arrows that the program knows teaches nothing, with no warning.** Wash, Rinse and Dry on three lines get "All in order!" when said backward. `Wash => Rinse => Dry` is one item, as it is with `⟶` or `➔`.
- **Some lines of items vanish.** `#FF0000 -> #00FF00` is a comment, and `Title: Mr or Ms -> First name -> Surname` is the title. And `Rinse #cold` is an item of its own, apart from Rinse.
- **Taking an item out for one attempt loses its progress.** Remove a weak item, finish an attempt and put it back, and it isn't weak. README.md says only that items keep their progress by name.
