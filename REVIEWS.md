# Reviews

## 2027-01-08, of d8ffa93

I played the built program in a terminal, and tried:
- The ticket's shop and short round, keys sent in one burst, mouse clicks, and names with signs, numbers, accents and emoji.
- Files with odd arrows, `#`, titles, a byte order mark and circles. Lists reached by a link or a pipe, named twice, or with a name that isn't UTF-8.
- Progress that's cut short, empty, linked or deleted in use, each way of naming its folder, two runs at once, and edits between runs.
- Screens from 40 by 8 to 80 by 24. Chains of up to 5,000 items, and two stages of 500, open and grade a one-entry attempt in under a second.

I found no wrong grade of the entries that were taken, and no panic.

### Bugs

**1. A run that was left open erases the progress of an item that's been put back.**
- Input, all in one file:
  1. With `Wash -> Rinse -> Dry`, finish an attempt and quit.
  2. Edit it to `Wash -> Dry`. Start run A, and leave it at the menu.
  3. Put Rinse back. In run B, say "rinse", "wash", "dry". Its menu says "1 weak". Quit.
  4. In run A, say "wash", "dry". Then start a new run.
- Right: "3 items, 1 weak", since Rinse went wrong in the last attempt that asked for it (rules 10 and 11). NOTES.md also says that a run opened before an edit doesn't lose the progress of an item that the edit added.
- Seen: "3 items, 2 requirements", and no `w`. Rinse is gone from the saved file, and no run gave a warning.

**2. On a small screen, Tab doesn't show the answer.**
- Input: at 40 by 8, a size that README.md names, pick the sample "Opening the shop". Say "unlock", "lights", "till", "sweep", "coffee" and "sign", press Tab, and go on to the questions. Press Tab at the second, about what comes just after Turn off the alarm.
- Right: an answer, such as Switch on the lights (rule 7: "Tab shows one, so I can always finish a drill").
- Seen: `Turn off the alarm →     …` and "This one will come back.", with no part of the answer.
- The question can be lost too. The third reads "What comes directly between Unloc…" over `Unlock the door → ? →    …`, so its second item isn't on the screen.

**3. A word with a digit is forgiven as a slip, and enters an item with another number.**
- Input: with `Open gate 1 -> Sweep -> Open gate 2`, say "gate 1", "gate1" and "sweep".
- Right: "gate1" is refused. NOTES.md forgives a slip only in a word with no digits, and nobody means gate 2 by it.
- Seen: it's entered as Open gate 2, and the grade is "2 in order, 1 misplaced". Likewise, with `Open gate 1 -> Sweep`, "gate2" is taken for Open gate 1.

### For the owner to decide

These follow the written rules, but could hurt a user. I saw each one.
- **A name that's repeated without its punctuation is taken for another item.** With `Wash hands. -> Glove up. -> Wash and dry hands.`, a second "wash hands" enters Wash and dry hands., which is then misplaced. So does a second "don't stir" with `Don’t stir -> Don’t stir again`, where the file's apostrophe is a curly one. Rule 6 protects only the exact name. This goes with the open question in NOTES.md.
- **Part of a number matches the whole.** "add 5 ml" is taken for Add 2.5 ml, and "take 1 mg" for Take 1,000 mg.
- **A list with no arrows that the program knows teaches nothing, with no warning.** Wash, Rinse and Dry on three lines get "All in order!" when said backward. `Wash => Rinse => Dry` is one item, as it is with `⟶` or `➔`.
- **Some lines of items vanish.** `#FF0000 -> #00FF00` is a comment, and `Title: Mr or Ms -> First name -> Surname` is the title. And `Rinse #cold` is an item of its own, apart from Rinse.
- **Taking an item out for one attempt loses its progress.** Remove a weak item, finish an attempt and put it back, and it isn't weak. README.md says only that items keep their progress by name.

## 2027-01-08, a second review, of 09ddd43

I played the built program in a terminal, where the first review hadn't looked:
- 60 random lists with 400 random keys, entries, pastes and resizes each, and a screen of 1 by 1. Scrolling, and a study note taller than the screen.
- Names with hyphens, apostrophes, symbols and Roman numerals, and in other scripts. Files with bullets, numbered lines, quotes and other encodings.
- SIGHUP, SIGTERM, SIGKILL and a closed terminal at a grade, 100 kills during a stream of grades, and eight runs grading at once. Progress that's the wrong JSON, a folder, dated in the future or mended during a run.
- Chains of up to 2,000 items said backward. The longest is graded in 0.4 seconds, and skipping its animation takes 2.5.

I found one bug, and no panic or lost progress. I didn't retry the three above, since the code hasn't changed.

### Bugs

**1. A name typed without its hyphen is taken for another item, or isn't recognized.**
- Input: with `T-shirt -> Shirt -> Sweater -> Coat`, say "tshirt" and "shirt". Clear the prompt, say "sweater" and "coat", and press Tab. In the questions, answer "shirt", and then "tshirt" to "What comes just before Shirt?".
- Right: "tshirt" is T-shirt, as it is with `T-shirt -> Coat`, or at worst is refused as fitting two items. It has T-shirt's letters exactly, and needs a slip to be Shirt. NOTES.md says that punctuation other than a sign "matters only in choosing among the items that fit".
- Seen: "tshirt" is entered as Shirt, and "shirt" gets "You've already said Shirt." T-shirt is graded as left out, and becomes weak. The right answer to the question is marked wrong: "Not Shirt. This one will come back."
- Against the same rule, "wifi" and "turn on wifi" get "That isn't on this list." for Turn on Wi-Fi. So do "xray" for Take an X-ray, and "dont stir" for Don't stir.

### For the owner to decide

These follow the written rules, but could hurt a user. I saw each one.
- **The last verdict can give away the next answer.** In the planets, leave out Saturn and Neptune, and answer "jupiter" and "uranus". "What comes just after Saturn?" then appears with "Right: Uranus." below it.
- **Numbering or punctuating the lines splits an item in two, with no warning.** With the lines `1. Wash -> Rinse` and `2. Rinse -> Dry`, saying "wash", "rinse" and "dry" and pressing Tab gets "3 in order, 1 left out". So does "dry", "wash" and "rinse". Bullets and a closing `;` split Rinse too.
- **A wrong symbol is ignored.** With `Dial -> Press "#"`, "dial" and "press *" get "All in order!". With `Cut the 🔴 wire -> Test -> Cut the 🔵 wire`, so do "🔴 wire", "test" and "🔴 wire". With `T-10 check fuel -> Launch -> T+10 roll`, a second "T-10" enters T+10 roll.
- **A wrong number is forgiven if it isn't in digits.** With `Louis XVI -> Louis XVIII -> Charles X`, saying "Louis XVII" in the middle gets "All in order!". Likewise 第二阶段 (stage two) is taken for 第一阶段 (stage one).
- **A short round can't be known from the requirements if it cuts through an unordered group.** With `Open | Sweep | Mop | Dust | Wipe | Stock | Count | Polish | Water -> Prepare -> Cook` and Wipe weak, it says "They follow Sweep. Then comes Prepare." "open" can go there, but is refused as outside the round.
- **Quotes protect a `#`, but not a `|` or an arrow.** `Run "ls | wc" -> Type "p->next"` loads as four items.
- **Lists with no title can look the same in the menu.** At 80 columns, opening.txt and closing.txt, named by a long path, are both `Documents/training/front-of-house/daily-proced…`.
