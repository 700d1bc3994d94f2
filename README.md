# Say Them in Order

A terminal trainer for lists whose order matters. You type the items from memory, the fewest entries that would have to move step out of line, and then it asks what comes before, after and between those.

    7 in order, 1 misplaced

    1        ↓ Neptune  (belongs after Uranus)
    2  │ Mercury
    3  │ Venus
    4  │ Earth

## Running it

    stet build
    tmp/main                         # offers the planets, the rainbow and a shop
    tmp/main src/samples/shop.txt    # or name one or more lists of your own

The last row always shows the keys. Pick a list and press Enter, or `s` to study it first. Type each item and Enter. Up takes an entry back, Tab stops when you can't remember more, and Esc returns to the lists, where `q` quits.

A word or two will do if only one item that you haven't said yet has them. So once you've said Unlock the door, "door" is enough for Lock the door. A slip of one letter is forgiven, unless an item that you've said has those words exactly. A name that's typed in full is always that item, even if you've said it. An entry that you take back counts as not said, and so do the items outside a short round. Answers to questions are matched against the whole list.

Numbers have to be exact. Digits that are joined directly by `.`, `,`, `/` or `:` are one word, so type 2.5 or 10:30 as it's written, or leave it out. No slip is forgiven if your word or the name's has a digit, or if both have only the letters I, V, X and L.

You can leave out a hyphen or an apostrophe that's between two letters, so Turn on Wi-Fi has the word "wifi", as well as "wi" and "fi". An entry that differs from a whole name only by those, by quotation marks, or by any of `.,;:!?` outside a number, is never taken as part of a longer name, even once you've said the item. This and the rule for numbers apply to answers too.

A question wants a neighbor that the list requires to be on that side. An item that merely can go there is refused, and isn't a miss. Tab shows a right answer.

On a screen of 40 by 8 or larger, you can always read the question, each item that it names, and the answer once it's given away. The prompt and any refusal stay in sight. A name of up to 25 columns is whole there, and a longer one loses its end if there's no room.

## Weak items and short rounds

An item that you misplace or leave out is weak until it's been in order in two successive graded attempts that asked for it. Drill answers, replays, and attempts that are abandoned or have no entries don't count. The menu has each list's count, and the study screen marks them "(weak)".

If a list has weak items, `w` starts a short round, from the menu or wherever Enter offers another try. It asks for seven consecutive items of the study order, from two places before the first weak one, slid to fit the list. A list of seven or fewer is asked whole. You're shown the items on either side, and one from outside the stretch is refused, which isn't a mistake. The grade has just the stretch, but the questions and their answers can name any item.

## Your progress

It's saved before each grade appears, in `$XDG_STATE_HOME/say-them`, or else in `~/.local/state/say-them`. **To start afresh, delete that folder.** Each list has one JSON file there, which begins with the list's path or the sample's name, so you can also delete just one. Your list files are never written.

A file keeps its progress however you write its path, but not if you move or copy it. When you edit it, items keep their progress by name. One that you take out isn't counted or asked, and has its progress again when you put it back. Two runs can be open at once.

If a list's progress is damaged, or can't be read or written, the menu and the grade say that progress isn't being saved, and weak items last for that run. A file that couldn't be read is left as it is, until you mend or delete it. Each counted grade tries again, and if that works, the run's earlier grades of that list are saved too.

## Writing a list

    title: Making tea

    # Items joined by | can come in any order among themselves.
    Boil the water | Warm the pot -> Add the leaves -> Pour
      -> Wait -> Drink

    Fetch a cup -> Drink
    Hum a tune

`A -> B` says that A comes somewhere before B. An arrow is `→`, or `>` directly after one or more hyphens, en dashes or em dashes, as in `-->` or `—>`. So a name that ends in a dash needs a space before its arrow, as in `A- -> B+`. A line that starts with an arrow carries on from the one above. An item that no arrow touches can go anywhere. A name is the same item wherever it appears, whatever its case and spacing, and any invisible characters in it. The title is optional.

A likely slip is rejected: the program names the file and its first bad line, and exits with 1. The text of a title or a comment may hold arrows and `#` freely.
- A comment needs a line of its own. A line of items can't have a `#` with a space or tab before it, and a space, a tab or the line's end after it. A name can have one in quotes, as in `Press "#" to confirm`, and `C#` and `Gate #2` are fine.
- A line can't start with `#` directly followed by a digit, 0 to 9, so a comment needs a space there, as in `# 1`. Every other line that starts with `#` is a comment.
- Only one line can start with `title:`, in any case. A second is reported along with the first one's line.

A file that has items but no requirements is rejected too, if nothing else is wrong with it, since every order would be right.

If the requirements form a circle, the program shows it and exits with 1:

    say-them: hens.txt: its requirements form a circle, so no order can meet them

      ╭─> Egg
      │    │ must come before (line 1)
      │   Hen
      │    │ must come before (line 2)
      ╰────╯

## Limits

- A number in words or in another script can be forgiven as a slip, as "sixty" is for "sixth", or 第二阶段 for 第一阶段.
- A wrong symbol that isn't a sign can be ignored, so "🔴 wire" can enter Cut the 🔵 wire. Signs are those such as `+`, `-`, `#`, `%` and `$`.
- Numbering, bullets and unknown arrows become part of a name. So `2. Rinse` isn't the item `Rinse`, and `Wash => Rinse` is one item.
- Quotes don't protect `|` or an arrow, so `Run "ls | wc"` is two items.

## What's proved

The proofs begin once a file has been read into items and requirements, and end before anything is drawn. They're about calls that return, so they don't rule out a panic. Which key does what, and what the screen shows, are only tested.

"Checked" means that the rule is checked on every call. A search proposes the answer, and a proved check confirms it or panics. That the searches always pass is only tested.

**Lists**
- A list is rejected for a circle exactly when no order can satisfy it.
- Each step of that circle is one of the list's requirements. (Checked.)
- Every list that's accepted puts some item before another.

**Names**
- A name that's typed in full is never taken for another item, however near the other names are, and is recognized even if you've already said it. That case, spacing and invisible characters are ignored in this, and that symbols and accents aren't, is only tested.
- An entry that's a whole name but for its punctuation is never taken for a longer name, whatever you've said. Which punctuation that is, which names are longer, and that the entry is recognized, are only tested.
- An entry that isn't a name in full is matched to an item that you haven't said exactly when it fits that one better than the rest of those. The exception is a fit that needs a slip, when an item that you've said fits without one. How well words fit a name, and what's a slip, are only tested.
- Leaving out the items that you've said never loses or changes an entry that would be taken with them left in. Answers are matched against the whole list.
- Enter adds just the item that what you typed was matched to, never one that was already said or is outside the round, and adds nothing if it's refused. The last entry brings a grade of exactly those entries, and so does stopping early, unless what's still typed is refused. Taking one back removes just the last.

**Grades** (all checked)
- An attempt is accepted exactly when it has every item and meets every requirement. A short round is accepted exactly when the whole list would be, with the entries in the stretch's place.
- No valid order can be reached by moving fewer entries than were blamed. The counts are those of the entries that were blamed and the items that were left out.
- Exactly those items have a fault. One that's too early or too late names an entry that stays, and that it was on the wrong side of.
- The corrected order has every item that was asked for once, makes the whole list valid in their place, and leaves the entries that weren't blamed in the order that they were typed.

**Weak items and short rounds**
- An item is weak exactly when one of its last two recorded attempts went wrong. Recording a grade makes it the last attempt of each item that it asked for, and leaves the list's other items alone. That each grade does get recorded, for the right list alone, is only tested. So is keeping it through saving, loading, an edit of the list and a second run.
- Nothing but entering an item or stopping early changes a run's progress, and a grade with no entries changes and saves nothing.
- Before a grade with entries is shown, either a save has succeeded or its failure has been noted. That the save holds the grade, and that a failure brings the warning, are only tested.
- There's a short round exactly when an item is weak. It's the stretch of the study order that's described above, and has the first weak item in it.

**The animation**
- It starts with the entries as they were typed, a row with no fault never steps out, and once it has settled the rows are in the corrected order. It can't keep moving forever: it pauses after the rows step out, and settles after they walk to their places.

**Questions**
- An answer is marked wrong exactly when no valid order has it in that place, right next to the items that the question names. Any other is marked right if every valid order has it on that side of each of them, and is refused if not. A question leaves the queue only when it's answered right.
- Each question has a right answer ready for Tab, and the question or that answer names an item that went wrong.
- For each item that went wrong, there's a question about what's just before it if anything must precede it, and about what's just after it if anything must follow. If it has to be between its two neighbors in the corrected order, that's asked too.
- The questions are those for the grade that you were just shown. What's judged is the item that your answer was matched to, and an answer that's refused leaves the questions as they were.

## What's only tested

- **Reading a file.** Drawn lists are written in the ways that the format allows, and have to read back with the same items and requirements, or with a circle that has the file's own names and line numbers. The way that arrows are drawn and invisible characters have to make no difference. Control characters have to be reported, and so does each likely slip, wherever it's put.
- **Partial names and slips,** against a plain model, on names that are nearly the same, with any of them already said. Signs and punctuation mustn't lead a word to the wrong item. A drawn number has to find just the item that has that very number, and a whole name its own item, however either is punctuated.
- **Which refusal you're shown,** by examples.
- **The search for the entries to blame,** on every way that up to six entries can clash, on drawn lists of up to 120 items with branches, and on three lists of 1,000.
- **Which circle is shown, and who is blamed in a tie,** against plain models.
- **The screens.** Drawn games of five items are played by their keys. The counts, marks, notes and questions are read off the screen, and judged by trying every order. The prompt, a refusal, and each question's items and answer have to be in sight with drawn names, on screens as small as 40 by 8, and a long list has to scroll to a row that's out of line.
- **Saved progress.** Drawn attempts by up to three runs on a failing disk, with the list edited between them, have to leave the weak items that their whole history gives. On a simulated machine, the program is killed, loses power and meets disk faults as it saves, and a grade that it showed with no warning has to be kept. Paths and damaged files are tried by examples.
- **The other keys, and starting and stopping,** mostly by examples. test/run.stet plays three lists of 1,000 items through the built program, and kills it between short rounds of a fourth.
