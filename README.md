# Say Them in Order

This is a terminal program for learning lists whose order matters, such as the planets or the steps for opening a shop. You type the items from memory. It shows you the fewest entries that would have to move, and then asks what comes before, after and between those.

## A first try

From this folder, build the program, write a short list and open it:

    stet build
    echo 'Boil the water -> Add the leaves -> Pour -> Drink' > tmp/tea.txt
    tmp/main tmp/tea.txt

Press Enter to start. Type `drink`, `boil`, `leaves` and `pour`, with Enter after each. The grade appears as soon as the last item is in. Drink came far too early, which is one mistake, so it alone steps out of line:

    3 in order, 1 misplaced

    1        ↓ Drink  (belongs after Pour)
    2  │ Boil the water
    3  │ Add the leaves
    4  │ Pour

Press Enter, and Drink walks to its place. Once it's there, press Enter for the questions:

    0 of 2 answered

    What comes just before Drink?

        ? → Drink

    > a name, or a word of it, and Enter

Answer `pour`, and then answer `drink` to the second question. Press Esc to return to the menu, and `q` to quit.

## Running it

Name one or more list files after `tmp/main`. If you name none, it offers three samples: the planets, the rainbow and a shop. The last row of the screen always shows the keys.

- **At the menu,** pick a list with the arrow keys. Press Enter to say it, or `s` to study it first.
- **While you say a list,** type each item, or a word or two of it, and press Enter. An entry that's unknown, fits several items or was already said is refused, and isn't a mistake. Up takes an entry back, Tab stops when you can't remember more, and Esc returns to the menu.
- **At a question,** name a neighbor that the list requires to be on that side. An item that merely can go there is refused, and isn't a miss. Tab shows a right answer.

## Writing a list

A list is a text file, such as this one:

    title: Making tea

    # Items joined by | can come in any order among themselves.
    Boil the water | Warm the pot -> Add the leaves -> Pour
      -> Wait -> Drink

    Fetch a cup -> Drink
    Hum a tune

`A -> B` is a requirement, which says that A comes somewhere before B. Every order that meets the requirements is accepted. A line that starts with an arrow carries on from the one above, and an item that no arrow touches can go anywhere. A name is the same item wherever it appears, whatever its case and spacing, and any invisible characters in it. The title is optional.

If the requirements form a circle, the program shows it and exits with 1:

    say-them: hens.txt: its requirements form a circle, so no order can meet them

      ╭─> Egg
      │    │ must come before (line 1)
      │   Hen
      │    │ must come before (line 2)
      ╰────╯

## Weak items and short rounds

An item that you misplace or leave out is weak until it's been in order in two successive graded attempts that asked for it. Drill answers, replays, and attempts that are abandoned or have no entries don't count. The menu has each list's count, and the study screen marks them "(weak)".

If a list has weak items, `w` starts a short round, from the menu or wherever Enter offers another try. It asks for seven consecutive items of the study order, from two places before the first weak one, slid to fit the list. A list of seven or fewer is asked whole. You're shown the items on either side, and one from outside the stretch is refused, which isn't a mistake. The grade has just the stretch, but the questions and their answers can name any item.

## Your progress

It's saved before each grade appears, in `$XDG_STATE_HOME/say-them`, or else in `~/.local/state/say-them`. **To start afresh, delete that folder.** Each list has one JSON file there, which begins with the list's path or the sample's name, so you can also delete just one. Your list files are never written.

A file keeps its progress however you write its path, but not if you move or copy it. When you edit it, items keep their progress by name. One that you take out isn't counted or asked, and has its progress again when you put it back. Two runs can be open at once.

If a list's progress is damaged, or can't be read or written, the menu and the grade say that progress isn't being saved, and weak items last for that run. A file that couldn't be read is left as it is, until you mend or delete it. Each counted grade tries again, and if that works, the run's earlier grades of that list are saved too.

## Fine points

### How what you type is matched

A word or two will do if only one item that you haven't said yet has them. So once you've said Unlock the door, "door" is enough for Lock the door. A slip of one letter is forgiven, unless an item that you've said has those words exactly. A name that's typed in full is always that item, even if you've said it. An entry that you take back counts as not said, and so do the items outside a short round. Answers to questions are matched against the whole list.

Numbers have to be exact. Digits that are joined directly by `.`, `,`, `/` or `:` are one word, so type 2.5 or 10:30 as it's written, or leave it out. No slip is forgiven if your word or the name's has a digit, or if both have only the letters I, V, X and L.

You can leave out a hyphen or an apostrophe that's between two letters, so Turn on Wi-Fi has the word "wifi", as well as "wi" and "fi". An entry that differs from a whole name only by those, by quotation marks, or by any of `.,;:!?` outside a number, is never taken as part of a longer name, even once you've said the item. This and the rule for numbers apply to answers too.

### What a list file can hold

An arrow is `→`, or `>` directly after one or more hyphens, en dashes or em dashes, as in `-->` or `—>`. So a name that ends in a dash needs a space before its arrow, as in `A- -> B+`.

A likely mistake is rejected: the program names the file and its first bad line, and exits with 1. The text of a title or a comment may hold arrows and `#` freely.
- A comment needs a line of its own. A line of items can't have a `#` with a space or tab before it, and a space, a tab or the line's end after it. A name can have one in quotes, as in `Press "#" to confirm`, and `C#` and `Gate #2` are fine.
- A line can't start with `#` directly followed by a digit, 0 to 9, so a comment needs a space there, as in `# 1`. Every other line that starts with `#` is a comment.
- Only one line can start with `title:`, in any case. A second is reported along with the first one's line.

A file that has items but no requirements is rejected too, if nothing else is wrong with it, since every order would be right.

### Small screens

On a screen of 40 by 8 or larger, you can always read the question, each item that it names, and the answer once it's given away. The prompt and any refusal stay in sight. A name of up to 25 columns is whole there, and a longer one loses its end if there's no room.

## Limits

- An item has one name, so "turn on the lights" isn't Switch on the lights.
- A sign can be left out, so "5" can enter -5. Signs are those such as `+`, `-`, `#`, `%` and `$`.
- A wrong symbol that isn't a sign can be ignored, so "🔴 wire" can enter Cut the 🔵 wire.
- A number in words or in another script can be forgiven as a slip, as "sixty" is for "sixth", or 第二阶段 for 第一阶段.
- Numbering, bullets and unknown arrows become part of a name. So `2. Rinse` isn't the item `Rinse`, and `Wash => Rinse` is one item.
- Quotes don't protect `|` or an arrow, so `Run "ls | wc"` is two items.
- A line such as `#FF0000 -> #00FF00` is a comment.
- A short round that cuts through an unordered group refuses items that could go there.
- The last "Right" can give away the next answer.
- Lists with long paths can look alike in the menu, unless they have titles.
- A chain of 10,000 items takes a second or two to open, and longer ones slow down sharply.

## What's proved

`stet prove` proves these rules. They begin once a file has been read into items and requirements, and end before anything is drawn. They're about calls that return, so they don't rule out a panic.

- **Lists.** A list is rejected for a circle exactly when no order can satisfy it, and every accepted list puts some item before another.
- **Names.** A name that's typed in full is always that item, and one that differs only in punctuation is never taken for a longer name. Any other entry is taken only for the item that it fits best of those that you haven't said. No item is entered twice, or from outside the round. What counts as the same name, as punctuation, as longer and as a better fit is only tested.
- **Weak items.** An item is weak exactly when one of its last two recorded attempts went wrong, and a short round is the stretch that's described above. That each grade does get recorded, for the right list alone, is only tested.
- **Saving.** Before a grade with entries is shown, either a save has succeeded or its failure has been noted. That the save holds the grade, and that a failure brings the warning, are only tested.
- **The animation.** It starts with the entries as they were typed, never steps a faultless row out, and settles in the corrected order.
- **Questions.** An item that went wrong is asked about on each side where it has a requirement. Every question has a right answer for Tab, and the question or that answer names such an item. An answer is wrong exactly when no valid order has it in that place. Any other is right if every valid order has it on that side, and is refused if not.

These rules are checked on every call. A search proposes the answer, and a proved check confirms it or panics. That the searches always pass is only tested.

- **Grades.** An attempt is accepted exactly when it has every item and meets every requirement, with a short round's entries put in the stretch's place. No valid order can be reached by moving fewer entries than were blamed. The corrected order is valid, and keeps the other entries in the order that they were typed.
- **Circles.** Each step of a circle is one of the list's requirements.

## What's only tested

`stet test --scripts` runs the tests.

- **Reading a file.** Drawn lists are written in the ways that the format allows, and have to read back with the same items and requirements, or with a circle that has the file's own names and line numbers. The way that arrows are drawn and invisible characters have to make no difference. Control characters have to be reported, and so does each likely mistake, wherever it's put.
- **Partial names and slips** are compared with a plain model, on names that are nearly the same, with any of them already said. Signs and punctuation mustn't lead a word to the wrong item. A drawn number has to find just the item that has that very number, and a whole name its own item, however either is punctuated.
- **Which refusal you're shown** is tried by examples.
- **The search for the entries to blame** is tried on every way that up to six entries can clash, on drawn lists of up to 120 items with branches, and on three lists of 1,000.
- **Which circle is shown, and who is blamed in a tie,** are compared with plain models.
- **The screens.** Drawn games of five items are played by their keys. The counts, marks, notes and questions are read off the screen, and judged by trying every order. The prompt, a refusal, and each question's items and answer have to be in sight with drawn names, on screens as small as 40 by 8, and a long list has to scroll to a row that's out of line.
- **Saved progress.** Drawn attempts by up to three runs on a failing disk, with the list edited between them, have to leave the weak items that their whole history gives. On a simulated machine, the program is killed, loses power and meets disk faults as it saves, and a grade that it showed with no warning has to be kept. Paths and damaged files are tried by examples.
- **The other keys, and starting and stopping,** are tried mostly by examples. test/run.stet plays three lists of 1,000 items through the built program, and kills it between short rounds of a fourth.
