# Notes

## Rules that must always hold
1. Any order that meets my requirements is accepted, and no other order is.
2. I'm never blamed for more entries than have to move, in a whole list or a short round. One item far too early is one mistake.
3. The corrected order has every item that was asked for once, meets every requirement, and moves only the entries that were blamed.
4. A list is rejected for a circle exactly when no order could satisfy it, and the circle that I'm shown is made of my own requirements.
5. The follow-up questions are about the items that I got wrong, and an answer that some valid order bears out is never marked wrong. Such an answer is marked right only if the requirements also put it on that side of each item that the question names. No other answer is marked right.
6. A name that I type in full is never taken for another item.
7. Every question has a right answer, and Tab shows one, so I can always finish a drill.
8. However I draw my arrows, in the ways allowed, I get the same items and requirements.
9. A short round accepts exactly those orders that would make the whole list valid if put in the stretch's place.
10. An item is weak exactly when I got it wrong in one of the last two counted attempts that asked for it, whatever edits and other runs came between.
11. However the program is stopped, no grade that I've seen is lost without a warning.
12. My list files are never written, and saved progress that couldn't be read is never overwritten.
13. No item is entered twice in one attempt.
14. Whatever would be taken as an entry if it were matched against the whole list is taken, and for the same item, at any point in an attempt.
15. What I type with a number in digits is never taken for an item that lacks those very digits, with the same marks, as in 2.5, .5 or 10:30. A sign isn't one of those marks, and can be left out.

## Other rules
These are the ones that neither SPEC.md nor README.md gives.

### Matching
- An answer that's unknown or fits several items is refused, and isn't a miss. Each kind of refusal has its own message, and leaves what was typed, and any question, as they were.
- If an entry isn't matched to an item that I haven't said, the refusal is the one that the whole list gives. So with Green said, "gren" gets "You've already said Green.", although it fits both Dark green and Light green.
- Words have to be typed in the name's order.
- A slip is forgiven only in a word of four or more letters. That includes one whose hyphens or apostrophes I left out, unless the slip would turn one of its parts into another Roman numeral, as "xvii" would for XVI's. A longer dash isn't a hyphen.
- A point that starts a number is part of it, so .5 isn't 5. One that follows a word or another point isn't, as in No.5.
- A sign, as in C#, A+, $5 or -5, counts as a word, so one that's typed has to be in the name. Among the items that fit, one that has other punctuation as it was typed wins.
- An entry that differs from a name only in punctuation always fits that item, so "n!" is n, and not n! (factorial). A space can stand for such punctuation, as in "wi fi". If it leaves other words, as "usa" does for U.S.A. or "wi-fi" for Wifi, it fits only as well as a slip does.
- A name is longer than an entry if it has another word, or a symbol that stands alone. So once Stop! is said, "stop" can still enter (Stop).

### Grades and short rounds
- When I stop early, what's still typed counts as an entry. If that's refused, the attempt goes on.
- If several sets of entries are equally small, as when two neighbors are swapped, the tie blames the item that came too early.
- Items that are left out are counted apart from the misplaced ones, and are drilled too. Requirements carry through them: with A before B before C, saying just C and A has one misplaced.
- "Belongs after" and "belongs before" name the farthest entry that stays and that the item has to pass.
- The study screen doesn't offer `w`.
- A short round of a whole list says both that it starts the list and that it ends it. A round's rows are numbered from 1.

### Questions
- A question that's missed or given up comes back after the others, until it's answered.
- "Directly between" asks for the only item between the two, in some valid order. It's always asked if an item that went wrong has to be between its two neighbors in the corrected order.
- There are no questions about an item that has no requirements.
- When a question is short of rows, its chain goes first, then the last "Right", then the count, and then the end of a long refusal. An answer that's given away with no room for its chain follows "Answer:".

### List files
- A file is rejected if it isn't UTF-8, has no items, or has a control character other than a tab within a line. Lines end in LF or CR LF. If any file is rejected, the program doesn't start.
- Of several circles, the one shown is the shortest through the first requirement that closes any.
- An arrow can mix its dashes, and its hyphens can be typeset or no-break ones. `→` takes no dashes, so `A-→B` has the item A-.
- Invisible characters are ignored in an arrow and next to a `#`. Next to a `#`, any kind of space counts as one, such as a no-break space.
- A `title:` line with no text still counts as the file's one title line.

### Saving
- A file is known by its absolute path, with symbolic links followed, so a hard link is another list. A list with no such path, such as a pipe, isn't saved, and gets the warning.
- An XDG_STATE_HOME or HOME that's empty or relative counts as not set. With neither, progress isn't saved.
- Damage to one list's progress doesn't stop the others. If only some aren't being saved, the menu names them.
- Nothing is written before a counted grade, so a place that can be read but not written brings the warning at the first one.
- Grades that are saved late count once each, by the time that they were given, and the warning then goes.
- A run sees another's grades of a list when it starts, and each time that it saves a grade of that list. If the other is saving that list too, the grade waits up to 5 seconds, and then appears with the warning.
