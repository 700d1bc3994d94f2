# Notes

## Open questions
- Should a number's sign have to be typed? "5" is taken for -5, as "c" is for C#, since rule 15 is read as being about the digits and the marks among them.

## Rules that must always hold
1. Any order that meets my requirements is accepted, and no other order is.
2. I'm never blamed for more entries than have to move. One item far too early is one mistake.
3. The corrected order has every item that was asked for once, meets every requirement, and moves only the entries that were blamed.
4. A list is rejected for a circle exactly when no order could satisfy it, and the circle that I'm shown is made of my own requirements.
5. The follow-up questions are about the items that I got wrong, and an answer that some valid order bears out is never marked wrong. Such an answer is marked right only if the requirements also put it on that side of each item that the question names. No other answer is marked right.
6. A name that I type in full is never taken for another item.
7. Every question has a right answer, and Tab shows one, so I can always finish a drill.
8. However I draw my arrows, in the ways allowed, I get the same items and requirements.
9. A short round accepts exactly those orders that would make the whole list valid if put in the stretch's place, and never blames more entries than have to move.
10. An item is weak exactly when I got it wrong in one of the last two counted attempts that asked for it, whatever edits and other runs came between.
11. However the program is stopped, no grade that I've seen is lost without a warning.
12. My list files are never written, and saved progress that couldn't be read is never overwritten.
13. No item is entered twice in one attempt.
14. Whatever would be taken as an entry if it were matched against the whole list is taken, and for the same item, at any point in an attempt.
15. What I type with a number in digits is never taken for an item that lacks that very number.

## Other rules
- An entry that's unknown, fits several items or was already said is refused, and isn't a mistake. Nor is an answer that's unknown or fits several items.
- An entry is matched against the items that haven't been said in this attempt. One that was taken back, or is outside a short round, counts as not said. An answer is matched against the whole list.
- If that doesn't pick one item, the refusal is the one that the whole list gives. So with Green said, "gren" gets "You've already said Green.", although it fits both Dark green and Light green.
- A slip isn't forgiven if an item that was said has the typed words exactly. That too gets the whole list's refusal.
- Case never tells items apart, so `mm -> Mm` is one item, and a circle.
- A slip is forgiven only in a word of four or more letters. Words have to be typed in the name's order.
- A slip is forgiven in a word whose hyphens or apostrophes I left out, unless it would turn one of its parts into another Roman numeral, as "xvii" would for XVI's. A longer dash isn't a hyphen.
- A point that starts a number is part of it, so .5 isn't 5. One that follows a word or another point isn't, as in No.5.
- A sign, as in C#, A+, $5 or -5, counts as a word: it can be left out, but one that's typed has to be in the name. Among the items that fit, one that has other punctuation as it was typed wins.
- An entry that's a whole name but for its punctuation always fits that item, so "n!" is n, and not n! (factorial). A space can stand for such punctuation, as in "wi fi". If it leaves other words, as "usa" does for U.S.A. or "wi-fi" for Wifi, that counts as a slip.
- A name is longer than an entry if it has another word, or a symbol that stands alone. So once Stop! is said, "stop" can still enter (Stop).
- An attempt is graded as soon as its last item is entered.
- If several sets of entries are equally small, as when two neighbors are swapped, the tie blames the item that came too early.
- Items that are left out are counted apart from the misplaced ones, and are drilled too.
- Requirements carry through an item that was left out: with A before B before C, saying just C and A has one misplaced.
- "Belongs after" and "belongs before" name the farthest entry that stays and that the item has to pass.
- An answer that can stand in that place, but needn't be on that side, is refused with a message of its own. As with an unknown name, the question and what was typed stay, and nothing is missed.
- A question that's missed or given up comes back after the others, until it's answered.
- When a question is short of rows, its chain goes first, then the last "Right", then the count, and then the end of a long refusal. An answer that's given away with no room for its chain follows "Answer:".
- "Directly between" asks for the only item between the two, in some valid order.
- There are no questions about an item that has no requirements.
- Of several circles, the one shown is the shortest through the first requirement that closes any.
- An arrow can mix its dashes, and its hyphens can be typeset or no-break ones. Invisible characters in it are ignored. `→` takes no dashes, so `A-→B` has the item A-.
- Next to a `#`, any kind of space counts as one, such as a no-break space, and invisible characters are ignored.
- A `title:` line with no text still counts as the file's one title line.
- A file is rejected if it has no items, or a control character other than a tab within a line. Lines end in LF or CR LF. If any file is rejected, the program doesn't start.
- An attempt with no entries isn't counted, so it doesn't save anything.
- The study screen doesn't offer `w`, since its Enter isn't another try.
- A short round of a whole list says both that it starts the list and that it ends it. A round's rows are numbered from 1.
- A file is known by its absolute path, with symbolic links followed. So one that's moved or renamed is another list, as is a hard link. A list with no such path, such as a pipe, isn't saved, and gets the warning.
- An XDG_STATE_HOME or HOME that's empty or relative counts as not set. With neither, progress isn't saved.
- Each list is saved by itself, so damage to one doesn't stop the others. If only some aren't being saved, the menu names them.
- Nothing is written before a grade, so a place that can be read but not written brings the warning at the first grade.
- Each counted grade tries to save again. If that works, the run's unsaved grades of that list are saved too, each once and by the time that it was given, and the warning goes.
- A grade waits up to 5 seconds for another run that's saving the same list, and then appears with the warning.
- A run sees another's grades of a list when it starts, and each time that it saves a grade of that list.
