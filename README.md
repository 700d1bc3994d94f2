# Say Them in Order

A terminal trainer for lists whose order matters. You type the items from memory, the fewest entries that would have to move step out of line, and then it asks what comes before, after and between those.

    7 in order, 1 misplaced

    1        ↓ Neptune  (belongs after Uranus)
    2  │ Mercury
    3  │ Venus
    4  │ Earth

## Running it

    stet build
    tmp/main                         # offers the planets, the rainbow and a shop
    tmp/main src/samples/shop.txt    # or name one or more lists of your own

The last row always shows the keys. Pick a list and press Enter, or `s` to study it first. Type each item and Enter. A word or two will do if only one item has them, and a slip of one letter is forgiven. Up takes an entry back, Tab stops when you can't remember more, and Esc returns to the lists, where `q` quits.

## Writing a list

    title: Making tea

    # Items joined by | can come in any order among themselves.
    Boil the water | Warm the pot -> Add the leaves -> Pour
      -> Wait -> Drink

    Fetch a cup -> Drink
    Hum a tune

`A -> B` says that A comes somewhere before B, and `→` works too. A line that starts with an arrow carries on from the one above. An item that no arrow touches can go anywhere. A name is the same item wherever it appears, whatever its case and spacing. The title is optional.

If the requirements form a circle, the program shows it and exits with 1:

    say-them: hens.txt: its requirements form a circle, so no order can meet them

      ╭─> Egg
      │    │ must come before (line 1)
      │   Hen
      │    │ must come before (line 2)
      ╰────╯

## What's proved

These are about the requirements and entries once they've been read.

- A list is rejected for a circle only if no order can satisfy it.
- An attempt is accepted exactly when it has every item and meets every requirement.
- No valid order can be reached by moving fewer entries than were blamed.
- The corrected order has every item once, meets every requirement, and leaves the entries that weren't blamed in the order that they were typed.
- An answer to a question is never refused if some valid order has it in that place.

The middle three rest on a check that runs on every attempt. A search proposes the entries to blame, with evidence that no fewer will do, and a proved check confirms that or panics. That the search always passes the check is only tested.

Also only tested, against trying every order of small lists: the circle that's shown, who is blamed in a tie, and that wrong answers are refused. Reading files, matching what you type to an item, choosing the questions, the animation and the screens are tested with examples and generated inputs.
