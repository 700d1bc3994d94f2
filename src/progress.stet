// How each item of a list has gone lately, and so which are weak.
import ./deck { Deck }
import ./grade { Grade }
import ./names

// How many of an item's latest attempts decide whether it's weak.
const remembered = 2

// How an item went in one attempt that asked for it.
pub data Outcome { was_in_order: Bool }

// Items go by the keys of their names, which outlast an edit of the list. Outcomes are oldest
// first.
pub data Progress { by_key: Map<Text, List<Outcome>> = Map() }

pub fn Progress.outcomes(self, key: Str) -> List<Outcome> { @by_key.get(key) else [] }

pub fn Progress.is_weak(self, key: Str) -> Bool {
  @outcomes(key).last_items(remembered).any(outcome => not outcome.was_in_order)
}

// Adds an outcome for each item that the attempt asked for.
pub fn Progress.count(edit self, deck: Deck, grade: Grade) {
  for item in grade.corrected {
    @add(names.key(deck.names[item]), Outcome { was_in_order: grade.kept.has(item) })
  }
}

fn Progress.add(edit self, key: Str, outcome: Outcome) {
  outcomes = @outcomes(key) + [outcome]
  @by_key[key] = outcomes.last_items(remembered)
}
