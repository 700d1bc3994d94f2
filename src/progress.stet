// How each item of a list has gone lately, and so which are weak.
import ./deck { Deck }
import ./grade { Grade }
import ./names

// How many of an item's latest attempts decide whether it's weak.
const remembered = 2

// How an item went in one attempt that asked for it.
pub data Outcome { was_in_order: Bool }

// Items go by the keys of their names, which outlast an edit of the list. Outcomes are oldest
// first.
pub data Progress { by_key: Map<Text, List<Outcome>> }

pub fn Progress.new() -> Progress { Progress { by_key: Map() } }

pub fn Progress.outcomes(self, key: Str) -> List<Outcome> { @by_key.get(key) else [] }

pub fn Progress.is_weak(self, key: Str) -> Bool {
  @outcomes(key).last_items(remembered).any(outcome => not outcome.was_in_order)
}

// Adds an outcome for each item that the attempt asked for.
pub fn Progress.count(edit self, deck: Deck, grade: Grade) {
  for item in grade.corrected {
    @add(names.key(deck.names[item]), Outcome { was_in_order: grade.kept.has(item) })
  }
}

// The keys of the items that are no longer on the list.
pub fn Progress.removed_from(self, deck: Deck) -> Set<Text> {
  if @by_key.is_empty() { return Set() }
  Set.of(@by_key.keys()).difference(Set.of(deck.names.map(name => names.key(name))))
}

pub fn Progress.forget(edit self, keys: Set<Text>) { @by_key.retain((key, _) => not keys.has(key)) }

fn Progress.add(edit self, key: Str, outcome: Outcome) {
  outcomes = @outcomes(key) + [outcome]
  @by_key[key] = outcomes.last_items(remembered)
}
