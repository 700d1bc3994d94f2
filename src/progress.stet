// How each item of a list has gone lately, and so which are weak.
import ./deck { Deck }
import ./grade { Grade }
import ./names

// How many of an item's latest attempts decide whether it's weak.
const remembered = 2

// How an item went in one attempt that asked for it. `time` is for saving it late.
pub data Outcome { time: Moment, was_in_order: Bool }

// Items go by the keys of their names, which outlast an edit of the list. A key is never dropped,
// since its item may be put back, or be on another run's list. Outcomes are oldest first.
pub data Progress { by_key: Map<Text, List<Outcome>> }

pub fn Progress.new() -> Progress { Progress { by_key: Map() } }

pub fn Progress.outcomes(self, key: Str) -> List<Outcome> { @by_key.get(key) else [] }

// Whether the item went wrong in the attempt that's `ago` from the end, where 1 is the last.
spec fn went_wrong(outcomes: [Outcome], ago: Int) -> Bool {
  1 <= ago <= outcomes.size and not outcomes[outcomes.size - ago].was_in_order
}

// An attempt that asked for the item is now its last, and the one that was last is the one before.
spec fn is_recorded(
  before: [Outcome],
  after: [Outcome],
  was_asked: Bool,
  was_in_order: Bool,
) -> Bool {
  if not was_asked { return after == before }
  went_wrong(after, 1) != was_in_order and went_wrong(after, 2) == went_wrong(before, 1)
}

pub fn Progress.is_weak(self, key: Str) -> Bool {
  claim result == (went_wrong(@outcomes(key), 1) or went_wrong(@outcomes(key), 2))

  @outcomes(key).last_items(remembered).any(outcome => not outcome.was_in_order)
}

// Adds an outcome for each item that the attempt asked for.
pub fn Progress.record(edit self, deck: Deck, grade: Grade, time: Moment) {
  claim every item, name in deck.names {
    is_recorded(
      (old self).outcomes(names.key(name)),
      @outcomes(names.key(name)),
      grade.round.asked.has(item),
      grade.kept.has(item),
    )
  }

  for at, item in grade.corrected {
    invariant every other, name in deck.names {
      is_recorded(
        (old self).outcomes(names.key(name)),
        @outcomes(names.key(name)),
        grade.corrected[..at].has(other),
        grade.kept.has(other),
      )
    }

    @add(names.key(deck.names[item]), Outcome { time, was_in_order: grade.kept.has(item) })
  }
}

// The time for a new attempt, which is after all of these even if the clock has been set back.
pub fn Progress.next_time(self, now: Moment) -> Moment {
  var time = now
  for _, outcomes in @by_key {
    for outcome in outcomes { time = max(time, outcome.time + 1ms) }
  }

  time
}

// Fits in outcomes that couldn't be saved in their turn. Some may be here already, since a save can
// fail after it has replaced the file.
pub fn Progress.merge(edit self, late: Progress) {
  for key, outcomes in late.by_key {
    var merged = @outcomes(key)
    for outcome in outcomes {
      if merged.has(outcome) { continue }
      merged.insert(merged.find_where(other => other.time > outcome.time) else merged.size, outcome)
    }

    @by_key[key] = merged.last_items(remembered)
  }
}

fn Progress.add(edit self, key: Str, outcome: Outcome) {
  claim is_recorded((old self).outcomes(key), @outcomes(key), true, outcome.was_in_order)
  claim every other: Text {
    other == key or @outcomes(other) == (old self).outcomes(other)
  }

  outcomes = @outcomes(key) + [outcome]
  @by_key[key] = outcomes.last_items(remembered)
}
