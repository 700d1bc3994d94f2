// Works out which item the user means by what they typed.
import ./fit { Fit, fits_of, is_exact, is_not_longer }
import ./names { have_distinct_keys, key }
import ./precedence { Item }

pub type Match = one(Item) | several | nothing

// Takes the item whose name was typed in full, or else the one with the best `Fit` of those that
// weren't `said`. If there's no such one, the whole list gives the answer, which says why not.
pub fn find(names: [Text], typed: Str, said: [Item] = []) -> Match {
  claim if result is :one(item) { item < names.size }

  // A name that's typed in full is that item, however near the others are, and even if it was said.
  claim if have_distinct_keys(names) {
    every item, name in names {
      if key(name) == key(typed) { result is :one(found) and found == item }
    }
  }

  // One that differs only in punctuation isn't taken as part of a longer name, whatever was said.
  claim if result is :one(item) {
    key(names[item]) == key(typed) or is_not_longer(names, typed, item)
  }

  // Anything but a name in full goes by how well it fits.
  claim if every name in names { key(name) != key(typed) } {
    result == choose(fits_of(names, typed), said)
  }

  typed_key = key(typed)
  if names.find_where(name => key(name) == typed_key) is some(item) { return :one(item) }
  choose(fits_of(names, typed), said)
}

// The item wasn't said, and fits better than every other that wasn't.
spec fn is_best(fits: [Fit?], said: [Item], item: Int) -> Bool {
  0 <= item < fits.size
    and not said.has(item)
    and fits[item] is some(own)
    and every other in 0..fits.size {
      if other != item and not said.has(other) and fits[other] is some(rival) { own < rival }
    }
}

fn choose(fits: [Fit?], said: [Item]) -> Match {
  claim if result is :one(item) { item < fits.size }

  // The best of the rest is taken, unless it needs a slip where a said item doesn't.
  claim every item in 0..fits.size {
    (result is :one(found) and found == item and not said.has(item))
      == (is_best(fits, said, item)
        and (is_exact(fits[item]) or every other in said { not is_exact(fits[other]) }))
  }

  // Otherwise, and whenever it's an item that wasn't said, the whole list's answer stands.
  claim result == best_of(fits) or (result is :one(item) and not said.has(item))
  claim if said.is_empty() or (best_of(fits) is :one(item) and not said.has(item)) {
    result == best_of(fits)
  }

  var rest = copy fits
  for at, item in said {
    invariant every other in 0..fits.size {
      rest[other] == if said[..at].has(other) { none } else { fits[other] }
    }

    rest[item] = none
  }

  // Words that a said item has exactly aren't a slip for another's.
  allows_slips = not said.any(item => is_exact(fits[item]))
  match best_of(rest) {
    :one(item) if allows_slips or is_exact(fits[item]) => :one(item)
    else => best_of(fits)
  }
}

// Leaving out what was said changes the answer only if the whole list's would be refused, and then
// only to an item that wasn't said.
pub proof fn said_only_settles_refusals(names: [Text], typed: Str, said: [Item]) {
  claim if find(names, typed) returns whole and find(names, typed, said) returns entry {
    if whole is :one(item) and not said.has(item) {
      entry == whole
    } else {
      entry == whole or (entry is :one(item) and not said.has(item))
    }
  }
}

fn best_of(fits: [Fit?]) -> Match {
  claim if result is :one(item) { is_best(fits, [], item) }
  claim every item in 0..fits.size {
    if is_best(fits, [], item) { result is :one(found) and found == item }
  }

  best = fits.filter_map(each => each).min() else return :nothing
  if fits.count(each => each == best) == 1 and fits.find(best) is some(item) {
    :one(item)
  } else {
    :several
  }
}
