import ./models { all_items }

test "a short round starts two before the weak item, and slides to fit" {
  (size, weak_at, first, last) = each(
    (12, 0, 0, 6),
    (12, 2, 0, 6),
    (12, 3, 1, 7),
    (12, 7, 5, 11),
    (12, 11, 5, 11),
    (8, 3, 1, 7),
    (7, 6, 0, 6),
    (1, 0, 0, 0),
  )
  order = all_items(size).reversed()
  round = Round.short(order, weak_at)
  expect round.asked == order[first..last + 1]
  expect round.before + round.asked + round.after == order
}
