fn rung(id: Str, gave_more: Size, gave_less: Size) -> Rung { Rung { id, gave_more, gave_less } }

fn ids_in_order(rungs: [Rung]) -> Text { in_order(rungs).map(it => it.id).join(" ") }

expect ids_in_order([]) == ""

test "the share decides, and not the count" {
  expect ids_in_order([rung("a", 1, 1), rung("b", 3, 7), rung("c", 2, 0)]) == "b a c"
}

test "an uncompared hint comes after even one that always gave away more" {
  expect ids_in_order([rung("b", 0, 0), rung("a", 0, 0), rung("c", 9, 0)]) == "c a b"
}

test "equal shares go to the older, whatever the counts" {
  expect ids_in_order([rung("c", 1, 2), rung("b", 3, 6), rung("a", 2, 4)]) == "a b c"
  expect ids_in_order([rung("b", 0, 5), rung("a", 0, 1)]) == "a b"
}

test "shares that round to the same percentage aren't a tie" {
  expect ids_in_order([rung("a", 1, 2), rung("b", 33, 67)]) == "b a"
}

test "opening every hint in turn climbs the ladder" (counts: List<(u8, u8)>) {
  var rungs = List<Rung>(), opened = List<Text>()
  for i, count in counts {
    rungs.push(rung(i.zero_pad(6), Int(count.0) % 4, Int(count.1) % 4))
  }

  while gentlest_unopened(rungs, opened) is some(next) { opened.push(next.id) }

  // Every total from 1 to 6 divides 60, so these shares are exact.
  by_share = rungs.sorted_by(it => {
    if it.comparisons() == 0 { 61 } else { 60 * it.gave_more / it.comparisons() }
  })

  expect opened == by_share.map(it => it.id)
}
