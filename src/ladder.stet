// Turns comparisons into a ladder, and picks the hint to open next.

// A hint, and how many comparisons found that it gave away more or less than the other one. An
// older hint has a smaller id.
pub data Rung { id: Text, gave_more: Size, gave_less: Size }

pub fn Rung.comparisons(self) -> Int { @gave_more + @gave_less }

// The order as the brief words it. Shares are compared by cross-multiplying, so nothing is rounded.
pub spec fn belongs_before(a: Rung, b: Rung) -> Bool {
  (a_total, b_total) = (a.gave_more + a.gave_less, b.gave_more + b.gave_less)
  if a_total == 0 and b_total == 0 { return a.id < b.id }
  if a_total == 0 or b_total == 0 { return b_total == 0 }
  a.gave_more * b_total < b.gave_more * a_total
    or (a.gave_more * b_total == b.gave_more * a_total and a.id < b.id)
}

// Of two hints, the one with the smaller share also has the smaller odds of giving away more.
fn is_gentler(a: Rung, b: Rung) -> Bool {
  claim result == belongs_before(a, b)

  (a_is_compared, b_is_compared) = (a.comparisons() > 0, b.comparisons() > 0)
  if a_is_compared != b_is_compared { return a_is_compared }
  (a_odds, b_odds) = (i128(a.gave_more) * b.gave_less, i128(b.gave_more) * a.gave_less)
  if a_odds == b_odds { a.id < b.id } else { a_odds < b_odds }
}

// The gentlest comes first.
pub fn in_order(take rungs: List<Rung>) -> List<Rung> {
  claim is_permutation(result, old rungs)
  claim every i in 0..result.size {
    every j in i + 1..result.size { not belongs_before(result[j], result[i]) }
  }

  rungs.sort_with(is_gentler)
  rungs
}

pub fn gentlest_unopened(rungs: [Rung], opened_ids: [Text]) -> Rung? {
  claim (result is none) == (every rung in rungs { opened_ids.has(rung.id) })
  claim if result is some(next) {
    rungs.has(next)
      and not opened_ids.has(next.id)
      and every rung in rungs { opened_ids.has(rung.id) or not belongs_before(rung, next) }
  }

  // Nobody is handed a possible spoiler while a hint is left that someone found the gentler of two.
  claim if result is some(next) and next.gave_less == 0 {
    every rung in rungs { opened_ids.has(rung.id) or rung.gave_less == 0 }
  }

  in_order(rungs).first_where(rung => not opened_ids.has(rung.id))
}
