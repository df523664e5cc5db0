import ../../src/hints { Quote }

fn hint(id: Str, comparisons: Int) -> ShownHint {
  ShownHint {
    quote: Quote { id, text: "A hint" },
    place: 1,
    author: "",
    is_by_leader: false,
    gave_more: 0,
    comparisons,
    openings: 0,
    may_reword: false,
    may_withdraw: false,
  }
}

expect unjudged([], []) == [] and unjudged([hint("a", 0)], []) == []
expect Pair("a", "b").sides() == ("b", "a") and Pair("a", "c").sides() == ("a", "c")

test "the least compared hint is asked about first, and a judged pair isn't asked again" {
  ladder = [hint("a", 5), hint("b", 2), hint("c", 0)]
  expect unjudged(ladder, []) == [Pair("b", "c"), Pair("a", "c"), Pair("a", "b")]

  choice =
    each(Choice { gave_more: "a", gave_less: "c" }, Choice { gave_more: "c", gave_less: "a" })
  expect unjudged(ladder, [choice]) == [Pair("b", "c"), Pair("a", "b")]
}
