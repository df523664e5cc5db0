// Chooses which two hints a solver is asked about next.
import ../../src/comparing { Choice }
import ../../src/hints { ShownHint }

// Two hints, by their ids.
pub data Pair { older: Text, newer: Text }

pub fn Pair.new(a: Str, b: Str) -> Pair {
  if a < b { Pair { older: a, newer: b } } else { Pair { older: b, newer: a } }
}

// The pairs that this solver hasn't judged. Those with the least compared hint come first, since
// the ladder knows least about where it belongs.
pub fn unjudged(ladder: [ShownHint], choices: [Choice]) -> List<Pair> {
  judged = Set.of(choices.map(choice => Pair(choice.gave_more, choice.gave_less)))
  neediest_first = ladder.sorted_by(hint => hint.comparisons)
  var pairs = List<Pair>()
  for i, hint in neediest_first {
    for other in neediest_first[i + 1..] {
      pair = Pair(hint.quote.id, other.quote.id)
      if not judged.has(pair) { pairs.push(pair) }
    }
  }

  pairs
}

// A judgment counts for as long as either of its hints is on the ladder.
pub fn still_counting(ladder: [ShownHint], choices: [Choice]) -> List<Choice> {
  ids = Set.of(ladder.map(hint => hint.quote.id))
  choices.filter(choice => ids.has(choice.gave_more) or ids.has(choice.gave_less))
}

// Gives the left hint and the right one. Neither side always has the older or the gentler, so a
// habit of pressing one side doesn't favor those.
pub fn Pair.sides(self) -> (Text, Text) {
  is_flipped = "{@older}{@newer}".bytes.sum(byte => Int(byte)) % 2 == 1
  if is_flipped { (@newer, @older) } else { (@older, @newer) }
}
