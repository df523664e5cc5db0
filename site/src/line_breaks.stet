// Where a typeset formula may go on to another line. That's never inside a number, or between a
// base and its script.
import ./formula_nodes { Node, bulk, is_digit }
import ./signs { kind_of }

// How a run of nodes keeps within its line. Words wrap at their own spaces, and nothing else wraps.
pub type Fit = short | scrolls | words

pub data Run { start: Int, end: Int, fit: Fit }

// The narrowest line on a phone has room for this many of the widest letters.
const longest_short_run = 10

// Cuts a formula wherever a line may break.
pub fn runs_of(nodes: [Node]) -> List<Run> {
  var runs = List<Run>(), start = 0
  for end in 1..=nodes.size {
    if end < nodes.size and not may_break_before(nodes, end) { continue }
    runs.push(Run { start, end, fit: fit_of(nodes[start..end]) })
    start = end
  }

  runs
}

fn fit_of(run: [Node]) -> Fit {
  if run is [only] and is_phrase(only) { return :words }
  if bulk(run) <= longest_short_run { :short } else { :scrolls }
}

// A line breaks before a sign and not after it, so a minus always stays with its number.
fn may_break_before(nodes: [Node], at: Int) -> Bool {
  kind = kind_of(nodes[at]) else return false
  match (nodes[at - 1], kind) {
    (_, :space) => false
    (:space, _) => not is_space_in_number(nodes, at)
    (:comma, _) => not is_comma_in_number(nodes, at - 1)
    (:symbol(";"), _) => true
    (previous, _) if is_phrase(previous) or is_phrase(nodes[at]) =>
      not (previous.ends_in_digit() and nodes[at].starts_with_digit())
    (previous, :sign) => kind_of(previous) is not some(:sign | :opening | :prefix)
    (previous, :opening) => kind_of(previous) == :closing
    else => false
  }
}

// Whether the spaces that end at `end` are those of 1\,000 or 3\,\frac12.
fn is_space_in_number(nodes: [Node], end: Int) -> Bool {
  before = nodes[..end].last_where(node => node is not :space) else return false
  before.ends_in_digit() and (nodes[end].starts_with_digit() or nodes[end] is :fraction(_, _))
}

// Whether the comma at `at` may be that of 1,000,000 or 3,14, and not that of a list like 1,2,3.
fn is_comma_in_number(nodes: [Node], at: Int) -> Bool {
  start = nodes[..at].find_last_where(node => not node.ends_in_digit()).map(it => it + 1) else 0
  after = nodes[at + 1..]
  digits_after = after.find_where(node => not node.starts_with_digit()) else after.size
  is_in_list = nodes[..start].last() is some(:comma) or after.get(digits_after) is some(:comma)
  start < at and (digits_after == 3 or (digits_after > 0 and not is_in_list))
}

// Whether this is a \text of several words, which can wrap as others do without parting a number.
fn is_phrase(node: Node) -> Bool {
  :text(text) = node else return false
  var last: Char? = none
  for word in text.words() {
    chars = word.chars.list()
    if is_digit(last) and is_digit(chars.first()) { return false }
    if chars.size > longest_short_run and chars.any(char => is_digit(char)) { return false }
    last = chars.last()
  }

  text.has(' ')
}
