// Draws a typeset formula, with the words that a screen reader says for it.
import unicode
import ./directions { LeftToRight }
import ./formula_nodes { Node }
import ./line_breaks { runs_of }
import ./signs { is_unary_at }

// Only a run that may be wider than its line gets a box to scroll in, since those are slow to draw.
pub view Runs(nodes: [Node]) {
  for run in runs_of(nodes) key run.start {
    (part, is_after_term) = (nodes[run.start..run.end], not is_unary_at(nodes, run.start))
    if run.start > 0 { <wbr/> }
    if has_space_before(nodes, run.start) { <span class="thin-space"></span> }
    match run.fit {
      :words => <Nodes nodes={part}/>
      :short => <span class="run"><Nodes nodes={part} is_after_term={is_after_term}/></span>
      :scrolls => <span class="run">
        <span class="long-run">
          <span><Nodes nodes={part} is_after_term={is_after_term}/></span>
        </span>
      </span>
    }
  }
}

fn is_scripts(node: Node) -> Bool { node is :scripts(_, _) }

// A function's name, with its scripts, is set apart from a letter or a digit on either side.
fn has_space_before(nodes: [Node], at: Int) -> Bool {
  previous = nodes[..at].last() else return false
  if nodes[at] is :function(_) {
    return is_scripts(previous) or is_letter_or_digit(previous.last_char())
  }

  base_before(nodes, at) is some(:function(_)) and is_letter_or_digit(nodes[at].first_char())
}

// What a script at `at` would belong to.
fn base_before(nodes: [Node], at: Int) -> read Node? {
  nodes[..at].last_where(node => not is_scripts(node))
}

fn is_letter_or_digit(char: Char?) -> Bool {
  char is some(it) and (it.is_digit() or unicode.is_letter(it))
}

// What parts a node from the one before it. A pause is only heard.
type Gap = nothing | thin_space | pause

// Letters are read one by one, so they can't spell a function or the name of a part.
fn gap_before(nodes: [Node], at: Int) -> Gap {
  if at > 0 and nodes[at - 1] is :letter(_) and nodes[at] is :letter(_) { return :pause }
  if has_space_before(nodes, at) { :thin_space } else { :nothing }
}

// Whether `next` is drawn together with the group that `first` begins. Symbols in a row may be the
// letters of a Hebrew word, and a tall node has its scripts at its corners.
fn joins(first: Node, next: Node) -> Bool {
  match first {
    :symbol(_) | :comma | :space => next is :symbol(_) | :comma | :space
    :fraction(_, _) | :binomial(_, _) | :root(_) => is_scripts(next)
    else => false
  }
}

// Where each group starts and ends. Most have just one node.
fn groups_of(nodes: [Node]) -> List<(Int, Int)> {
  var groups = List<(Int, Int)>(), start = 0
  for end in 1..=nodes.size {
    if end < nodes.size and joins(nodes[start], nodes[end]) { continue }
    groups.push((start, end))
    start = end
  }

  groups
}

fn text_of(symbols: [Node]) -> Text { symbols.map(it => it.written()).join("") }

pub view Nodes(nodes: [Node], is_after_term: Bool = false) {
  for (start, end) in groups_of(nodes) key start {
    match gap_before(nodes, start) {
      :nothing => {}
      :thin_space => <span class="thin-space"></span>
      :pause => <Said words=""/>
    }
    match nodes[start] {
      :letter(letter) => <i>{letter}</i>
      :symbol(_) | :comma | :space => <LeftToRight text={text_of(nodes[start..end])}/>
      :fraction(_, _) | :binomial(_, _) | :root(_) if end > start + 1 => <Cornered
        base={nodes[start..=start]}
        scripts={nodes[start + 1..end]}
      />
      :function(name) => <Word>{name}</Word>
      :text(words) => <Named name="text"><span dir="ltr">{words}</span></Named>
      :operator(sign) => <Operator
        sign={sign}
        is_prefix={if start == 0 { not is_after_term } else { is_unary_at(nodes, start) }}
      />
      :scripts(below, above) => <Scripts
        below={below}
        above={above}
        are_limits={base_before(nodes, start) is some(:symbol("∑" | "∏"))}
      />
      :fraction(top, bottom) => <Named name="fraction">
        <Stack class="fraction" top={top} said="over" bottom={bottom}/>
      </Named>
      :binomial(top, bottom) => <Named name="binomial">
        <Stack class="binomial" top={top} said="choose" bottom={bottom}/>
      </Named>
      :root(inside) => <Named name="square root"><Root inside={inside}/></Named>
    }
  }
}

// Words for a screen reader, which aren't drawn. With none, it just parts what's on either side.
view Said(words: Str) { <span class="sr-only">" {words} "</span> }

// Says where a part begins and ends, which the eye can tell from its place and size.
view Named(name: Str, children: view()) {
  <Said words="start {name}"/> children() <Said words="end {name}"/>
}

view Word(children: view()) { <Said words=""/> children() <Said words=""/> }

view Operator(sign: Str, is_prefix: Bool) {
  // Only its spaces tell the bar of "divides" or "such that" from that of a size.
  if sign == "|" { <Said words="mid"/> }
  <span class="operator" class.word={sign == "mod"} class.sign={is_prefix}>
    if sign == "mod" { <Word>{sign}</Word> } else { "{sign}" }
  </span>
}

view Scripts(below: [Node], above: [Node], are_limits: Bool = false, is_cornered: Bool = false) {
  (upper, lower) = if are_limits {
    ("upper limit", "lower limit")
  } else {
    ("exponent", "subscript")
  }

  has_both = not (above.is_empty() or below.is_empty())

  if has_both and not is_cornered {
    <Said words="start {upper}"/>
    <Stack class="scripts" top={above} said="end {upper} and start {lower}" bottom={below}/>
    <Said words="end {lower}"/>
    return
  }
  if not above.is_empty() {
    <Named name={upper}><sup><Nodes nodes={above}/></sup></Named>
  }
  if has_both { <Said words="and"/> }
  if not below.is_empty() {
    <Named name={lower}><sub><Nodes nodes={below}/></sub></Named>
  }
}

view Cornered(base: [Node], scripts: [Node]) {
  <span class="cornered">
    <span><Nodes nodes={base}/></span>
    for i, node in scripts key i {
      :scripts(below, above) = node else panic("these are all scripts")
      <span class="corners"><Scripts below={below} above={above} is_cornered={true}/></span>
    }
  </span>
}

// The sign is a drawing, since a character wouldn't stretch to the height of what's under the bar.
view Root(inside: [Node]) {
  <span class="root">
    <svg viewBox="0 0 10 10" preserveAspectRatio="none" aria-hidden="true">
      <path d="M0 6.5l2.5-1 3 4L10 0"/>
    </svg>
    <span class="radicand"><Nodes nodes={inside}/></span>
  </span>
}

// A screen reader says `said` between the two parts.
view Stack(top: [Node], said: Str, bottom: [Node], ...span) {
  <span ...>
    <span><Nodes nodes={top}/></span>
    <Said words={said}/>
    <span><Nodes nodes={bottom}/></span>
  </span>
}
