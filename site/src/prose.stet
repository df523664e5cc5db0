// Draws what members write, with formulas between dollar signs, and gives them a field to write it
// in.
import unicode
import ./formula { Node }

type Piece = words(Text) | inline(List<Node>) | displayed(List<Node>) | as_typed(Text)

// A dollar sign that's never closed is just a dollar sign.
fn pieces(text: Str) -> List<Piece> {
  var found = List<Piece>(), rest = text
  loop {
    (before, some(_)) = cut_at_fence(rest, "$") else break
    fence = if rest[before.size..].starts_with("$$") { "$$" } else { "$" }
    (source, some(after)) = cut_at_fence(rest[before.size + fence.size..], fence) else break
    piece = formula_piece(source, fence)
    is_displayed = piece is :displayed(_)
    found.push(words_piece(if is_displayed { before.trim_end() } else { before }))
    found.push(piece)
    rest = if is_displayed { after.trim_start() } else { after }
  }

  found.push(words_piece(rest))
  found
}

// As in TeX, a backslash takes the next character with it. So \$ is no fence, but \\$ ends in one.
fn cut_at_fence(text: Str, fence: Str) -> (Str, Str?) {
  var at = 0
  while at < text.size {
    if text[at] == '$' and text[at..].strip_prefix(fence) is some(after) {
      return (text[..at], after)
    }

    at += if text[at] == '\\' { 2 } else { 1 }
  }

  (text, none)
}

// Each \$ loses its backslash, unless that's the second of a pair.
fn words_piece(typed: Str) -> Piece {
  :words(typed.split_text(`\\`).map(part => part.replace(`\$`, "$")).join(`\\`))
}

fn formula_piece(source: Str, fence: Str) -> Piece {
  nodes = formula.parse(source) catch _ { return :as_typed("{fence}{source}{fence}") }
  if fence == "$$" { :displayed(nodes) } else { :inline(nodes) }
}

pub view Prose(text: Str) {
  <div class="prose">
    for i, piece in pieces(text.trim()) key i {
      match piece {
        :words(words) => "{words}"
        :inline(nodes) => <span class="formula"><Nodes nodes={nodes}/></span>
        :displayed(nodes) => <div class="formula displayed"><Nodes nodes={nodes}/></div>
        :as_typed(typed) => <span class="as-typed">{typed}</span>
      }
    }
  </div>
}

// The same, on one line of a list, where spaces set a displayed formula apart.
pub view ProseLine(text: Str) {
  for i, piece in pieces(text) key i {
    match piece {
      :words(words) => "{words}"
      :inline(nodes) => <span><Nodes nodes={nodes}/></span>
      :displayed(nodes) => <span>" " <Nodes nodes={nodes}/> " "</span>
      :as_typed(typed) => <span class="as-typed one-line">{typed.replace("\n", " ")}</span>
    }
  }
}

// An operator that follows no term is a sign, as in "= −1", and is set without spaces.
fn follows_term(nodes: [Node], at: Int) -> Bool {
  at > 0 and nodes[at - 1] is not :operator(_) and nodes[at - 1] != :symbol("(")
}

fn is_tall(node: Node) -> Bool { node is :fraction(_, _) | :binomial(_, _) | :root(_) }

fn is_scripts(node: Node) -> Bool { node is :scripts(_, _) }

// A function's name, with its scripts, is set apart from a letter or a digit on either side.
fn has_space_before(nodes: [Node], at: Int) -> Bool {
  previous = nodes[..at].last() else return false
  if nodes[at] is :function(_) {
    return is_scripts(previous) or is_letter_or_digit(characters(previous).last())
  }

  base_before(nodes, at) is some(:function(_)) and is_letter_or_digit(characters(nodes[at]).first())
}

// What a script at `at` would belong to.
fn base_before(nodes: [Node], at: Int) -> read Node? {
  nodes[..at].last_where(node => not is_scripts(node))
}

// An operator has spaces of its own, so it counts as having none.
fn characters(node: Node) -> List<Char> {
  if node is :letter(text) | :symbol(text) | :function(text) { text.chars.list() } else { [] }
}

fn is_letter_or_digit(char: Char?) -> Bool {
  char is some(it) and (it.is_digit() or unicode.is_letter(it))
}

view Nodes(nodes: [Node]) {
  for i, node in nodes key i {
    if has_space_before(nodes, i) { <span class="thin-space"></span> }

    // A tall node draws its own scripts, so that they can go at its corners.
    if is_tall(node) and nodes.get(i + 1) is some(:scripts(_, _)) {
      <Cornered base={nodes[i..=i]} rest={nodes[i + 1..]}/>
      continue
    }
    if is_scripts(node) and base_before(nodes, i) is some(base) and is_tall(base) { continue }
    match node {
      :letter(letter) => <i>{letter}</i>
      :symbol(text) | :function(text) => "{text}"
      :operator(sign) => <span
        class="operator"
        class.word={sign == "mod"}
        class.sign={not follows_term(nodes, i)}
      >
        {sign}
      </span>
      :scripts([], above) => <sup><Nodes nodes={above}/></sup>
      :scripts(below, []) => <sub><Nodes nodes={below}/></sub>
      :scripts(below, above) => <Stack class="scripts" top={above} said="down to" bottom={below}/>
      :fraction(top, bottom) => <Stack class="fraction" top={top} said="over" bottom={bottom}/>
      :binomial(top, bottom) => <Stack class="binomial" top={top} said="choose" bottom={bottom}/>
      :root(inside) => <Root inside={inside}/>
    }
  }
}

// Draws `base` with the scripts that `rest` begins with.
view Cornered(base: [Node], rest: [Node]) {
  <span class="cornered">
    <span><Nodes nodes={base}/></span>
    for i, node in rest[..rest.find_where(it => not is_scripts(it)) else rest.size] key i {
      :scripts(below, above) = node else panic("these are all scripts")
      <span class="corners">
        if not above.is_empty() { <sup><Nodes nodes={above}/></sup> }
        if not (above.is_empty() or below.is_empty()) { <span class="sr-only">" down to "</span> }
        if not below.is_empty() { <sub><Nodes nodes={below}/></sub> }
      </span>
    }
  </span>
}

// The sign is a drawing, since a character wouldn't stretch to the height of what's under the bar.
view Root(inside: [Node]) {
  <span class="root">
    <svg viewBox="0 0 10 10" preserveAspectRatio="none" aria-hidden="true">
      <path d="M0 6.5l2.5-1 3 4L10 0"/>
    </svg>
    <span class="sr-only">"√"</span>
    <span class="radicand"><Nodes nodes={inside}/></span>
  </span>
}

// A screen reader says `said` between the two parts.
view Stack(top: [Node], said: Str, bottom: [Node], ...span) {
  <span ...>
    <span><Nodes nodes={top}/></span>
    <span class="sr-only">" {said} "</span>
    <span><Nodes nodes={bottom}/></span>
  </span>
}

// `typed` is what's in the field. It's previewed once it has a formula in it.
pub view ProseField(label: Str, typed: Str, ...textarea) {
  <div class="writing">
    <label>{label} <textarea .../></label>
    if typed.has('$') {
      <div class="preview" role="group" aria-label="Preview"><Prose text={typed}/></div>
    } else {
      <small class="muted">
        "Formulas go between dollar signs: " <code>{`$\binom{n}{2}$`}</code>
      </small>
    }
  </div>
}
