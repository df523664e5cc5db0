// Finds the formulas in what a member has written.
import ./directions
import ./formula
import ./formula_nodes { Node }

pub type Piece = words(Text) | inline(List<Node>) | displayed(List<Node>) | as_typed(Text)

data Fenced { before: Str, fence: Str, source: Str, after: Str }

// A dollar sign that's never closed is just a dollar sign.
fn first_formula(text: Str) -> Fenced? {
  (before, some(_)) = cut_at_fence(text, "$") else return none
  fence = if text[before.size..].starts_with("$$") { "$$" } else { "$" }
  (source, after) = cut_at_fence(text[before.size + fence.size..], fence)
  Fenced { before, fence, source, after: try after }
}

// How many characters a text's formulas have, with their dollar signs.
pub fn formula_length(text: Str) -> Int {
  var length = 0, rest = text
  while first_formula(rest) is some(Fenced { fence, source, after, .. }) {
    length += source.char_count() + 2 * fence.size
    rest = after
  }

  length
}

// Each formula is typeset if it can be.
pub fn pieces(text: Str) -> List<Piece> { cut_up(text, typeset_piece) }

// No formula is typeset.
pub fn pieces_as_typed(text: Str) -> List<Piece> {
  // One piece is the quickest to draw, but words that run from the right need their own.
  if directions.count_set_apart(text) == 0 { [:as_typed(text)] } else { cut_up(text, typed_piece) }
}

fn cut_up(text: Str, piece_of: fn(Str, Str) -> Piece) -> List<Piece> {
  var found = List<Piece>(), rest = text
  while first_formula(rest) is some(Fenced { before, fence, source, after }) {
    piece = piece_of(source, fence)
    is_displayed = piece is :displayed(_)
    found.push(words_piece(if is_displayed { before.trim_end() } else { before }))
    found.push(piece)
    rest = if is_displayed { after.trim_start() } else { after }
  }

  found.push(words_piece(rest))
  found
}

// As in TeX, a backslash takes the next character with it. So \$ is no fence, but \\$ ends in one.
fn cut_at_fence(text: Str, fence: Str) -> (Str, Str?) {
  var at = 0
  while at < text.size {
    if text[at] == '$' and text[at..].strip_prefix(fence) is some(after) {
      return (text[..at], after)
    }

    at += if text[at] == '\\' { 2 } else { 1 }
  }

  (text, none)
}

// Each \$ loses its backslash, unless that's the second of a pair.
fn words_piece(typed: Str) -> Piece {
  :words(typed.split_text(`\\`).map(part => part.replace(`\$`, "$")).join(`\\`))
}

fn typed_piece(source: Str, fence: Str) -> Piece { :as_typed("{fence}{source}{fence}") }

fn typeset_piece(source: Str, fence: Str) -> Piece {
  nodes = formula.parse(source) catch _ { return typed_piece(source, fence) }
  if fence == "$$" { :displayed(nodes) } else { :inline(nodes) }
}
