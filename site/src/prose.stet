// Draws what members write, with formulas between dollar signs.
import ./directions { LeftToRight }
import ./formula_view { Nodes, Runs }
import ./pieces { Piece, pieces }

// A formula's dir="ltr" sets it apart from the words around it, which may run the other way.
pub view Prose(text: Str, is_as_typed: Bool = false) {
  <div class="prose">
    for i, piece in pieces(text.trim(), is_as_typed) key i {
      match piece {
        :words(words) => "{words}"
        :inline(nodes) => <span class="formula" dir="ltr"><Runs nodes={nodes}/></span>
        :displayed(nodes) => <div class="formula displayed"><Runs nodes={nodes}/></div>
        :as_typed(typed) => <span class="as-typed" dir="ltr"><LeftToRight text={typed}/></span>
      }
    }
  </div>
}

// The same, on one line of a list, where spaces set a displayed formula apart.
pub view ProseLine(text: Str, is_as_typed: Bool) {
  shown: List<Piece> = if is_as_typed { [:as_typed(line_start(text))] } else { pieces(text) }

  for i, piece in shown key i {
    match piece {
      :words(words) => "{words}"
      :inline(nodes) => <span dir="ltr"><Nodes nodes={nodes}/></span>
      :displayed(nodes) => <span dir="ltr">" " <Nodes nodes={nodes}/> " "</span>
      :as_typed(typed) => <span class="as-typed one-line" dir="ltr">
        <LeftToRight text={typed.replace("\n", " ")}/>
      </span>
    }
  }
}

// About as much as a line of a list has room for.
fn line_start(text: Str) -> Text {
  start = text.first_chars(80)
  if start.size < text.size { "{start}…" } else { text }
}
