// Draws what members write, with formulas between dollar signs.
import ./directions { LeftToRight }
import ./formula_view { Nodes, Runs }
import ./pieces { Piece, pieces }

pub view Prose(text: Str) { <Passage parts={pieces(text.trim())}/> }

// A formula's dir="ltr" sets it apart from the words around it, which may run the other way.
pub view Passage(parts: List<Piece>) {
  <div class="prose">
    for i, piece in parts key i {
      match piece {
        :words(words) => "{words}"
        :inline(nodes) => <span class="formula" dir="ltr"><Runs nodes={nodes}/></span>
        :displayed(nodes) => <div class="formula displayed"><Runs nodes={nodes}/></div>
        :as_typed(typed) => <span class="as-typed" dir="ltr"><LeftToRight text={typed}/></span>
      }
    }
  </div>
}

// The same, on one line of a list, where spaces set a displayed formula apart.
pub view ProseLine(text: Str) {
  for i, piece in pieces(text) key i {
    match piece {
      :words(words) => "{words}"
      :inline(nodes) => <span dir="ltr"><Nodes nodes={nodes}/></span>
      :displayed(nodes) => <span dir="ltr">" " <Nodes nodes={nodes}/> " "</span>
      :as_typed(typed) => <TypedLine text={typed}/>
    }
  }
}

pub view TypedLine(text: Str) {
  <span class="as-typed one-line" dir="ltr"><LeftToRight text={text.replace("\n", " ")}/></span>
}
