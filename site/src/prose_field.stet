// A field for text that may have formulas in it.
import ./prose { Prose }

// `typed` is what's in the field. It's previewed once it has a formula in it.
pub view ProseField(label: Str, typed: Str, preview: view(Str) = Prose, ...textarea) {
  <div class="writing">
    <label>{label} <textarea .../></label>
    if typed.has('$') {
      <div class="preview" role="group" aria-label="Preview">preview(typed)</div>
    } else {
      <small class="muted">
        "Formulas go between dollar signs: " <code>{`$\binom{n}{2}$`}</code>
      </small>
    }
  </div>
}
