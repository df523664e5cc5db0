// How hard a puzzle is, drawn as one to three paprikas.
import ../../src/rows { Heat }

pub table heat_label(heat: Heat) -> Str {
  :mild   => "Mild"
  :medium => "Medium"
  :hot    => "Hot"
}

pub view Paprikas(heat: Heat) {
  <span class="heat">
    <svg viewBox="0 0 42 20" aria-hidden="true">
      for level in Heat.all key level {
        <g transform="translate({14 * Int(level)} 0)" class.lit={Int(level) <= Int(heat)}>
          <path class="pod" d="M8 5c4 0 5 3 4 7s-5 7-10 7c3-3 3-6 3-9s0-5 3-5z"/>
          <path class="stalk" d="M8.5 5.5c0-2 .5-3.5 2.5-4"/>
        </g>
      }
    </svg>
    {heat_label(heat)}
  </span>
}
