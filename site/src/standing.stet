// How a member is getting on with a puzzle.
import ../../src/rows { Standing }

pub view StandingBadge(standing: Standing) {
  match standing {
    :untried => {}
    :waiting => <span class="badge">"Waiting to be marked"</span>
    :not_yet => <span class="badge warning">"Not yet"</span>
    :solved => <span class="badge success">"Solved"</span>
  }
}
