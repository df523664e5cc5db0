// What a raised hand is waiting for. This isn't saved, since it follows the ladder.

// A hand is waiting unless it's ready.
pub type HandState = needs_hint | needs_comparing | ready

// Whether the hand is waiting for a ladder's only hint, which has none to be compared with.
pub fn HandState.needs_second(self, hint_count: Int) -> Bool {
  self is :needs_comparing and hint_count == 1
}
