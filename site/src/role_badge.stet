// Tells a leader from a member, since a name can say anything.
import icons { Icon }

// This goes before a name, where nothing that's typed can be. A screen reader can't see the badge,
// so it's told a member's role too, and a name such as "Leader Ann" can't pass for one.
pub view RoleBadge(is_leader: Bool) {
  if is_leader {
    <span class="leader-badge"><Icon name={icons.shield_check}/>{role_word(true)}</span>
    " "
  } else {
    <span class="sr-only">"{role_word(false)} "</span>
  }
}

pub fn role_word(is_leader: Bool) -> Str {
  if is_leader { "Leader" } else { "Member" }
}
