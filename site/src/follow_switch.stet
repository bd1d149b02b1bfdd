// The switch by which a household follows an observance.
import messages
import ../../src/following

table Say            | text: Literal? {
  follow(name: Text) | `Follow {name}`
}

Say is translated

// It moves at once, and goes back if that can't be saved.
pub view FollowSwitch(id: Text, name: Text, followed: List<Text>) {
  live is_on = Server.following.set.pending_for(id)?.is_followed else followed.has(id)

  <input
    type="checkbox"
    role="switch"
    aria-label={say(:follow(name))}
    checked={@is_on}
    on.change={Server.following.set(id, checked)}
  />
}
