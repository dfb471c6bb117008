// The plan as it would be if the drag that's under way ended now. It's shown, but isn't saved.
//
// A draft goes when its drag ends (editing.stet), and whenever the saved plan that it was worked
// out from is replaced (plan.stet). In that case the drag goes on, and its next move makes another.
import ../rules/garden { Garden }

pub var garden: Garden? = none

internal fn show(take changed: Garden) { @garden = changed }
internal fn discard() { @garden = none }
