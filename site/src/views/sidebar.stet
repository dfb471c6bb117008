// The panels beside the view and the plan.
import ../state/editing
import ./inspector { Inspector }

pub view Sidebar() {
  <aside class="sidebar">
    if editing.selected is some(number) { <Inspector key={number} number={number}/> }
  </aside>
}
