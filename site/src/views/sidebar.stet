// The panels beside the view and the plan.
import widgets/tabs
import ../state/editing
import ../state/panels { Side }
import ./bed_form { BedForm }
import ./findings { Findings }
import ./inspector { Inspector }
import ./nursery { CarriedPlant, Nursery }
import ./spots_form { SpotsForm }

pub view Sidebar() {
  <aside class="sidebar">
    <tabs.Tabs
      id="side"
      class="tab-row"
      aria-label="Panels"
      items={Side.all}
      selected={panels.side}
      on.select={panels.show_side(value)}
    >
      view label(side) {
        {side.label}
        if side == :advice and findings.count > 0 {
          <span class="badge" aria-hidden="true">"{findings.count}"</span>
        }
      }
    </tabs.Tabs>
    <tabs.Panel id="side" class="panel" key={panels.side}>
      match panels.side {
        :advice => <Findings/>
        :plants => <Nursery/>
        :bed => <BedForm/>
        :spots => <SpotsForm/>
      }
    </tabs.Panel>
    if editing.selected is some(number) { <Inspector key={number} number={number}/> }
    <CarriedPlant/>
  </aside>
}
