// A planner for a flower bed, which shows the blooms that can really be seen in each month.
import extra/panes { Pane, Panes }
import widgets/toasts
import widgets/tooltips
import ./state/commands
import ./state/panels
import ./views/masthead { Masthead }
import ./views/outlook { Outlook }
import ./views/plot { Plot }
import ./views/sidebar { Sidebar }
import ./views/species_form { SpeciesForm }

const halves = [Pane { label: "View", least: 220 }, Pane { label: "Plan", size: 330, least: 200 }]

view Page() {
  <div class="app" on.keydown={commands.press(event)}>
    <Masthead/>
    <main class="workspace">
      <Panes panes={halves} is_stacked={true}>
        view pane(index) {
          if index == 0 { <Outlook/> } else { <Plot/> }
        }
      </Panes>
    </main>
    <Sidebar/>
    match panels.subject {
      some(:new_plant) => <SpeciesForm number={none}/>
      some(:plant(number)) => <SpeciesForm number={number}/>
      none => {}
    }
    <toasts.ToastList/>
    <tooltips.Tooltips/>
  </div>
}
