// A planner for a flower bed, which shows the blooms that can really be seen in each month.
import viewport
import extra/panes { Pane, Panes }
import widgets/dialog
import widgets/tabs
import widgets/toasts
import widgets/tooltips
import ./state/commands
import ./state/panels
import ./views/calendar { Calendar }
import ./views/masthead { Masthead }
import ./views/outlook { Outlook }
import ./views/planting { Planting }
import ./views/plot { Plot }
import ./views/shop { Shop }
import ./views/sidebar { Sidebar }
import ./views/species_form { SpeciesForm }

view Page() {
  <div class="app" on.keydown={commands.press(event)}>
    <Masthead/>
    <main>
      <tabs.Panel id="screen" class="screen" data-screen={panels.screen.name} key={panels.screen}>
        match panels.screen {
          :design => <Design/>
          :calendar => <Calendar/>
          :shopping => <Shop/>
          :planting => <Planting/>
        }
      </tabs.Panel>
    </main>
    match panels.subject {
      some(:new_plant) => <SpeciesForm number={none}/>
      some(:plant(number)) => <SpeciesForm number={number}/>
      none => {}
    }
    <dialog.ConfirmDialog/>
    <toasts.ToastList/>
    <tooltips.Tooltips/>
  </div>
}

// The plan starts about as tall as the picture, or shorter if the window is too narrow for that.
fn first_plan_height() -> Int {
  (width, height) = Window.size()
  min((height - 160) / 2, width / 2).clamp(160, 2000)
}

view Design() {
  var plan_height = first_plan_height()

  // On a phone, the view's controls take room from the picture (outlook.css).
  live least_view_height = if viewport.width <= 480 { 380 } else { 220 }
  live halves = [
    Pane { label: "View", least: @least_view_height },
    Pane { label: "Plan", size: @plan_height, least: 160 },
  ]

  <Panes class="workspace" panes={@halves} is_stacked={true}>
    view pane(index) {
      if index == 0 { <Outlook/> } else { <Plot/> }
    }
  </Panes>
  <Sidebar/>
}
