// A planner for a flower bed, which shows the blooms that can really be seen in each month.
import extra/panes { Pane, Panes }
import widgets/toasts
import widgets/tooltips
import ./state/commands
import ./views/masthead { Masthead }
import ./views/outlook { Outlook }
import ./views/plot { Plot }
import ./views/sidebar { Sidebar }

const halves = [Pane { label: "View", least: 220 }, Pane { label: "Plan", size: 330, least: 200 }]

view Page() {
  <div class="app" on.keydown={commands.press(event)}>
    <Masthead/>
    <main class="workspace">
      <Panes panes={halves} is_stacked={true}>
        view pane(index) {
          if index == 0 { <Outlook/> } else { <Plot/> }
        }
      </Panes>
    </main>
    <Sidebar/>
    <toasts.ToastList/>
    <tooltips.Tooltips/>
  </div>
}
