// A planner for a flower bed, which shows the blooms that can really be seen in each month.
import extra/panes { Pane, Panes }
import widgets/toasts
import widgets/tooltips
import ./views/masthead { Masthead }
import ./views/outlook { Outlook }
import ./views/plot { Plot }

const halves = [Pane { label: "View", least: 220 }, Pane { label: "Plan", least: 200 }]

view Page() {
  <div class="app">
    <Masthead/>
    <main class="workspace">
      <Panes panes={halves} is_stacked={true}>
        view pane(index) {
          if index == 0 { <Outlook/> } else { <Plot/> }
        }
      </Panes>
    </main>
    <toasts.ToastList/>
    <tooltips.Tooltips/>
  </div>
}
