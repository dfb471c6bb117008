// A planner for a flower bed, which shows the blooms that can really be seen in each month.
import widgets/toasts
import widgets/tooltips
import ./views/masthead { Masthead }
import ./views/outlook { Outlook }

view Page() {
  <div class="app">
    <Masthead/>
    <main class="workspace"><Outlook/></main>
    <toasts.ToastList/>
    <tooltips.Tooltips/>
  </div>
}
