// A planner for a flower bed, which shows the blooms that can really be seen in each month.
import icons { Icon }
import widgets/tooltips
import ./views/outlook { Outlook }

view Page() {
  <div class="app">
    <header class="masthead">
      <h1><Icon name={icons.flower_2}/>"Flower Border " <span>"Through the Year"</span></h1>
    </header>
    <main class="workspace"><Outlook/></main>
    <tooltips.Tooltips/>
  </div>
}
