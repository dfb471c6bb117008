import ./rules/month { Month }
import ./state/viewing
import ./views/scene { Scene }

view Page() {
  <main>
    <h1>"Flower Border Through the Year"</h1>
    <div style.height="32rem"><Scene/></div>
    for month in Month.all {
      <button aria-pressed={month == viewing.month} on.click={viewing.show_month(month)}>
        {month.label}
      </button>
    }
  </main>
}
