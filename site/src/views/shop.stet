// The shopping list, beside a table in which to say what's already owned.
import browser
import ./slip { Slip }
import ./stock_table { StockTable }
import ./table_hold { table_hold }

pub view Shop() {
  live hold = table_hold()

  <div class="shop">
    <section class="stock" tabindex="-1" on.mount={@hold.end_on_leaving(element)}>
      <h2>"What's in the plan"</h2>
      <p class="muted">
        "“Have” means all that you own, planted or not. Those come off the list, or the plants in the ground do if there are more of them."
      </p>
      <StockTable hold={@hold}/>
    </section>
    <Slip height={@hold.list_height}/>
  </div>
}
