// The list of plants to buy, which can be copied, downloaded or printed, and has a Swap on each
// line.
import browser
import icons { Icon }
import widgets/toasts
import ../rules/shopping { Need }
import ../state/buying
import ../state/plan
import ../state/swapping
import ./swap_form { SwapForm }

// With a `height`, it keeps that however many lines it has.
pub view Slip(height: F64?) {
  live needs = buying.to_buy()
  live total = @needs.sum(need => need.to_buy)

  // The old line goes, so the focus moves to the new plant's, or to the heading if it has none.
  action swap(from: Int, to: Int) {
    restart if running

    swapping.swap(from, to)
    await next_draw()
    Window.focus(if @needs.any(need => need.species == to) { "swap-{to}" } else { "to-buy" })
  }

  <section class="slip" class.held={height is not none} style.--held-height="{height else 0.0}px">
    <h2 id="to-buy" tabindex="-1">"To buy: {@total.with_noun("plant", "plants")}"</h2>
    if plan.shown.bed.plants.is_empty() {
      <p class="muted">"Plants appear here as you put them in the bed."</p>
    } else if @needs.is_empty() {
      <p class="muted">"You already have every plant in the plan."</p>
    } else {
      <footer>
        <button class="small primary" on.click={copy_list(as_text(@needs))}>
          <Icon name={icons.clipboard_list}/>"Copy"
        </button>
        <button
          class="small"
          on.click={Files.download(File([as_text(@needs)], "shopping-list.txt"))}
        >
          <Icon name={icons.download}/>"Download"
        </button>
        <button class="small" on.click={Window.print()}><Icon name={icons.printer}/>"Print"</button>
      </footer>
      <ul>
        for need in @needs key need.species {
          <Line need={need} on.swap={swap(need.species, value)}/>
        }
      </ul>
    }
  </section>
}

view Line(need: Need, on.swap: Int) {
  var is_choosing = false

  <li>
    <div class="names">
      <span>"{need.to_buy} × {need.name}"</span> <i class="muted">{need.latin}</i>
    </div>
    <button
      id="swap-{need.species}"
      class="small"
      aria-label="Swap {need.name}"
      on.click={@is_choosing = true}
    >
      "Swap"
    </button>
    if @is_choosing {
      <SwapForm
        species={need.species}
        name={need.name}
        on.choose={
          @is_choosing = false
          on.swap(value)
        }
        on.close={@is_choosing = false}
      />
    }
  </li>
}

fn as_text(needs: [Need]) -> Text {
  needs
    .map(
      need => "{need.to_buy} × {need.name}"
        + if need.latin.is_empty() { "\n" } else { " ({need.latin})\n" }
    )
    .join("")
}

action copy_list(text: Text) {
  skip if running

  toasts.show(
    if await Clipboard.write(text) {
      "The list is copied."
    } else {
      "This browser wouldn't copy the list."
    }
  )
}
