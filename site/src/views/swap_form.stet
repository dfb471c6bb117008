// A dialog in which to choose the plant that takes another's place.
import locale
import widgets/dialog
import ../rules/species { Name }
import ../state/plan

fn others_than(species: Int) -> List<(Int, Name)> {
  var others =
    plan.saved.species.map((number, it) => (number, it.name)).filter(it => it.0 != species)
  locale.sort_by(edit others, it => it.1)
  others
}

pub view SwapForm(species: Int, name: Str, on.choose: Int, on.close) {
  var picked: Int? = none
  live others = others_than(species)

  // Another tab may have deleted the plant that was picked.
  live choice = @others.first_where(it => it.0 == @picked)?.0

  <dialog.Dialog class="swap-form" aria-labelledby="swap-title" on.close={on.close()}>
    <form on.submit={if @choice is some(number) { on.choose(number) }}>
      <h2 id="swap-title">"Swap {name}"</h2>
      if @others.is_empty() {
        <p class="muted">"There's no other plant yet. Describe one under Plants, in Design."</p>
      } else {
        <p class="muted">
          "Its groups keep their numbers and settings, and the new plants take the same places if they have room there. What's in the ground stays."
        </p>
        <label>
          "Swap for"
          <select autofocus value={@choice} on.change={@picked = value}>
            <option value="" disabled hidden>"Choose a plant"</option>
            for (number, other) in @others key number { <option value="{number}">{other}</option> }
          </select>
        </label>
      }
      <footer>
        <button type="button" on.click={on.close()}>"Cancel"</button>
        <button class="primary" disabled={@choice is none}>"Swap"</button>
      </footer>
    </form>
  </dialog.Dialog>
}
