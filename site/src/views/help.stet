// What the page does, what it assumes, and its keys.
import widgets/dialog
import widgets/shortcuts
import ../state/commands

pub view Help(on.close) {
  <dialog.Dialog class="help" aria-label="How it works" on.close={on.close()}>
    <div class="stack">
      <h2>"How it works"</h2>
      <p>
        "Shape your "
        <b>"bed"</b>
        ", put a "
        <b>"spot"</b>
        " wherever you look at it from, and add "
        <b>"plants"</b>
        ". Drag a group on the plan, and its plants find room round the others. Your plan is kept in this browser."
      </p>
      <ul>
        <li>
          "A flower counts only if it's blooming, and no nearer plant's leaves are in the way. Each plant has a few flowers that stand for all of its own."
        </li>
        <li>"A dormant plant is a dashed circle. It hides nothing, and keeps its ground."</li>
        <li>
          "A group that's ticked “In the ground” has a padlock and dark rings. It stays put, and is older by its years there."
        </li>
        <li>
          "Most new plants start at half size in year 1. An orange ring on the plan means that one has grown into its neighbor."
        </li>
        <li>
          "The sizes and seasons are typical of a mild northern garden. Edit any plant to match yours."
        </li>
      </ul>
      <h3>"Keys"</h3>
      <p>"The arrow keys move the marker that has the focus by 10 cm, or by 50 with Shift."</p>
      <shortcuts.Sheet commands={commands.all}/>
      <footer><button class="primary" on.click={on.close()}>"Close"</button></footer>
    </div>
  </dialog.Dialog>
}
