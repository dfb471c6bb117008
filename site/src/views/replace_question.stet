// The question that's asked before the gardener's plan is replaced.
import widgets/dialog
import ../state/replacing { Replacement }

pub view ReplaceQuestion(replacement: Replacement) {
  <dialog.AlertDialog
    class="replace-question"
    aria-label="Replace your plan?"
    aria-describedby="what-goes"
    on.close={replacing.answer(:cancel)}
  >
    <div class="stack">
      <h2>"Replace your plan?"</h2>
      <p id="what-goes" class="muted">
        match replacement {
          :empty_bed => "An empty bed will take its place. Your list of plants stays."
          :example => "The example will take its place, and your own plants will go too."
          :file(_) => "The file's plan will take its place, and your own plants will go too."
        }
        " This browser keeps only one plan."
      </p>
      <footer>
        <button class="primary" on.click={replacing.answer(:save_first)}>
          "Save a copy first"
        </button>
        <button on.click={replacing.answer(:replace)}>"Replace"</button>
        <button autofocus on.click={replacing.answer(:cancel)}>"Cancel"</button>
      </footer>
    </div>
  </dialog.AlertDialog>
}
