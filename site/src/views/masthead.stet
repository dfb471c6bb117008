// The title, and the commands that apply to the whole plan.
import browser
import icons { Icon }
import json
import uploads
import widgets/dialog
import widgets/menus
import widgets/tabs
import widgets/toasts
import ../rules/garden { Garden }
import ../state/history
import ../state/panels { Screen }
import ../state/plan
import ../state/replacing
import ../state/unread
import ./help { Help }
import ./replace_question { ReplaceQuestion }

pub view Masthead() {
  var shows_help = false

  <header class="masthead">
    <h1><Icon name={icons.flower_2}/>"Flower Border " <span>"Through the Year"</span></h1>
    <tabs.Tabs
      id="screen"
      class="screens"
      aria-label="Screens"
      items={Screen.all}
      selected={panels.screen}
      on.select={panels.show_screen(value)}
    >
      view label(screen) { {screen.label} }
    </tabs.Tabs>
    <button
      class="ghost icon"
      aria-label="Undo"
      data-tip="Undo"
      disabled={not history.can_undo}
      on.click={plan.step_back()}
    >
      <Icon name={icons.undo_2}/>
    </button>
    <button
      class="ghost icon"
      aria-label="Redo"
      data-tip="Redo"
      disabled={not history.can_redo}
      on.click={plan.step_forward()}
    >
      <Icon name={icons.redo_2}/>
    </button>
    <menus.Menu class="ghost" aria-label="New">
      view label() {
        <Icon name={icons.file_plus}/><span class="wide-only">"New"</span>
      }
      <menus.MenuItem on.click={replacing.propose(:empty_bed)}>"Empty bed"</menus.MenuItem>
      <menus.MenuItem on.click={replacing.propose(:example)}>"Example border"</menus.MenuItem>
    </menus.Menu>
    <uploads.FileButton
      class="ghost"
      aria-label="Open"
      accept=".json,application/json"
      multiple={false}
      on.files={for file in value { open_file(file) }}
    >
      <Icon name={icons.folder_open}/><span class="wide-only">"Open"</span>
    </uploads.FileButton>
    <button class="ghost" aria-label="Save a copy" on.click={replacing.save_copy()}>
      <Icon name={icons.download}/><span class="wide-only">"Save a copy"</span>
    </button>
    <button
      class="ghost icon"
      aria-label="How it works"
      data-tip="How it works"
      on.click={@shows_help = true}
    >
      <Icon name={icons.info}/>
    </button>
    if @shows_help { <Help on.close={@shows_help = false}/> }
    if replacing.proposed is some(replacement) { <ReplaceQuestion replacement={replacement}/> }
    if unread.exists { <UnreadPlan/> }
  </header>
}

view UnreadPlan() {
  fn discard() {
    question = "Discard the plan that couldn't be read?"
    if await dialog.confirm(question, accept: "Discard", is_destructive: true) { unread.discard() }
  }

  <div class="alert warning" role="alert">
    if plan.is_unreadable {
      "The plan that was saved in this browser couldn't be read, so this is the example."
    } else {
      "A plan that couldn't be read is still kept in this browser."
    }
    <button
      class="small"
      on.click={Files.download(File([unread.saved_text()], "flower-border-unread.json"))}
    >
      "Download it"
    </button>
    if not plan.is_unreadable {
      <button class="small ghost" on.click={await discard()}>"Discard it"</button>
    }
  </div>
}

action open_file(file: File) {
  queue if running

  text = await Files.read_text(file) else ""
  if json.try_decode<Garden>(text) is some(garden) {
    replacing.propose(:file(garden))
  } else {
    toasts.show("That file isn't a plan from this page, so nothing has changed.", kind: :error)
  }
}
