import icons { Icon }
import widgets/menus
import ../rules/examples { Example }
import ../survey

pub view Toolbar() {
  <div class="row toolbar">
    <menus.Menu class="ghost">
      view label() { <Icon name={icons.flashlight}/>"Examples" }
      for example in Example.all {
        <menus.MenuItem on.click={survey.open(example.notebook())}>{example.label}</menus.MenuItem>
      }
    </menus.Menu>
    <button
      class="ghost icon"
      aria-label="Undo"
      data-tip="Undo"
      disabled={not survey.can_undo}
      on.click={survey.step_back()}
    >
      <Icon name={icons.undo_2}/>
    </button>
    <button
      class="ghost icon"
      aria-label="Redo"
      data-tip="Redo"
      disabled={not survey.can_redo}
      on.click={survey.step_forward()}
    >
      <Icon name={icons.redo_2}/>
    </button>
  </div>
}
