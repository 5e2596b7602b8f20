import browser
import icons { Icon }
import widgets/dialog
import widgets/menus
import ../downloads { readings_csv }
import ../preview
import ../rules/examples { Example, has_own_loop }
import ../rules/notebook { Notebook }
import ../rules/row { Row }
import ../survey
import ./import_dialog { ImportDialog }
import ./readings { entry_id }

action start_new_loop() {
  skip if running

  if not await may_replace_with(survey.notebook.next_loop()) { return }
  if replace_with(survey.notebook.next_loop()) { Window.focus(entry_id(0, :reading(:length))) }
}

action open_example(example: Example) {
  skip if running

  if await may_replace_with(example.notebook()) { _ = replace_with(example.notebook()) }
}

fn open_import(rows: List<Row>) -> Bool {
  replace_with(Notebook { ..survey.notebook, title: "", rows })
}

// Another loop may well have the same reading in the same place as the one that was picked.
fn replace_with(other: Notebook) -> Bool {
  preview.forget_pick()
  survey.open(other)
}

// Undo can bring a loop back, but not after a reload.
fn may_replace_with(other: Notebook) -> Bool {
  keeps_errors = other.unit == survey.unit and other.errors == survey.notebook.errors
  keeps_declination = other.declination == survey.declination
  if keeps_errors and keeps_declination and not has_own_loop(survey.notebook) { return true }
  await dialog.confirm(
    "Replace what you've entered?",
    detail: "The page keeps one loop at a time{what_else_changes(keeps_errors, keeps_declination)}.",
    accept: "Replace",
    is_destructive: true,
  )
}

table what_else_changes(keeps_errors: Bool, keeps_declination: Bool) -> Str {
  true  | true  => ""
  false | true  => ", and this one has its own unit and usual errors"
  true  | false => ", and this one has a declination of 0"
  false | false => ", and this one has its own unit and usual errors, and a declination of 0"
}

fn download_readings() {
  Files.download(File([readings_csv(survey.notebook.rows, survey.unit)], "readings.csv"))
}

pub view Toolbar() {
  var is_importing = false

  // This is kept here, since a stray click or key closes the dialog.
  var text_to_import = ""

  fn finish_import(rows: List<Row>) {
    if not open_import(rows) { return }
    (@is_importing, @text_to_import) = (false, "")
  }

  if @is_importing {
    <ImportDialog
      text={edit @text_to_import}
      warns={has_own_loop(survey.notebook)}
      on.import={finish_import(value)}
      on.close={@is_importing = false}
    />
  }
  <div class="row toolbar">
    <button class="ghost" on.click={start_new_loop()}><Icon name={icons.plus}/>"New loop"</button>
    <menus.Menu class="ghost">
      view label() { <Icon name={icons.flashlight}/>"Examples" }
      for example in Example.all {
        <menus.MenuItem on.click={open_example(example)}>{example.label}</menus.MenuItem>
      }
    </menus.Menu>
    <button class="ghost" on.click={@is_importing = true}>
      <Icon name={icons.clipboard_paste}/>"Import"
    </button>
    <button class="ghost" on.click={download_readings()}>
      <Icon name={icons.download}/>"Download"
    </button>
    <HistoryButtons/>
  </div>
}

view HistoryButtons() {
  <button
    class="ghost icon"
    aria-label="Undo"
    data-tip="Undo"
    disabled={not survey.can_undo}
    on.click={survey.step_back()}
  >
    <Icon name={icons.undo_2}/>
  </button>
  <button
    class="ghost icon"
    aria-label="Redo"
    data-tip="Redo"
    disabled={not survey.can_redo}
    on.click={survey.step_forward()}
  >
    <Icon name={icons.redo_2}/>
  </button>
}
