import widgets/dialog
import widgets/shortcuts
import widgets/toasts
import widgets/tooltips
import ./rules/row
import ./survey
import ./views/adjustment { Adjustment }
import ./views/declination_field
import ./views/notebook_sheet { NotebookSheet }
import ./views/panels { Panels }
import ./views/readings
import ./views/resurvey_list { ResurveyList }
import ./views/suspect_list { SuspectList }
import ./views/toolbar { Toolbar }
import ./views/verdict { VerdictBanner }

// Nothing on the page corrects a reading but an Accept button, and nothing saves the notebook but
// the edits in survey.stet.
claim never uses row.accept except [suspect_list.accept]
claim never uses Storage.set except [survey.save]

// Every other edit goes through `Notebook.apply`, whose claims say which readings it leaves alone.
claim never uses survey.save except [
  survey.apply,
  survey.accept,
  survey.open,
  survey.step_back,
  survey.step_forward,
]

// A reading is typed over, marked, removed or replaced only by the controls that say so.
claim never uses survey.write except [readings.Entry]
claim never uses survey.mark except [readings.MarkItems, suspect_list.mark]
claim never uses survey.remove_leg except [readings.LegMenu]

claim never uses survey.open except [
  toolbar.start_new_loop,
  toolbar.open_example,
  toolbar.open_import,
]

// The loop is turned only by what's entered in the Declination field.
claim never uses survey.set_declination except [declination_field.DeclinationField]

// Undo and Redo change readings too, so only their buttons and keys may ask for them.
claim never uses survey.step_back except [toolbar.HistoryButtons, take_history_step]
claim never uses survey.step_forward except [toolbar.HistoryButtons, take_history_step]

type Step = back | forward

fn take_history_step(step: Step) {
  match step {
    :back => survey.step_back()
    :forward => survey.step_forward()
  }
}

view Page() {
  var listener = shortcuts.Listener()
  live commands = [
    shortcuts.Command { id: Step.back, label: "Undo", keys: "mod+z" },
    shortcuts.Command { id: Step.forward, label: "Redo", keys: "mod+shift+z" },
    shortcuts.Command { id: Step.forward, label: "Redo", keys: "mod+y" },
  ]

  fn press(key: KeyEvent) {
    // The notebook's fields have no undo of their own, so the keys work in them too.
    step = @listener.press(KeyEvent { ..key, in_text_field: false }, @commands) else return
    take_history_step(step)
  }

  <div class="page" on.keydown={press(event)}>
    <header class="masthead">
      <img src="/icon.svg" alt="" width="36" height="36"/>
      <hgroup>
        <h1>"Closing a Cave Loop"</h1>
        <p>"A loop should end where it began. When it doesn't, find the slip."</p>
      </hgroup>
      <Toolbar/>
    </header>
    if survey.is_standing_in {
      <p class="alert warning" role="alert">
        "The saved loop couldn't be read, so this is an example."
      </p>
    }
    <main>
      <div class="findings">
        <VerdictBanner/>
        <Panels/>
        match survey.diagnosis.verdict {
          :blunder(inquiry) => {
            // The list that the headline is about comes first.
            if inquiry.points_to_resurvey() { <ResurveyList fits={inquiry.best_fits}/> }
            <SuspectList inquiry={inquiry}/>
            if not inquiry.points_to_resurvey() { <ResurveyList fits={inquiry.best_fits}/> }
          }
          :ordinary(_) => <Adjustment/>
          :unfinished(_) => {}
        }
      </div>
      <NotebookSheet/>
    </main>
    <dialog.ConfirmDialog/>
    <toasts.ToastList/>
    <tooltips.Tooltips/>
  </div>
}
