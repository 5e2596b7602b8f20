import uploads
import widgets/dialog
import ../importing/leg_text { read_rows }
import ../importing/unreadable { Unreadable }
import ../rules/closure { most_legs }
import ../rules/row { Row }
import ../survey

const sample = "A1  A2  11.27  037  -08\nA2  A3   9.17  343  -16"

// `warns` is whether there's a loop of the surveyor's that the imported one would replace.
pub view ImportDialog(edit text: Text, warns: Bool, on.import: List<Row>, on.close) {
  var problem = ""

  fn submit() {
    rows = read_rows(@text, survey.unit) catch e {
      @problem = explain(e)
      return
    }

    on.import(rows)
  }

  action open_file(file: File) {
    restart if running

    if await Files.read_text(file) is some(contents) {
      (@text, @problem) = (contents, "")
    } else {
      @problem = "That file couldn't be read as text."
    }
  }

  <dialog.Dialog aria-label="Import legs" on.close={on.close()}>
    <h2>"Import legs"</h2>
    <form on.submit={submit()}>
      <label>
        "From, to, length, bearing and slope, one leg to a line"
        <textarea
          aria-label="Legs"
          autofocus
          spellcheck="false"
          placeholder={sample}
          value={edit @text}
          on.input={@problem = ""}
        ></textarea>
        <small>"Paste from a spreadsheet, or paste Survex data lines."</small>
      </label>
      if @problem != "" { <p class="alert danger" role="alert">{@problem}</p> }
      if warns {
        <p class="muted">"These will replace the loop that you have now."</p>
      }
      <footer>
        <uploads.FileButton
          class="ghost"
          multiple={false}
          on.files={for file in value { open_file(file) }}
        >
          "Choose a file"
        </uploads.FileButton>
        <button type="button" on.click={on.close()}>"Cancel"</button>
        <button class="primary">"Use these legs"</button>
      </footer>
    </form>
  </dialog.Dialog>
}

fn explain(problem: Unreadable) -> Text {
  match problem {
    :not_five_columns(line) => "Line {line} isn't a leg. It should have just those five columns."
    :survex_command(line) => "Line {line} is a Survex command, which could change what the numbers mean. Paste just the legs."
    :strange_headings(line) =>
      "Line {line} looks like headings, but not from, to, length, bearing and slope in that order."
    :other_unit(line, heading, unit) => "Line {line} has the heading “{heading}”, but the page is in {survey.unit.name}. Choose {unit.name} first, and then import this again."
    :strange_unit(line, heading, field) => {
      needed = if field == :length { survey.unit.name } else { "degrees" }
      "Line {line} has the heading “{heading}”, but a {field.name} has to be in {needed}."
    }
    :no_legs => "There are no legs here yet."
    :too_many_legs => "A loop can have at most {most_legs} legs."
  }
}
