// The table that the readings are typed into.
import fields
import icons { Icon }
import extra/data_table
import widgets/menus
import ../preview
import ../rules/notebook { Column, columns }
import ../rules/reading { Field }
import ../rules/row { Row }
import ../survey

// The cells read their text from the notebook, so the table needs only each row's number.
data LegNumber { leg: Size }
LegNumber is fields.Fields

fn table_columns() -> List<data_table.Column> {
  [data_table.column("leg", "Leg", sortable: false)]
    + columns.map(
      column => data_table.column(
        column.label(),
        column.label(),
        numeric: column is :reading(_),
        has_data: false,
      )
    )
    + [data_table.actions_column("Actions")]
}

pub view Readings() {
  live numbers = List.filled_by(survey.notebook.rows.size, index => LegNumber { leg: index + 1 })
  live table = data_table.table(@numbers, it => "{it.leg}", table_columns(), is_paged: false)

  <data_table.Table
    table={@table}
    label="Readings"
    empty="There are no legs yet."
    cards={false}
    class="readings"
  >
    // Every row is drawn, and not just those in view, so that the keys can move to any of them.
    view body() {
      for index, row in @table.page key index {
        <data_table.TableRow table={@table} index={index} row={row} cell={LegCell}/>
      }
    }
  </data_table.Table>
  <p class="hint">
    if survey.has_marks {
      "A ticked reading matches the notes, so it isn't suspected. Its leg's menu can unmark it."
    } else {
      "Use a leg's menu to tick off the readings that match the notes."
    }
  </p>
  if survey.is_corrected {
    <p class="hint">"A crossed-out reading is what was typed, before it was corrected."</p>
  }
  <button disabled={survey.is_full} on.click={add_leg()}>
    <Icon name={icons.plus}/>
    "Add a leg"
  </button>
}

view LegCell(number: LegNumber, field: Text) {
  index = number.leg - 1
  row = survey.notebook.rows.get(index) else return

  if columns.first_where(column => column.label() == field) is some(column) {
    <Entry index={index} row={row} column={column}/>
  } else if field == "leg" {
    "{number.leg}"
  } else {
    <LegMenu index={index}/>
  }
}

pub fn entry_id(index: Size, column: Column) -> HtmlName {
  "leg-{index}-{columns.find(column) else 0}"
}

view Entry(index: Size, row: Row, column: Column) {
  text = column.text_in(row)
  is_invalid =
    column is :reading(field) and not text.is_blank() and field.complaint(text) is not none
  is_marked = column is :reading(field) and row.cell(field).is_marked
  is_suspect =
    preview.trial is some(trial) and trial.index == index and column == :reading(trial.field)

  <div class="entry" class.is-suspect={is_suspect} class.is-marked={is_marked}>
    if column is :reading(field) and row.cell(field).was is some(was) {
      <del>{was}</del>
    }
    <input
      id={entry_id(index, column)}
      aria-label="{column.label()}, leg {index + 1}"
      aria-invalid={is_invalid}
      aria-description={if is_marked { some("Matches the notes") } else { none }}
      inputmode={if column is :reading(:length) | :reading(:bearing) { "decimal" } else { "text" }}
      placeholder=" "
      autocomplete="off"
      spellcheck="false"
      value={text}
      on.input={survey.write(index, column, value)}
      on.blur={survey.finish_writing()}
      on.keydown.enter={go_on(index, column)}
      on.keydown.up.prevent={if index > 0 { Window.focus(entry_id(index - 1, column)) }}
      on.keydown.down.prevent={
        if index + 1 < survey.notebook.rows.size { Window.focus(entry_id(index + 1, column)) }
      }
    />
    if is_marked { <span class="tick"><Icon name={icons.check}/></span> }
  </div>
}

// Enter goes through the readings in the order that they're copied, and adds legs until the loop is
// finished.
fn go_on(index: Size, column: Column) {
  position = columns.find(column) else return
  if columns.get(position + 1) is some(next) {
    Window.focus(entry_id(index, next))
  } else if index + 1 < survey.notebook.rows.size {
    Window.focus(entry_id(index + 1, :reading(:length)))
  } else if survey.diagnosis.verdict == :unfinished(:still_open) {
    add_leg()
  }
}

fn add_leg() {
  if not survey.add_leg() { return }
  Window.focus(entry_id(survey.notebook.rows.size - 1, :reading(:length)))
}

view LegMenu(index: Size) {
  fn insert_leg() {
    if survey.insert_leg_after(index) { Window.focus(entry_id(index + 1, :to)) }
  }

  <menus.Menu class="ghost icon small" aria-label="Actions for leg {index + 1}">
    view label() { <Icon name={icons.ellipsis_vertical}/> }
    <menus.MenuItem disabled={survey.is_full} on.click={insert_leg()}>
      "Insert a leg below"
    </menus.MenuItem>
    <menus.MenuItem on.click={survey.remove_leg(index)}>"Remove this leg"</menus.MenuItem>
    <hr/>
    <MarkItems index={index}/>
  </menus.Menu>
}

view MarkItems(index: Size) {
  row = survey.notebook.rows.get(index) else return
  filled = Field.all.filter(field => row.cell(field).can_be_marked())

  <menus.MenuItem
    disabled={filled.all(field => row.cell(field).is_marked)}
    on.click={survey.mark(index, Field.all, true)}
  >
    "Mark all three as matching the notes"
  </menus.MenuItem>
  for field in Field.all {
    is_marked = row.cell(field).is_marked
    <menus.CheckboxItem
      checked={is_marked}
      disabled={not filled.has(field)}
      on.click={survey.mark(index, [field], not is_marked)}
    >
      "{field.label} matches the notes"
    </menus.CheckboxItem>
  }
}
