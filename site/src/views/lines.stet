// The lines of one stage, to edit in place.
import fields
import icons { Icon }
import extra/data_table { column }
import ../place
import ../rules/correction { Spot, is_correctable }
import ../rules/pantry { list_allergens }
import ../rules/recipe { Grams, Role, Stage }
import ../rules/tracing
import ../store
import ./numbers
import ./salt_correction { SaltCorrection }
import ./tables

data Row {
  id: Text,
  at: Int,
  name: Text,
  stage_id: Int?,
  allergens: Text,
  role: Role,
  grams: Grams,
  is_correctable: Bool,
}

Row is fields.Fields

// A row's fields follow its id, so a half-typed weight stays with its line when another one goes.
// Lines of one ingredient can't be told apart, so they all get new ids when their number changes.
fn row_id(stage: Stage, at: Int) -> Text {
  line = stage.lines[at]
  if line.stage_id() is some(id) { return "stage {id}" }

  number = stage.lines[..=at].count(it => it.source == line.source)
  "{number} of {stage.lines.count(it => it.source == line.source)} {line.name()}"
}

fn row_for(stage: Stage, at: Int) -> Row {
  line = stage.lines[at]
  allergens = list_allergens(tracing.allergens_in(line.source, store.current.pantry))
  Row {
    id: row_id(stage, at),
    at,
    name: line.name(),
    stage_id: line.stage_id(),
    allergens,
    role: line.role,
    grams: line.grams,
    is_correctable: is_correctable(line),
  }
}

pub view Lines(stage: Stage) {
  live columns = [
    column("name", "Ingredient or stage", sortable: false, cell_class: "wrap"),
    column("role", "Used as", sortable: false),
    column("grams", "Grams", sortable: false),
    data_table.actions_column("Remove", width: 48),
  ]
  live rows = List.filled_by(stage.lines.size, at => row_for(stage, at))
  live table = data_table.table(@rows, row => row.id, @columns, tables.every_row)

  // A correction follows its row's id, and ends if that row goes or becomes a bath.
  var chosen_id: Text? = none
  live correcting: Row? = @rows.first_where(row => row.id == @chosen_id and row.is_correctable)
  task forget_a_lost_row {
    run while @chosen_id is not none and @correcting is none

    @chosen_id = none
  }

  <data_table.Table
    table={@table}
    label="What goes in"
    empty="Nothing goes in yet."
    cards={false}
    class="dense lines"
  >
    view cell(row, field) {
      <Cell id={stage.id} row={row} field={field} on.correct={@chosen_id = row.id}/>
    }
  </data_table.Table>
  if @correcting is some(row) {
    <SaltCorrection
      spot={Spot { stage_id: stage.id, at: row.at }}
      line={stage.lines[row.at]}
      stage_name={stage.name}
      on.close={@chosen_id = none}
    />
  }
}

view Cell(id: Int, row: Row, field: Str, on.correct) {
  // The next line slides under the pointer, so a double click would otherwise remove that too.
  fn remove(click_count: Int) {
    if click_count <= 1 and store.change_stage(id, it => it.lines.remove(row.at)) {
      Window.focus("remove-{row.at}")
    }
  }

  match field {
    "name" => <Name row={row} on.correct={on.correct()}/>
    "role" => <select
      aria-label="Use of {row.name}"
      value={row.role}
      on.change={store.change_stage(id, it => it.lines[row.at].role = value)}
    >
      <option value="food">"Food"</option>
      <option value="bath">"Bath"</option>
    </select>
    "grams" => <input
      id="grams-{row.at}"
      aria-label="Grams of {row.name}"
      inputmode="decimal"
      data-takes={numbers.takes_weight}
      value={row.grams}
      on.change={store.change_stage(id, it => it.lines[row.at].grams = value)}
    />
    else => <button
      id="remove-{row.at}"
      class="ghost icon small"
      aria-label="Remove {row.name}"
      on.click={remove(event.click_count)}
    >
      <Icon name={icons.x}/>
    </button>
  }
}

view Name(row: Row, on.correct) {
  <span class="name">
    if row.stage_id is some(id) {
      <button class="link" aria-label="Edit {row.name}" on.click={place.open_stage(id)}>
        <Icon name={icons.layers}/>{row.name}
      </button>
    } else {
      <span>{row.name}</span>
    }
    if not row.allergens.is_empty() { <span class="badge warning">{row.allergens}</span> }
    if row.is_correctable {
      <button
        class="link correct"
        aria-label="Correct salt with {row.name}"
        on.click={on.correct()}
      >
        "Correct salt"
      </button>
    }
  </span>
}
