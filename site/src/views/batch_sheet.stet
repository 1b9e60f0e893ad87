// What to weigh out for the batch, stage by stage.
import browser
import fields
import icons { Icon }
import extra/data_table { column }
import ../rules/batch { Batch, Input, Step }
import ../rules/findings { Scaled }
import ../rules/recipe { Stage }
import ../rules/shares { Hundredths }
import ../rules/sheet
import ../store
import ./plan_bar { PlanBar }
import ./tables
import ./words { kilograms }

live product = store.current.product

pub view BatchSheet(scaled: Scaled) {
  <PlanBar scaled={scaled}/>
  if scaled is :scaled(production) {
    made = production.batch
    <header class="row">
      <h2>"Batch sheet for {store.current.name}"</h2>
      <div class="row end no-print">
        <button
          on.click={Files.download(
            File([sheet.to_csv(@product, made)], "{store.current.name} batch.csv")
          )}
        >
          <Icon name={icons.download}/>"Download CSV"
        </button>
        <button on.click={Window.print()}><Icon name={icons.printer}/>"Print"</button>
      </div>
    </header>
    <div class="sheet">
      for at, stage in @product.stages() key stage.id {
        <StepCard
          number={at + 1}
          stage={stage}
          step={made.step(stage.id)}
          salt={production.salt_by_stage[stage.id]}
          made={made}
        />
      }
      <section class="card stores">
        <h3>"From the stores"</h3>
        <Weighings
          label="From the stores"
          rows={sheet.pull_list(made)
            .map(it => Weighing { id: it.name, name: it.name, weight: kilograms(it.weight) })}
        />
      </section>
    </div>
  }
}

view StepCard(number: Int, stage: Stage, step: Step, salt: Hundredths, made: Batch) {
  live rows = List.filled_by(step.inputs.size, at => {
    input = step.inputs[at]
    Weighing {
      id: "{at}",
      name: input.name,
      note: note_on(input, made),
      weight: kilograms(input.grams),
    }
  })

  <section class="card step">
    <hgroup>
      <h3><span class="step-number">"{number}"</span> " {stage.name}"</h3>
      if not stage.method.is_blank() { <p>{stage.method}</p> }
    </hgroup>
    <Weighings label="What goes into {stage.name}" rows={@rows}/>
    <p class="sum">
      <span><b>{kilograms(step.going_in())}</b> " in"</span>
      " = "
      <span><b>{kilograms(step.kept)}</b> " kept"</span>
      " + "
      <span><b>{kilograms(step.discarded)}</b> " discarded"</span>
    </p>
    <p class="expected-salt">
      "Salt in what's kept: " <b>"{salt}%"</b>
      if stage.reading() is not none { " measured" }
    </p>
  </section>
}

fn note_on(input: Input, made: Batch) -> Text {
  var notes = List<Text>()
  if made.steps.find_where(step => step.stage_id == input.stage_id) is some(at) {
    notes.push("from step {at + 1}")
  }

  if input.role == :bath { notes.push("bath") }
  notes.join(", ")
}

data Weighing { id: Text, name: Text, note: Text = "", weight: Text }
Weighing is fields.Fields

view Weighings(label: Str, rows: List<Weighing>) {
  live columns = [
    column("name", "Weigh out", sortable: false, cell_class: "wrap"),
    column("weight", "Weight", sortable: false, numeric: true),
  ]
  live table = data_table.table(rows, row => row.id, @columns, tables.every_row)

  <data_table.Table table={@table} label={label} cards={false} class="dense">
    view cell(row, field) {
      if field == "weight" {
        {row.weight}
      } else {
        "{row.name} " <small class="muted">{row.note}</small>
      }
    }
  </data_table.Table>
}
