// A batch as the plant reads it: what to draw from the stores, and each stage as a spreadsheet.
import csv
import ./batch { Batch, purchases_of }
import ./flattened { Entry, add_up, is_ranked, lists }
import ./recipe { Stage }

// Each bought ingredient once, in grams. One that rounds to nothing is still listed.
pub fn pull_list(made: Batch) -> List<Entry> {
  claim is_ranked(result)
  claim every entry in result { entry.weight == purchases_of(made.steps, entry.name) }
  claim every name: Text { purchases_of(made.steps, name) == 0 or lists(result, name) }

  add_up(made.bought().map(input => Entry { name: input.name, weight: input.grams }))
}

pub data Unweighed { line: Text, stage: Text }

// The lines that round to nothing, in the order of the sheet.
pub fn unweighed(made: Batch) -> List<Unweighed> {
  claim result.is_empty() == every step in made.steps {
    every input in step.inputs { input.grams > 0 }
  }

  claim every named: Unweighed {
    result.has(named) == any step in made.steps {
      step.stage_name == named.stage
        and any input in step.inputs { input.name == named.line and input.grams == 0 }
    }
  }

  made.steps.flat_map(step => step.inputs
    .filter(input => input.grams == 0)
    .map(input => Unweighed { line: input.name, stage: step.stage_name }))
}

pub fn to_csv(product: Stage, made: Batch) -> Text {
  var writer = csv.Writer.for_people(',')
  writer.write_row(["Stage", "Item", "Kind", "Grams"])
  for stage in product.stages() {
    step = made.step(stage.id)
    for input in step.inputs {
      writer.write_row([stage.name, input.name, input.role.name, "{input.grams}"])
    }

    writer.write_row([stage.name, "", "kept", "{step.kept}"])
    writer.write_row([stage.name, "", "discarded", "{step.discarded}"])
  }

  // Without this mark, Excel garbles Korean names.
  "\u{feff}{writer.take_text()}"
}
