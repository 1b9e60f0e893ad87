import ./fixtures { bath, food, measured, nested, paste, salted, small_pantry }
import ./label
import ./random_recipes { product_from }
import ./sample

fn flipped(stage: Stage) -> Stage {
  switched(stage, stage.id, stage.measured is none, small_pantry)
}

expect flipped(salted()) == measured(salted(), 800, none)
expect flipped(measured(paste(), 185, 11)) == Stage { ..paste(), water: -13.3, salt: -1.7 }

test "switching to measured changes no figure, and switching back restores the stage" {
  id = each(1..=9)
  product = switched(sample.kimchi(), id, true, sample.starting_pantry)
  expect product.stages().filter(it => it.measured is not none).map(it => it.id) == [id]
  expect follow(product, sample.starting_pantry) == follow(sample.kimchi(), sample.starting_pantry)
  expect switched(product, id, false, sample.starting_pantry) == sample.kimchi()
}

test "a stage that's switched to what it already is stays as it was" {
  stage = each(salted(), measured(salted(), 750, 4))
  expect switched(stage, stage.id, stage.measured is not none, small_pantry) == stage
}

test "a weight has to fit its field" {
  vat = Stage { id: 1, name: "vat", lines: [food("water", 1_000_000), food("salt", 0.1)] }
  expect flipped(vat) fails :unfit_weight(1_000_000.1)
  expect flipped(Stage { ..vat, waste: 0.1 }).kept() == 10_000_000
  expect flipped(Stage { ..vat, lines: [] }) fails :unfit_weight(0)
}

test "a change has to fit its field" {
  vat = Stage { id: 1, name: "vat", lines: [food("water", 1_000_000), food("water", 0.2)] }
  expect flipped(measured(vat, 0.1, none)) fails :unfit_change(:water, -1_000_000.1)
  expect flipped(measured(vat, 0.2, none)).water == -1_000_000

  heap = Stage { ..vat, lines: [food("salt", 1_000_000), food("salt", 1), food("chili", 1)] }
  expect flipped(measured(heap, 1, 0)) fails :unfit_change(:salt, -1_000_001)
}

test "a reading can't be switched back while a stage before it is impossible" {
  stage = Stage { id: 1, name: "rinse", lines: [nested(Stage { ..salted(), salt: 101 }, 100)] }
  expect flipped(measured(stage, 90, 1)) fails :unknown_changes(Problem { stage_id: 2, .. })
  expect flipped(measured(stage, 90, none)).water == -10
}

test "an impossible stage can be switched either way" {
  expect flipped(Stage { ..salted(), salt: 101 }).kept() == 8810
  expect flipped(measured(salted(), 1000, 20)).salt == 200
}

test "a switch is refused if rounding would take more salt than the stage has" {
  // It loses all of its 0.25 g, which is shown as 0.3 g.
  stage = Stage { id: 1, name: "rinse", lines: [food("fish sauce", 1), bath("water", 9)] }
  expect flipped(measured(stage, 1, 0)) fails :would_break(Problem { stage_id: 1, .. })
}

test "a switch is refused if rounding would spoil a later stage, whatever else is impossible" {
  // The paste keeps 20.35 g of salt, which would become 20.3 g.
  lines = [nested(measured(paste(), 185, 11), 370)]
  rinse = Stage { id: 4, name: "rinse", lines, salt: -40.7 }
  other = Stage { ..salted(), salt: each(20, 101) }
  product = Stage { id: 1, name: "kimchi", lines: [nested(other, 1), nested(rinse, 1)] }
  expect switched(product, 3, false, small_pantry) fails :would_break(Problem { stage_id: 4, .. })
}

test "no switch changes a stage's weight or loses an allergen, and one to measured changes nothing" (
  seed: u32,
) {
  product = product_from(seed)
  stages = product.stages()
  stage = stages[Int(seed) % stages.size]
  changed = switched(product, stage.id, stage.measured is none, small_pantry)
  expect changed != product and changed.stages().map(it => it.kept()) == stages.map(it => it.kept())
  expect label.draft(changed, small_pantry).allergens
    == label.draft(product, small_pantry).allergens
  if stage.measured is none {
    expect follow(changed, small_pantry) == follow(product, small_pantry)
  }
}
