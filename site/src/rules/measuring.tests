import ./balance { Problem, changes_in, follow }
import ./book { Book, max_levels }
import ./findings
import ./fixtures { food, measured, nested, paste, salted, small_pantry }
import ./model
import ./random_recipes { product_from }
import ./recipe { Grams, GramsOrZero, Line }
import ./saltiness

fn shown_in(stage: Stage) -> List<Tenths> {
  changes = changes_in(stage, small_pantry)
  Matter.all.map(matter => changes.shown(matter))
}

fn salt_in(stage: Stage) -> Percent { saltiness.of_stage(stage, small_pantry) }

test "the salt gives the reading, and the water then gives the weight" {
  stage = measured(salted(), 750, 4)
  expect shown_in(stage) == [-280, 30, 0] and salt_in(stage) == 4
  expect follow(stage, small_pantry).kept.weight() == 750_000_000
  expect follow(stage, small_pantry).discarded == 1_250_000_000
}

expect shown_in(measured(salted(), 750, none)) == [-270, 20, 0]

test "solids and trimming stay as entered, and trimmings are as salty as what's kept" {
  stage = measured(Stage { ..salted(), solids: -10, waste: 50 }, 750, 4)
  expect shown_in(stage) == [-222, 32, -10] and salt_in(stage) == 4
}

test "no salt moves if the stage would show the reading anyway" {
  // The paste has 22 g of salt, which is 12.222% of 180 g.
  expect changes_in(measured(paste(), 180, 12.22), small_pantry).salt == 0
  expect changes_in(measured(paste(), 180, 12.21), small_pantry).salt == -22_000
  expect changes_in(measured(paste(), 180, 12.23), small_pantry).salt == 14_000
}

test "a reading is shown exactly, even if trimming tips the figure that it would have had" {
  // It's 1.0046% salt, but the 0.1 g that's kept has 1,005 micrograms, which would show as 1.01%.
  brine = Stage { id: 1, name: "brine", lines: [food("salt", 1004.6), food("chili", 98_995.4)] }
  stage = Stage { ..brine, lines: brine.lines + [fixtures.bath("water", 10)], waste: 99_999.9 }
  expect salt_in(stage) == 1.01
  expect salt_in(measured(stage, 0.1, 1)) == 1 and salt_in(measured(stage, 0.1, 1.01)) == 1.01
}

test "half a tenth of salt is shown as a whole one, and the water still makes up the weight" {
  expect shown_in(measured(salted(), 805, 1)) == [-203.1, 8.1, 0]
  expect shown_in(measured(paste(), 185, 11)) == [-13.3, -1.7, 0]
  expect follow(measured(paste(), 185, 11), small_pantry).kept.salt.sum(it => it.weight)
    == 20_350_000
}

test "a stage can need all that its food or its bath holds, but no more" {
  expect salt_in(measured(salted(), 200, 50)) == 50 and salt_in(measured(paste(), 30, 0)) == 0
  expect follow(measured(salted(), 1000, 10.01), small_pantry) fails Problem {
    fault: :gains_too_much(:salt, 100_000_000),
    needed: some(100.1),
    ..,
  }

  expect follow(measured(paste(), 29.9, 0), small_pantry) fails Problem {
    fault: :loses_too_much(:water, 148_000_000),
    needed: some(148.1),
    ..,
  }
}

test "a change that was entered isn't blamed on the measurements" {
  expect follow(measured(Stage { ..salted(), salt: 101 }, 800, none), small_pantry) fails Problem {
    fault: :gains_too_much(:salt, _),
    needed: none,
    ..,
  }
}

test "only a reading needs the stages before it to be possible" {
  stage = Stage { id: 1, name: "rinse", lines: [nested(Stage { ..salted(), salt: 101 }, 100)] }
  expect shown_in(measured(stage, 90, none)) == [-10, 0, 0]
  expect changes_in(measured(stage, 90, 1), small_pantry) fails Problem { stage_id: 2, .. }
}

test "a measured stage keeps its weight, shows its reading and moves what the model does" (
  seed: u32,
) {
  for stage in product_from(seed).stages() {
    measured = stage.measured else continue
    kept = follow(stage, small_pantry).kept
    expect kept.weight() == measured.kept.units * 100_000
    expect measured.reading is none or saltiness.estimate(kept).percent == measured.reading

    shown = Matter.all.map(matter => changes_in(stage, small_pantry).shown(matter))
    for at, gain in model.gains(stage, model.cells_of(stage, :food)) {
      expect (model.grams(shown[at]) - gain).abs() < 0.0501
    }

    expect stage.weight_of(:food) + shown.sum(it => it.units) - stage.waste.units
      == measured.kept.units
  }
}

type Weighed { used: Grams, kept: Grams, reading: Percent?, waste: GramsOrZero }
type Weighings = List<Weighed> where it.size < max_levels

test "any measurements are either met exactly, with every allergen, or refused" (
  layers: Weighings,
) {
  var product = Stage { id: 0, name: "first", lines: [food("soy sauce", 0.1)] }
  for at, layer in layers {
    lines: List<Line> = [
      nested(product, layer.used),
      fixtures.bath("water", 1_000_000),
      fixtures.bath("salt", 1_000_000),
    ]
    next = Stage { id: at + 1, name: "next", lines, waste: layer.waste }
    tried = measured(next, layer.kept, layer.reading)
    match findings.work_out(Book { product: tried, pantry: small_pantry }) {
      :stuck(problem) => expect problem.stage_id == next.id and problem.needed is not none
      :found(found) => {
        expect follow(tried, small_pantry).kept.weight() == layer.kept.units * 100_000
        expect layer.reading is none or found.salt.percent == layer.reading
        expect found.label.allergens == [:soy, :wheat]
        product = tried
      }
    }
  }
}
