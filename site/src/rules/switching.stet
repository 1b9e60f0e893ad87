// Switches a stage between entered gains and losses, and measurements.
import ./balance { Problem, changes_in, follow }
import ./nesting
import ./pantry { Ingredient }
import ./recipe { Change, Grams, Matter, Measurement, Stage, Tenths }

pub type Refusal =
  | unknown_changes(Problem)
  | unfit_weight(kept: Tenths)
  | unfit_change(matter: Matter, change: Tenths)
  | would_break(Problem)

// The product, with one of its stages switched. An impossible stage can be switched too, since that
// may be the way to mend it.
pub fn switched(product: Stage, id: Int, is_measured: Bool, pantry: [Ingredient]) -> Stage
    fails Refusal {
  stage = nesting.find(product, id) else return product
  replacement = if is_measured { as_measured(stage) } else { as_entered(stage, pantry) }
  var changed = copy product
  nesting.change_stage(edit changed, id, it => it = replacement)

  // Rounding the changes can spoil a later stage, as well as this one.
  earlier = product.stages()
  for at, later in changed.stages() {
    if later != earlier[at] and problem_with(later, pantry) is some(problem) {
      if problem_with(earlier[at], pantry) is none { fail Refusal.would_break(problem) }
    }
  }

  changed
}

fn as_measured(stage: Stage) -> Stage fails Refusal {
  if stage.measured is not none { return stage }

  weight = Tenths.units(stage.kept())
  kept = Grams.of(weight) else fail Refusal.unfit_weight(weight)
  Stage { ..stage, measured: Measurement { kept } }
}

fn as_entered(stage: Stage, pantry: [Ingredient]) -> Stage fails Refusal {
  changes = changes_in(stage, pantry) catch problem { fail Refusal.unknown_changes(problem) }
  water = fitted(:water, changes.shown(:water))
  salt = fitted(:salt, changes.shown(:salt))
  Stage { ..stage, water, salt, measured: none }
}

fn fitted(matter: Matter, change: Tenths) -> Change fails Refusal {
  Change.of(change) else fail Refusal.unfit_change(matter, change)
}

fn problem_with(stage: Stage, pantry: [Ingredient]) -> Problem? {
  _ = follow(stage, pantry) catch problem { return problem }
  none
}
