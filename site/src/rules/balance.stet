// Follows the water, salt and solids of each ingredient through a stage's trial.
import ./food { Food, Portion, drain_to, holds, mass, mentions, micrograms_per_tenth, weigh }
import ./measuring { Changes, changes_to, gives_the_reading, meets_reading }
import ./pantry { Ingredient, ingredient_named }
import ./recipe { Line, Matter, Role, Stage, Tenths, goes_into, has_yields, may_stay, must_stay }
import ./shares { Amount }

pub type Balance {
  pub readonly going_in: Food,
  pub readonly kept: Food,
  pub readonly discarded: Amount,
}
  // The grams going in equal the grams kept plus those discarded.
  claim @going_in.mass() == @kept.mass() + @discarded
  claim @kept.mass() > 0
  // No stage makes water, salt or solids out of nothing.
  claim @kept.is_part_of(@going_in)

// What makes a recorded trial impossible. `held` is how much there was to lose or to gain.
pub type Fault =
  | loses_too_much(matter: Matter, held: Amount)
  | gains_too_much(matter: Matter, held: Amount)
  | keeps_nothing

// `needed` is the size of the change that's at fault, as it's shown, if measurements call for it.
pub data Problem { stage_id: Int, stage_name: Text, fault: Fault, needed: Tenths? = none }

fn problem_in(stage: Stage, fault: Fault, changes: Changes) -> Problem {
  needed: Tenths? = match fault {
    :loses_too_much(matter, _) | :gains_too_much(matter, _) if stage.works_out(matter) =>
      changes.shown(matter).abs()
    else => none
  }

  Problem { stage_id: stage.id, stage_name: stage.name, fault, needed }
}

spec fn mass_as(lines: [Line], role: Role) -> Int {
  lines.sum(line => line.weight_as(role)) * micrograms_per_tenth
}

// Every line goes in, and the food is kept with its gains, less its losses and its waste. If
// that was weighed, it's what the scale said.
spec fn is_as_recorded(balance: Balance, stage: Stage) -> Bool {
  gained = stage.water.units + stage.salt.units + stage.solids.units - stage.waste.units
  balance.going_in.mass() == mass_as(stage.lines, :food) + mass_as(stage.lines, :bath)
    and balance.kept.mass() == match stage.measured {
      some(measured) => measured.kept.units * micrograms_per_tenth
      none => mass_as(stage.lines, :food) + gained * micrograms_per_tenth
    }
}

// `pantry` has to have every ingredient that the stage uses.
pub fn follow(stage: Stage, pantry: [Ingredient]) -> Balance fails Problem {
  claim if succeeds { is_as_recorded(result, stage) }
  claim if succeeds { meets_reading(result.kept, stage) }
  claim if succeeds { has_yields(stage) }
  claim if succeeds {
    every name: Text { result.kept.has(name) == goes_into(name, stage) }
  }

  claim if succeeds {
    every name: Text { not must_stay(name, stage) or result.kept.holds(name) }
  }

  claim if succeeds {
    every name: Text { may_stay(name, stage) or not result.kept.holds(name) }
  }

  settle(stage, gather(stage.lines, :food, pantry), gather(stage.lines, :bath, pantry))
}

// What a stage gains and loses, whether or not it can. A reading needs its food to be possible.
pub fn changes_in(stage: Stage, pantry: [Ingredient]) -> Changes fails Problem {
  changes_to(
    if stage.reading() is none { Food {} } else { gather(stage.lines, :food, pantry) },
    stage,
  )
}

// Mixes the lines that have one role.
fn gather(lines: [Line], role: Role, pantry: [Ingredient]) -> Food fails Problem {
  claim if succeeds { result.mass() == mass_as(lines, role) }
  claim if succeeds {
    every line in lines { line.role != role or line.has_yields() }
  }

  claim if succeeds {
    every name: Text {
      result.has(name) == any line in lines { line.role == role and line.brings(name) }
    }
  }

  claim if succeeds {
    every name: Text {
      if any line in lines { line.role == role and line.must_hold(name) } { result.holds(name) }
    }
  }

  claim if succeeds {
    every name: Text {
      if result.holds(name) {
        any line in lines { line.role == role and line.may_hold(name) }
      }
    }
  }

  var mixture = Food {}
  for line in lines {
    if line.role == role { mixture = mixture.mixed_with(weigh_out(line, pantry)) }
  }

  mixture
}

fn weigh_out(line: Line, pantry: [Ingredient]) -> Food fails Problem {
  claim if succeeds { result.mass() == line.grams.units * micrograms_per_tenth }
  claim if succeeds { line.has_yields() }
  claim if succeeds {
    every name: Text { result.has(name) == line.brings(name) }
  }

  claim if succeeds {
    every name: Text { not line.must_hold(name) or result.holds(name) }
  }

  claim if succeeds {
    every name: Text { line.may_hold(name) or not result.holds(name) }
  }

  weight = line.grams.units * micrograms_per_tenth
  match line.source {
    :ingredient(name) => Food.of(ingredient_named(pantry, name), weight)
    :stage(child) => {
      made = follow(child, pantry).kept.resized(weight)
      if child.is_named { made.inside(child.name) } else { made }
    }
  }
}

// Applies a stage's gains and losses, and then takes off its waste.
fn settle(stage: Stage, mixture: Food, bath: Food) -> Balance fails Problem {
  proved require mixture.mass() == mass_as(stage.lines, :food)
  proved require bath.mass() == mass_as(stage.lines, :bath)
  claim if succeeds { is_as_recorded(result, stage) }
  claim if succeeds { meets_reading(result.kept, stage) }
  claim if succeeds {
    every name: Text {
      result.kept.has(name) == (mixture.has(name) or bath.has(name))
    }
  }

  claim if succeeds and not stage.may_lose() {
    every name: Text { not mixture.holds(name) or result.kept.holds(name) }
  }

  claim if succeeds {
    every name: Text {
      if result.kept.holds(name) {
        mixture.holds(name) or (stage.may_gain() and bath.holds(name))
      }
    }
  }

  changes = changes_to(mixture, stage)
  drained = Food {
    water: exchange(:water, mixture.water, bath.water, changes.water),
    salt: exchange(:salt, mixture.salt, bath.salt, changes.salt),
    solids: exchange(:solids, mixture.solids, bath.solids, changes.solids),
  } catch fault {
    fail problem_in(stage, fault, changes)
  }

  if stage.kept() <= 0 { fail problem_in(stage, :keeps_nothing, changes) }

  kept = drained.resized(stage.kept() * micrograms_per_tenth)
  proof gives_the_reading(mixture, stage, drained, kept)

  Balance {
    going_in: mixture.mixed_with(bath),
    kept,
    discarded: stage.discarded() * micrograms_per_tenth,
  }
}

// What's kept of one kind of matter. A gain is shared among the bath's ingredients, and a loss
// among the food's, by how much of that matter each of them brought.
fn exchange(matter: Matter, in_food: [Portion], in_bath: [Portion], moved: Int) -> List<Portion> {
  claim succeeds == (-mass(in_food) <= moved <= mass(in_bath))
  claim if succeeds { mass(result) == mass(in_food) + moved }
  claim if succeeds {
    every name: Text {
      mentions(result, name) == (mentions(in_food, name) or mentions(in_bath, name))
    }
  }

  // Only a loss of everything takes an ingredient out of the food, and only a gain brings one in.
  claim if succeeds {
    is_all_lost = moved < 0 and mass(in_food) + moved == 0
    every name: Text {
      holds(result, name)
        == ((holds(in_food, name) and not is_all_lost) or (holds(in_bath, name) and moved > 0))
    }
  }

  (gain, loss) = (max(moved, 0), max(-moved, 0))
  if loss > weigh(in_food) { fail Fault.loses_too_much(matter, weigh(in_food)) }
  if gain > weigh(in_bath) { fail Fault.gains_too_much(matter, weigh(in_bath)) }

  left: List<Portion> = if loss > 0 { drain_to(in_food, weigh(in_food) - loss) } else { in_food }
  left + drain_to(in_bath, gain)
}
