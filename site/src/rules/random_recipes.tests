// Grows recipes at random from the small pantry, for tests that compare the rules with the model.
import random
import ./balance { changes_in }
import ./fixtures { small_pantry }
import ./model
import ./recipe { Line, Matter, Role, Source, Stage, Tenths }
import ./shares { Hundredths, Percent }

pub fn product_from(seed: u32) -> Stage {
  var rng = random.new(seed)
  grow(edit rng, 3)
}

// Each gain or loss is at most half of what there is, so the stage is always a possible one.
pub fn grow(edit rng: random.Rng, depth: Int) -> Stage {
  var stage = Stage {
    id: rng.below(1 << 40),
    name: "stage {rng.below(3)}",
    is_named: rng.below(2) == 0,
  }

  for at in 0..1 + rng.below(4) {
    source: Source = if depth > 0 and rng.below(2) == 0 {
      :stage(grow(edit rng, depth - 1))
    } else {
      :ingredient(small_pantry[rng.below(small_pantry.size)].name)
    }

    role: Role = if at > 0 and rng.below(3) == 0 { :bath } else { :food }
    stage.lines.push(Line { source, grams: Tenths.units(1000 + rng.below(9000)), role })
  }

  for matter in Matter.all {
    (role, sign) = if rng.below(2) == 0 { (Role.bath, 1) } else { (Role.food, -1) }
    held = model.total(model.cells_of(stage, role), it => it.matter == matter)
    stage.change(matter) =
      Tenths.units(sign * rng.below(3) * (held * 2.5).to_int_clamped(0, 10_000))
  }

  stage.waste = Tenths.units(rng.below(200))
  if rng.below(3) == 0 { with_measurements(stage, edit rng) } else { stage }
}

// Measures a stage at nearly what it has, unless that would come close to being impossible.
fn with_measurements(stage: Stage, edit rng: random.Rng) -> Stage {
  salt = model.total(model.one_gram(:stage(stage)), it => it.matter == :salt)
  near = (salt * 10_000.0).round().to_int_clamped(0, 10_000) + 7 * (rng.below(3) - 1)
  reading = if rng.below(3) == 0 { none } else { Percent.of(Hundredths.units(near)) }
  measured = fixtures.measured(stage, Tenths.units(stage.kept() + rng.below(100) - 50), reading)

  (food, bath) = (model.cells_of(stage, :food), model.cells_of(stage, :bath))
  for at, gain in model.gains(measured, food) {
    held = model.total(if gain > 0.0 { bath } else { food }, it => Int(it.matter) == at)
    if gain.abs() > 0.9 * held { return stage }
  }

  measured
}

test "the random recipes have each kind of measured stage" {
  stages = List.filled_by(40, seed => product_from(u32(seed))).flat_map(it => it.stages())
  expect stages.any(it => it.measured is not none and it.reading() is none)
  moved = stages.filter(it => it.reading() is not none).map(it => changes_in(it, small_pantry).salt)
  expect moved.has(0) and moved.any(it => it > 0) and moved.any(it => it < 0)
}
