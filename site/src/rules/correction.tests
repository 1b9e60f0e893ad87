import random
import ./fixtures { bath, food, kimchi, measured, nested, paste, salted, small_pantry }
import ./model
import ./random_recipes { grow }
import ./recipe { Role }

fn mixture(lines: [Line]) -> Stage { Stage { id: 1, name: "mixture", lines } }

// Corrects the first line of a stage.
fn answer(product: Stage, aim: Percent, stage_id: Int = 1) -> Answer {
  correct(product, Spot { stage_id, at: 0 }, aim, small_pantry)
}

expect starting_aim(1.8, 2.4) == 2.1 and starting_aim(1.8, 2.41) == 2.11
expect starting_aim(0, 0) == 0 and starting_aim(99.99, 100) == 100
expect is_correctable(food("salt", 1))
expect not is_correctable(bath("salt", 1)) and not is_correctable(nested(paste(), 1))

test "an offer changes just its line, in whichever direction it takes" {
  // With 32 g of salt the paste has 42 g in 220 g, and 100 g of that is 3.82% of the kimchi.
  (aim, grams): (Percent, Grams) = each((5.82, 32), (3.26, 2))
  lines = [food("salt", grams)] + paste().lines[1..]
  corrected = mixture([nested(Stage { ..paste(), lines }, 100), nested(salted(), 400)])
  expect answer(kimchi(), aim, stage_id: 3) == :offer(grams, Stage { ..corrected, name: "kimchi" })
}

test "a line that dilutes the salt can correct it too" {
  expect answer(mixture([food("water", 1), food("salt", 10)]), 2) is :offer(490, _)
}

test "of the weights that show the aim, it takes the nearest" {
  expect answer(mixture([food("salt", 1), food("water", 98_000)]), 2) is :offer(2000, _)
}

test "the lighter of two weights that are as near is taken" {
  // With 0.3 g of water it is 25%, and with 0.4 g it is 20%.
  expect answer(mixture([food("water", 5), food("salt", 0.1)]), 22.5) == :out_of_reach(25)
}

test "nothing is offered if the aim is shown, though another weight would be nearer" {
  expect answer(mixture([food("salt", 2004), food("water", 98_000)]), 2) == :already_shown
}

test "both ends of the range can be offered, and nothing beyond them" {
  brine = mixture([food("water", 500), food("salt", 1000)])
  expect answer(brine, 99.99) is :offer(0.1, _) and answer(brine, 100) == :out_of_reach(99.99)
  expect answer(brine, 0.09) == :out_of_reach(0.1)
  expect answer(mixture([food("water", 500), food("salt", 1004)]), 0.1) is :offer(1_000_000, _)
}

test "a weight that would make its own stage or a later one impossible isn't taken" {
  brine = mixture([food("salt", 50), food("water", 900)])
  expect answer(Stage { ..brine, waste: 999.9, lines: [food("salt", 500), food("water", 900)] }, 5)
    == :out_of_reach(10)

  // The brine has to be at least half water, for 50 g of it to boil away.
  boiled = Stage {
    id: 2,
    name: "boiled",
    lines: [nested(brine, 100), food("chili", 50)],
    water: -50,
  }

  expect answer(boiled, 50) is :offer(900, _) and answer(boiled, 51) == :out_of_reach(50)
}

test "the last possible weight is offered if it shows the aim" {
  rinsed = Stage { ..mixture([food("salt", 5000), food("water", 100_000)]), salt: -1000 }
  wasted = Stage { ..rinsed, waste: 102_044 }
  expect answer(wasted, 2) is :offer(3044.1, _)
}

test "a line that can't move the saltiness has the present one as its nearest" {
  brine = Line { ..nested(mixture([food("salt", 100), food("water", 900)]), 1000), role: Role.bath }
  soaked = Stage { ..salted(), lines: [food("cabbage", 1000), brine] }
  expect answer(soaked, each(2, 3)) == :out_of_reach(2.5)
}

test "a later stage that's weighed but has no reading lets a correction through" {
  expect answer(measured(kimchi(), 400, none), 7.27, stage_id: 3) is :offer(32, _)
}

test "a refusal names its stage, even if the aim is shown" {
  packed = Stage { id: 9, name: "packed", lines: [nested(kimchi(), 500)] }
  expect answer(measured(packed, 500, 4.2), 4.2, stage_id: 3) == :goes_to_reading("packed")
  expect answer(measured(paste(), 200, none), 11, stage_id: 3) == :is_measured("paste")

  spoiled = mixture([food("salt", 1), nested(Stage { ..salted(), salt: 101 }, 1)])
  expect answer(spoiled, 2) is :impossible(Problem { stage_name: "salted cabbage", .. })
}

fn with_weight(product: Stage, spot: Spot, tenths: Int) -> Stage {
  var changed = copy product
  nesting.change_stage(
    edit changed,
    spot.stage_id,
    it => it.lines[spot.at].grams = Tenths.units(tenths),
  )
  changed
}

// The finished saltiness as the page shows it, if every stage is possible.
fn shown_for(product: Stage) -> Hundredths? {
  some(saltiness.of_stage(product, small_pantry)) catch _ { none }
}

// Weights in tenths of a gram, from one end of a line's range to the other.
const ladder: List<Int> = [1, 2, 30, 400, 1500, 4000, 9000, 30_000, 500_000, 9_999_999, 10_000_000]

test "no weight does better than a correction, and none is refused without cause" (seed: u32) {
  set_time_limit(2m)
  var rng = random.new(seed)
  product = grow(edit rng, 2)
  stages = product.stages()
  stage = stages[rng.below(stages.size)]
  spot = Spot { stage_id: stage.id, at: rng.below(stage.lines.size) }
  if not is_correctable(stage.lines[spot.at]) { return }

  // Most aims are ones that some weight gives.
  reachable = shown_for(with_weight(product, spot, 1 + rng.below(10.pow(1 + rng.below(7)))))
  aim: Percent = reachable else Hundredths.units(rng.below(10_001))
  readings = stages.filter(it => it.reading() is not none and it.stages().has(stage))
  match correct(product, spot, aim, small_pantry) {
    :impossible(_) => panic("every stage is a possible one")
    :is_measured(_) => expect stage.measured is not none
    :goes_to_reading(name) => expect stage.measured is none and name == readings[0].name
    :already_shown => expect shown_for(product) == aim
    :out_of_reach(nearest) => {
      expect reachable is none and stage.measured is none and readings.is_empty()
      for shown in ladder.filter_map(it => shown_for(with_weight(product, spot, it))) {
        expect (shown - aim).abs() >= (nearest - aim).abs()
      }
    }
    :offer(weight, corrected) => {
      expect shown_for(product) != aim and stage.measured is none and readings.is_empty()
      expect corrected == with_weight(product, spot, weight.units) and shown_for(corrected) == aim
      for tenths in ladder + [max(weight.units - 1, 1), min(weight.units + 1, 10_000_000)] {
        other = with_weight(product, spot, tenths)
        expect shown_for(other) is none
          or model.miss(other, aim) > model.miss(corrected, aim) - 1e-14
      }
    }
  }
}
