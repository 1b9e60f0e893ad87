// A small recipe with round numbers, whose answers can be worked out by hand.
import ./pantry { Ingredient }
import ./recipe { Grams, Line, Measurement, Stage }
import ./shares { Percent }

pub const small_pantry: List<Ingredient> = [
  Ingredient { name: "cabbage", water: 90, salt: 0 },
  Ingredient { name: "water", water: 100, salt: 0 },
  Ingredient { name: "salt", water: 0, salt: 100 },
  Ingredient { name: "chili", water: 0, salt: 0 },
  Ingredient { name: "fish sauce", water: 70, salt: 25, allergens: [:fish] },
  Ingredient { name: "soy sauce", water: 70, salt: 15, allergens: [:soy, :wheat] },
]

// The pantry, with each pair's label name given to its ingredient.
pub fn labeled(pairs: [(Str, Str)]) -> List<Ingredient> {
  small_pantry.map(it => Ingredient {
    ..it,
    label_name: pairs.first_where(pair => pair.0 == it.name).map(pair => "{pair.1}"),
  })
}

pub fn food(name: Str, grams: Grams) -> Line { Line { source: :ingredient(name), grams } }

pub fn bath(name: Str, grams: Grams) -> Line { Line { ..food(name, grams), role: :bath } }

pub fn nested(stage: Stage, grams: Grams) -> Line { Line { source: :stage(stage), grams } }

pub fn measured(stage: Stage, kept: Grams, reading: Percent?) -> Stage {
  Stage { ..stage, measured: Measurement { kept, reading } }
}

// 2,000 g go in, and 800 g are kept: 780 g of cabbage and 20 g of salt.
pub fn salted() -> Stage {
  lines: List<Line> = [food("cabbage", 1000), bath("water", 900), bath("salt", 100)]
  Stage { id: 2, name: "salted cabbage", lines, water: -220, salt: 20 }
}

pub fn paste() -> Stage {
  lines: List<Line> = [
    food("salt", 12), food("chili", 28), food("fish sauce", 40), food("water", 120),
  ]
  Stage { id: 3, name: "paste", lines }
}

// Half of each trial makes 500 g: cabbage 390, water 60, fish sauce 20, salt 10 + 6 and chili 14.
pub fn kimchi() -> Stage {
  Stage { id: 1, name: "kimchi", lines: [nested(paste(), 100), nested(salted(), 400)] }
}

// Its bath is a stage of its own, and is all drained off.
pub fn soaked_in_brine() -> Stage {
  brine = Stage { id: 2, name: "brine", lines: [food("water", 80), food("soy sauce", 20)] }
  lines: List<Line> = [food("cabbage", 1000), Line { ..nested(brine, 500), role: :bath }]
  Stage { id: 1, name: "soaked cabbage", lines }
}
