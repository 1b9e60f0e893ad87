// Some food, in micrograms, with the ingredient that each part of it came from. Claims speak of its
// `mass` where the code says `weight`, since a claim's sums can't overflow.
import ./pantry { Ingredient }
import ./shares { Amount, apportion, is_fair_share }

pub const micrograms_per_tenth = 100_000

// `within` has the named stages that the portion has been through, the last of them first.
pub data Portion {
  ingredient: Text,
  within: List<Text> = [],
  weight: Amount,
  // Its weight has been rounded to nothing, but it hasn't been drained.
  is_trace: Bool = false,
}

pub fn Portion.is_left(self) -> Bool { @weight > 0 or @is_trace }

// A portion that has been drained away stays here with no weight, so that its ingredient isn't
// forgotten.
pub data Food { water: List<Portion> = [], salt: List<Portion> = [], solids: List<Portion> = [] }

pub spec fn mass(portions: [Portion]) -> Int { portions.sum(portion => portion.weight) }

pub spec fn Food.mass(self) -> Int { mass(@water) + mass(@salt) + mass(@solids) }

pub spec fn Food.is_part_of(self, whole: Food) -> Bool {
  mass(@water) <= mass(whole.water)
    and mass(@salt) <= mass(whole.salt)
    and mass(@solids) <= mass(whole.solids)
}

pub spec fn mentions(portions: [Portion], name: Str) -> Bool {
  any portion in portions { portion.ingredient == name }
}

pub spec fn Food.has(self, name: Str) -> Bool {
  mentions(@water, name) or mentions(@salt, name) or mentions(@solids, name)
}

pub spec fn holds(portions: [Portion], name: Str) -> Bool {
  any portion in portions { portion.ingredient == name and portion.is_left() }
}

pub spec fn Food.holds(self, name: Str) -> Bool {
  holds(@water, name) or holds(@salt, name) or holds(@solids, name)
}

pub fn weigh(portions: [Portion]) -> Amount { portions.sum(portion => portion.weight) }

pub fn Food.weight(self) -> Amount { weigh(@water) + weigh(@salt) + weigh(@solids) }

pub fn Food.portions(self) -> List<Portion> {
  claim identical(result, @water + @salt + @solids)
  claim every name: Text { mentions(result, name) == @has(name) }
  claim every name: Text { holds(result, name) == @holds(name) }

  @water + @salt + @solids
}

// The same portions in the same proportions, with a new total.
pub fn resize(portions: [Portion], total: Amount) -> List<Portion> {
  claim mass(result) == total
  claim every name: Text { mentions(result, name) == mentions(portions, name) }
  claim every name: Text { holds(result, name) == holds(portions, name) }

  weights = apportion(total, portions.map(portion => portion.weight))
  var resized = List<Portion>()
  for at, portion in portions {
    is_trace = weights[at] == 0 and portion.is_left()
    resized.push(Portion { ..portion, weight: weights[at], is_trace })
  }

  resized
}

// What remains when all but `total` is taken away. If that's nothing, there's no trace either.
pub fn drain_to(portions: [Portion], total: Amount) -> List<Portion> {
  claim mass(result) == total
  claim every name: Text { mentions(result, name) == mentions(portions, name) }
  claim every name: Text { holds(result, name) == (total > 0 and holds(portions, name)) }

  if total > 0 { return resize(portions, total) }

  portions.map(portion => Portion { ..portion, weight: 0, is_trace: false })
}

pub fn Food.of(ingredient: Ingredient, weight: Amount) -> Food {
  claim result.mass() == weight
  claim every name: Text { result.has(name) == (name == ingredient.name) }
  claim every name: Text {
    result.holds(name) == (name == ingredient.name and weight > 0)
  }

  solids = 100 - ingredient.water - ingredient.salt
  weights = apportion(weight, [ingredient.water.units, ingredient.salt.units, solids.units])
  Food {
    water: [Portion { ingredient: ingredient.name, weight: weights[0] }],
    salt: [Portion { ingredient: ingredient.name, weight: weights[1] }],
    solids: [Portion { ingredient: ingredient.name, weight: weights[2] }],
  }
}

pub fn Food.resized(self, total: Amount) -> Food {
  claim result.mass() == total
  claim every name: Text { result.has(name) == @has(name) }
  claim every name: Text { result.holds(name) == @holds(name) }
  claim if total <= @mass() { result.is_part_of(self) }
  claim mass(result.salt) == salt_share(total, weigh(@water), weigh(@salt), weigh(@solids))

  weights = apportion(total, [weigh(@water), weigh(@salt), weigh(@solids)])
  Food {
    water: resize(@water, weights[0]),
    salt: resize(@salt, weights[1]),
    solids: resize(@solids, weights[2]),
  }
}

// The salt that `resized` leaves in food which has these amounts.
pub fn salt_share(total: Amount, water: Amount, salt: Amount, solids: Amount) -> Amount {
  claim is_fair_share(result, total, salt, water + salt + solids)

  apportion(total, [water, salt, solids])[1]
}

pub fn Food.mixed_with(take self, other: Food) -> Food {
  claim mass(result.water) == mass(@water) + mass(other.water)
  claim mass(result.salt) == mass(@salt) + mass(other.salt)
  claim mass(result.solids) == mass(@solids) + mass(other.solids)
  claim every name: Text { result.has(name) == (@has(name) or other.has(name)) }
  claim every name: Text { result.holds(name) == (@holds(name) or other.holds(name)) }

  Food { water: @water + other.water, salt: @salt + other.salt, solids: @solids + other.solids }
}

// The same food, as the contents of a stage that the bracketed list names.
pub fn Food.inside(self, stage_name: Str) -> Food {
  claim result.mass() == @mass()
  claim every name: Text { result.has(name) == @has(name) }
  claim every name: Text { result.holds(name) == @holds(name) }

  Food {
    water: put_inside(@water, stage_name),
    salt: put_inside(@salt, stage_name),
    solids: put_inside(@solids, stage_name),
  }
}

fn put_inside(portions: [Portion], stage_name: Text) -> List<Portion> {
  claim mass(result) == mass(portions)
  claim every name: Text { mentions(result, name) == mentions(portions, name) }
  claim every name: Text { holds(result, name) == holds(portions, name) }

  portions.map(portion => Portion { ..portion, within: [stage_name] + portion.within })
}
