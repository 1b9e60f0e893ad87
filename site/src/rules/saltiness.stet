// Estimates how salty some food is, and says where its salt came from.
import ./balance { Problem, follow }
import ./flattened { Entry, flatten, lists }
import ./food { Food, holds, weigh }
import ./pantry { Ingredient, ingredient_named }
import ./recipe { Source }
import ./shares { Hundredths, Percent, percent_of, share_of }

pub data Saltiness {
  percent: Hundredths,
  // The salt's share of the salt and water alone, which is what the bacteria live in.
  percent_of_liquid: Hundredths,
  sodium_mg_per_100g: Int,
  sources: List<Entry>,
}

pub type Verdict = under | within | over

// Salt is 39.34% sodium.
const sodium_mg_per_100g_of_salt = 39_340

pub fn estimate(food: Food) -> Saltiness {
  claim every name: Text { lists(result.sources, name) == holds(food.salt, name) }

  salt = weigh(food.salt)
  Saltiness {
    percent: percent_of(salt, food.weight()),
    percent_of_liquid: percent_of(salt, salt + weigh(food.water)),
    sodium_mg_per_100g: share_of(sodium_mg_per_100g_of_salt, salt, food.weight()),
    sources: flatten(food.salt, food.salt.filter(it => it.is_left())),
  }
}

pub fn of_source(source: Source, pantry: [Ingredient]) -> Hundredths fails Problem {
  claim if succeeds and source is :stage(stage) and stage.reading() is some(reading) {
    result == reading
  }

  match source {
    :ingredient(name) => ingredient_named(pantry, name).salt
    :stage(stage) => estimate(follow(stage, pantry).kept).percent
  }
}

// It judges the rounded figure, so that the verdict agrees with what's shown.
pub fn Saltiness.verdict(self, least: Percent, most: Percent) -> Verdict {
  if @percent < least { :under } else if @percent > most { :over } else { :within }
}
