// Estimates how salty some food is, and says where its salt came from.
import ./balance { Problem, follow }
import ./flattened { Entry, flatten, lists }
import ./food { Food, holds, weigh }
import ./pantry { Ingredient }
import ./recipe { Stage }
import ./shares { Hundredths, Percent, percent_of, share_of }

pub data Saltiness {
  percent: Hundredths,
  // The salt's share of the salt and water alone, which is what the bacteria live in.
  percent_of_liquid: Hundredths,
  sodium_mg_per_100g: Int,
  sources: List<Entry>,
}

pub type Verdict = under | within | over

// Salt is 39.34% sodium.
const sodium_mg_per_100g_of_salt = 39_340

pub fn estimate(food: Food) -> Saltiness {
  claim every name: Text { lists(result.sources, name) == holds(food.salt, name) }

  salt = weigh(food.salt)
  Saltiness {
    percent: percent_in(food),
    percent_of_liquid: percent_of(salt, salt + weigh(food.water)),
    sodium_mg_per_100g: share_of(sodium_mg_per_100g_of_salt, salt, food.weight()),
    sources: flatten(food.salt, food.salt.filter(it => it.is_left())),
  }
}

// How salty a stage leaves what it keeps.
pub fn of_stage(stage: Stage, pantry: [Ingredient]) -> Hundredths fails Problem {
  claim if succeeds and stage.reading() is some(reading) { result == reading }

  percent_in(follow(stage, pantry).kept)
}

// The same for each stage in the tree, by its id.
pub fn by_stage(product: Stage, pantry: [Ingredient]) -> Map<Int, Hundredths> fails Problem {
  Map.of(product.stages(), stage => (stage.id, of_stage(stage, pantry)))
}

fn percent_in(food: Food) -> Hundredths { percent_of(weigh(food.salt), food.weight()) }

// It judges the rounded figure, so that the verdict agrees with what's shown.
pub fn Saltiness.verdict(self, least: Percent, most: Percent) -> Verdict {
  if @percent < least { :under } else if @percent > most { :over } else { :within }
}
