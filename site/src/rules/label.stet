// Drafts what goes on the pack. Weights are those that are left in the finished product.
import ./balance { Problem, follow }
import ./bracketed { Item, Piece, accounts_for, bracket, ingredients_in, shows, write }
import ./flattened { Entry, flatten, is_ranked, lists, total_of }
import ./food { Food, Portion, mentions }
import ./printed_names {
  are_for_shoppers, are_for_stages, as_printed, combines, names_for_ingredients, names_for_stages,
  printed_as, printed_entries, printed_portions,
}
import ./pantry { Allergen, Ingredient, allergens_of, carries }
import ./recipe { Stage, goes_into, may_stay, must_stay }

pub data Label {
  // All that's listed, by pantry name.
  ingredients: List<Entry>,
  // The rest of the recipe's ingredients, also by pantry name.
  unlisted: List<Text>,
  // What the two lists print for each of `ingredients`, and for each stage that heads a bracket.
  ingredient_names: Map<Text, Text>,
  stage_names: Map<Text, Text>,
  bracketed: List<Item>,
  flattened: List<Entry>,
  allergens: List<Allergen>,
}

// Its claims come in four groups. The rules from the brief, SPEC.md, are first.
pub fn draft(product: Stage, pantry: [Ingredient]) -> Label fails Problem {
  // 1. The brief's rules.
  // The flattened list combines repeated ingredients before sorting them by weight.
  claim if succeeds {
    combines(result.flattened, result.ingredients, result.ingredient_names)
      and is_ranked(result.flattened)
  }

  // An allergen stays listed, whatever was drained, rinsed or trimmed on the way.
  claim if succeeds {
    every it in pantry { not goes_into(it.name, product) or warns_of(result, it) }
  }

  // But nobody is warned off by an allergen that's only in the pantry.
  claim if succeeds {
    every allergen in result.allergens {
      any it in pantry { goes_into(it.name, product) and it.allergens.has(allergen) }
    }
  }

  // 2. What's listed, and with what weight.
  // Any recipe that `follow` accepts gets a label, which has all that's left in the pack.
  claim succeeds == (follow(product, pantry) succeeds)
  claim if follow(product, pantry) returns trial {
    succeeds and adds_up(result.ingredients, trial.kept) and is_ranked(result.ingredients)
  }

  // It has nothing else, except what was drained and has an allergen.
  claim if follow(product, pantry) returns trial {
    succeeds and every entry in result.ingredients {
      goes_into(entry.name, product)
        and (trial.kept.holds(entry.name) or is_carrier(entry.name, pantry))
    }
  }

  // Food that's never drained is listed, however little of it there is.
  claim if succeeds {
    every name: Text {
      not must_stay(name, product) or lists(result.ingredients, name)
    }
  }

  // A bath that the food gains nothing from, such as a rinse, adds only its allergens' carriers.
  claim if succeeds {
    every it in result.ingredients { may_stay(it.name, product) or is_carrier(it.name, pantry) }
  }

  // Nothing that the recipe uses is left off without a word.
  claim if succeeds {
    every name: Text {
      result.unlisted.has(name)
        == (goes_into(name, product) and not lists(result.ingredients, name))
    }
  }

  // 3. The printed names.
  // Just the listed ingredients have one, which is their name for a shopper.
  claim if succeeds {
    are_for_shoppers(result.ingredient_names, pantry) and every name: Text {
      result.ingredient_names.has(name) == lists(result.ingredients, name)
    }
  }

  // 4. The bracketed list.
  // It has the same ingredients as the flattened one.
  claim if succeeds {
    every name: Text {
      shows(result.bracketed, name) == lists(result.flattened, name)
    }
  }

  // Each bracket is combined and sorted, and has the weights that came through its stages.
  claim if follow(product, pantry) returns trial {
    succeeds and is_in_brackets(result, trial.kept, pantry)
  }

  left = follow(product, pantry).kept
  (portions, carriers) = (left.portions(), carriers_in(pantry))

  // What's listed is settled here, by pantry names, so that sharing a label name can't change it.
  listed = portions.filter(it => it.is_left() or carriers.has(it.ingredient))
  entries = flatten(portions, listed)

  prove every name: Text { total_of(portions, name) == weight_in(left, name) }

  // Each entry comes from a listed portion, and each portion from a line of the recipe.
  prove every it in entries { mentions(listed, it.name) }
  prove every it in entries { left.has(it.name) }
  prove every it in entries { left.holds(it.name) or is_carrier(it.name, pantry) }

  // A carrier that has been drained away still has a portion, and so still has an entry.
  prove every name in carriers {
    if goes_into(name, product) { lists(entries, name) }
  }

  prove every it in pantry { it.allergens.is_empty() or carriers.has(it.name) }

  ingredient_names = names_for_ingredients(entries, pantry)
  stage_names = names_for_stages(listed)
  Label {
    bracketed: bracket(printed_portions(listed, ingredient_names, stage_names)),
    flattened: printed_entries(entries, ingredient_names),
    allergens: allergens_in(entries, pantry),
    unlisted: unlisted_in(portions, ingredient_names),
    ingredients: entries,
    ingredient_names,
    stage_names,
  }
}

// All that's left is listed, and each weight is its ingredient's water, salt and solids together.
spec fn adds_up(entries: [Entry], left: Food) -> Bool {
  entries.sum(entry => entry.weight) == left.mass()
    and every entry in entries { entry.weight == weight_in(left, entry.name) }
    and every name: Text { weight_in(left, name) == 0 or lists(entries, name) }
}

spec fn weight_in(left: Food, name: Str) -> Int {
  total_of(left.water, name) + total_of(left.salt, name) + total_of(left.solids, name)
}

spec fn is_carrier(name: Str, pantry: [Ingredient]) -> Bool {
  any ingredient in pantry {
    ingredient.name == name and not ingredient.allergens.is_empty()
  }
}

spec fn warns_of(label: Label, ingredient: Ingredient) -> Bool {
  printed = printed_as(ingredient.name, label.ingredient_names)
  every allergen in ingredient.allergens {
    label.allergens.has(allergen)
      and lists(label.ingredients, ingredient.name)
      and lists(label.flattened, printed)
      and shows(label.bracketed, printed)
  }
}

spec fn is_in_brackets(label: Label, left: Food, pantry: [Ingredient]) -> Bool {
  all = left.water + left.salt + left.solids
  listed = all.filter(it => it.is_left() or is_carrier(it.ingredient, pantry))
  printed = listed.map(it => as_printed(it, label.ingredient_names, label.stage_names))
  are_for_stages(label.stage_names, listed) and accounts_for(label.bracketed, printed, 0)
}

fn carriers_in(pantry: [Ingredient]) -> List<Text> {
  claim every name: Text { result.has(name) == is_carrier(name, pantry) }

  pantry.filter(it => not it.allergens.is_empty()).map(it => it.name)
}

// The keys of `listed` are the pantry names that the lists have.
fn unlisted_in(portions: [Portion], listed: Map<Text, Text>) -> List<Text> {
  claim every name: Text {
    result.has(name) == (mentions(portions, name) and not listed.has(name))
  }

  Set.of(portions.map(it => it.ingredient).filter(name => not listed.has(name))).keys()
}

fn allergens_in(entries: [Entry], pantry: [Ingredient]) -> List<Allergen> {
  claim every allergen: Allergen {
    result.has(allergen) == any ingredient in pantry {
      lists(entries, ingredient.name) and ingredient.allergens.has(allergen)
    }
  }

  listed = pantry.filter(ingredient => entries.any(entry => entry.name == ingredient.name))
  Allergen.all.filter(allergen => listed.any(ingredient => ingredient.allergens.has(allergen)))
}

// The allergens of all that's printed under one name.
pub fn Label.allergens_under(self, printed: Str, pantry: [Ingredient]) -> List<Allergen> {
  claim every allergen: Allergen {
    result.has(allergen) == any it in pantry {
      @ingredient_names.get(it.name) == printed and it.allergens.has(allergen)
    }
  }

  sharing = @ingredient_names.filter((_, it) => it == printed).keys()
  prove every name: Text {
    sharing.has(name) == (@ingredient_names.get(name) == printed)
  }

  found = sharing.flat_map(name => allergens_of(pantry, name))
  prove every allergen: Allergen {
    found.has(allergen) == any name in sharing { carries(pantry, name, allergen) }
  }

  without_repeats(found)
}

fn without_repeats(allergens: [Allergen]) -> List<Allergen> {
  claim every allergen: Allergen { result.has(allergen) == allergens.has(allergen) }

  var kept = List<Allergen>()
  for allergen in allergens {
    if not kept.has(allergen) { kept.push(allergen) }
  }

  kept
}

pub fn Label.bracketed_wording(self) -> List<Piece> {
  claim ingredients_in(result) == @bracketed.flat_map(item => item.ingredients())
  claim every name: Text { ingredients_in(result).has(name) == shows(@bracketed, name) }

  write(@bracketed)
}

pub fn Label.flattened_wording(self) -> List<Piece> {
  claim ingredients_in(result) == @flattened.map(entry => entry.name)

  write(@flattened.map(entry => Item { name: entry.name, weight: entry.weight, parts: [] }))
}
