// Drafts what goes on the pack. Weights are those that are left in the finished product.
import ./balance { Problem, follow }
import ./bracketed { Item, Piece, bracket, write }
import ./flattened { Entry, flatten, is_ranked, lists }
import ./pantry { Allergen, Ingredient }
import ./recipe { Stage, goes_into }

pub data Label { bracketed: List<Item>, flattened: List<Entry>, allergens: List<Allergen> }

pub fn draft(product: Stage, shelf: [Ingredient]) -> Label fails Problem {
  claim if succeeds { is_ranked(result.flattened) }

  // Nobody eats an allergen unwarned, whatever was drained, rinsed or trimmed on the way.
  claim if succeeds {
    every ingredient in shelf {
      if goes_into(ingredient.name, product) { warns_of(result, ingredient) }
    }
  }

  portions = follow(product, shelf).kept.portions()
  carriers = shelf.filter(it => not it.allergens.is_empty()).map(it => it.name)
  entries = flatten(portions, carriers)

  // A carrier that has been drained away still has a portion, and so still has an entry.
  prove every name in carriers {
    if goes_into(name, product) { lists(entries, name) }
  }

  prove every it in shelf { it.allergens.is_empty() or carriers.has(it.name) }

  Label {
    bracketed: bracket(portions, carriers),
    flattened: entries,
    allergens: allergens_in(entries, shelf),
  }
}

spec fn warns_of(label: Label, ingredient: Ingredient) -> Bool {
  every allergen in ingredient.allergens {
    label.allergens.has(allergen) and lists(label.flattened, ingredient.name)
  }
}

fn allergens_in(entries: [Entry], shelf: [Ingredient]) -> List<Allergen> {
  claim every allergen: Allergen {
    result.has(allergen) == any ingredient in shelf {
      lists(entries, ingredient.name) and ingredient.allergens.has(allergen)
    }
  }

  listed = shelf.filter(ingredient => entries.any(entry => entry.name == ingredient.name))
  Allergen.all.filter(allergen => listed.any(ingredient => ingredient.allergens.has(allergen)))
}

pub fn Label.bracketed_wording(self) -> List<Piece> { write(@bracketed) }

pub fn Label.flattened_wording(self) -> List<Piece> {
  write(@flattened.map(entry => Item { name: entry.name, weight: entry.weight, parts: [] }))
}
