// Changes to the pantry.
import ./book { Book }
import ./names { matching_key, ordering_key }
import ./pantry { Allergen, Ingredient, carries }
import ./recipe { Stage }

// Adds an ingredient, or replaces the one called `replacing`. The recipe follows a change of name.
pub fn stock(edit book: Book, ingredient: Ingredient, replacing: Str?) {
  if replacing is some(old_name) {
    book.shelf.retain(it => it.name != old_name)
    rename(edit book.product, old_name, ingredient.name)
    if book.plan.ingredient == old_name { book.plan.ingredient = ingredient.name }
  }

  book.shelf.push(ingredient)
  book.shelf.sort_by(it => ordering_key(it.name))
}

fn rename(edit stage: Stage, from: Str, to: Str) {
  for edit line in stage.lines {
    match edit line.source {
      :ingredient(name) => if name == from { name = to }
      :stage(child) => rename(edit child, from, to)
    }
  }
}

// The stages that have a line of this ingredient.
pub fn users_of(product: Stage, name: Str) -> List<Text> {
  product.stages()
    .filter(stage => stage.lines.any(line => line.source is :ingredient(used) and used == name))
    .map(stage => stage.name)
}

pub data Loss { ingredient: Text, allergens: List<Allergen> }

spec fn warns_of(losses: [Loss], name: Str, allergen: Allergen) -> Bool {
  any loss in losses { loss.ingredient == name and loss.allergens.has(allergen) }
}

// Another pantry has an ingredient under its exact name, or failing that, under another spelling.
spec fn lacks(next: [Ingredient], name: Str, allergen: Allergen) -> Bool {
  has_exact = any it in next { it.name == name }
  any it in next {
    not it.allergens.has(allergen)
      and if has_exact { it.name == name } else { matching_key(it.name) == matching_key(name) }
  }
}

// The allergens that would come off the ingredients in both pantries, if `next` replaced `shelf`.
pub fn allergens_lost(shelf: [Ingredient], next: [Ingredient]) -> List<Loss> {
  claim every loss in result { not loss.allergens.is_empty() }
  claim every name: Text {
    every allergen: Allergen {
      warns_of(result, name, allergen)
        == (carries(shelf, name, allergen) and lacks(next, name, allergen))
    }
  }

  by_key = next.group_by(it => matching_key(it.name))
  var losses = List<Loss>()
  for at, ours in shelf {
    invariant every loss in losses { not loss.allergens.is_empty() }
    invariant every name: Text {
      every allergen: Allergen {
        warns_of(losses, name, allergen)
          == (carries(shelf[..at], name, allergen) and lacks(next, name, allergen))
      }
    }

    key = matching_key(ours.name)
    namesakes = by_key.get(key) else []
    prove every it in namesakes { next.has(it) and matching_key(it.name) == key }
    prove every it in next { matching_key(it.name) != key or namesakes.has(it) }

    allergens = missing_from(namesakes, ours)
    prove every allergen: Allergen {
      allergens.has(allergen) == (ours.allergens.has(allergen) and lacks(next, ours.name, allergen))
    }

    if not allergens.is_empty() { losses.push(Loss { ingredient: ours.name, allergens }) }
  }

  losses
}

// The allergens of `ours` that aren't on its counterpart, which is among `namesakes`.
fn missing_from(namesakes: [Ingredient], ours: Ingredient) -> List<Allergen> {
  has_exact = namesakes.any(it => it.name == ours.name)
  ours.allergens.filter(
    allergen => namesakes.any(
      it => (it.name == ours.name or not has_exact) and not it.allergens.has(allergen)
    )
  )
}
