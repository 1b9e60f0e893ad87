// Compares two pantries, to warn of the allergens that opening another recipe would take off.
import ./names { matching_key }
import ./pantry { Allergen, Ingredient, carries }

pub data Loss { ingredient: Text, allergens: List<Allergen> }

spec fn warns_of(losses: [Loss], name: Str, allergen: Allergen) -> Bool {
  any loss in losses { loss.ingredient == name and loss.allergens.has(allergen) }
}

// Another pantry has an ingredient under its exact name, or failing that, under another spelling.
spec fn lacks(next: [Ingredient], name: Str, allergen: Allergen) -> Bool {
  has_exact = any it in next { it.name == name }
  any it in next {
    not it.allergens.has(allergen)
      and if has_exact { it.name == name } else { matching_key(it.name) == matching_key(name) }
  }
}

// The allergens that would come off the ingredients in both pantries, if `next` replaced `pantry`.
pub fn allergens_lost(pantry: [Ingredient], next: [Ingredient]) -> List<Loss> {
  claim every loss in result { not loss.allergens.is_empty() }
  claim every name: Text {
    every allergen: Allergen {
      warns_of(result, name, allergen)
        == (carries(pantry, name, allergen) and lacks(next, name, allergen))
    }
  }

  by_key = next.group_by(it => matching_key(it.name))
  var losses = List<Loss>()
  for at, ours in pantry {
    invariant every loss in losses { not loss.allergens.is_empty() }
    invariant every name: Text {
      every allergen: Allergen {
        warns_of(losses, name, allergen)
          == (carries(pantry[..at], name, allergen) and lacks(next, name, allergen))
      }
    }

    key = matching_key(ours.name)
    namesakes = by_key.get(key) else []
    prove every it in namesakes { next.has(it) and matching_key(it.name) == key }
    prove every it in next { matching_key(it.name) != key or namesakes.has(it) }

    allergens = missing_from(namesakes, ours)
    prove every allergen: Allergen {
      allergens.has(allergen) == (ours.allergens.has(allergen) and lacks(next, ours.name, allergen))
    }

    if not allergens.is_empty() { losses.push(Loss { ingredient: ours.name, allergens }) }
  }

  losses
}

// The allergens of `ours` that aren't on its counterpart, which is among `namesakes`.
fn missing_from(namesakes: [Ingredient], ours: Ingredient) -> List<Allergen> {
  has_exact = namesakes.any(it => it.name == ours.name)
  ours.allergens.filter(
    allergen => namesakes.any(
      it => (it.name == ours.name or not has_exact) and not it.allergens.has(allergen)
    )
  )
}
