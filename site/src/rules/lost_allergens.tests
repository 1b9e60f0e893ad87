import ./fixtures { small_pantry }
import ./pantry { ingredient_named }

test "an ingredient loses each allergen that the other pantry's doesn't have, and no other" {
  next = small_pantry.map(it => Ingredient { ..it, allergens: [:soy, :egg] })
  expect allergens_lost(small_pantry, next) == [
    Loss { ingredient: "fish sauce", allergens: [:fish] },
    Loss { ingredient: "soy sauce", allergens: [:wheat] },
  ]
  expect allergens_lost(small_pantry, []).is_empty()
    and allergens_lost(small_pantry, small_pantry).is_empty()
}

test "of two spellings in a saved pantry, each is compared with its own, or else with both" {
  (plain, twin) = (
    Ingredient { name: "soysauce", water: 0, salt: 0 },
    ingredient_named(small_pantry, "soy sauce"),
  )
  expect allergens_lost([plain, twin], [plain, twin]).is_empty()
  expect allergens_lost([twin], [Ingredient { ..twin, name: "Soy Sauce" }, plain])
    == [Loss { ingredient: "soy sauce", allergens: [:soy, :wheat] }]
}
