import ./fixtures { bath, shelf, soaked_in_brine }
import ./tracing

test "a renamed ingredient takes its allergens to every line, as food or as a bath" {
  var book = Book { product: soaked_in_brine(), shelf }
  book.product.lines.push(bath("soy sauce", 1))
  renamed = Ingredient { ..pantry.stocked(shelf, "soy sauce"), name: "Ganjang" }
  stock(edit book, renamed, "soy sauce")
  expect book.flaw() is none
  expect tracing.trails(:soy, book.product, book.shelf).map(it => it.ingredient)
    == ["Ganjang", "Ganjang"]
  expect book.shelf.map(it => it.name)
    == ["cabbage", "chili", "fish sauce", "Ganjang", "salt", "water"]
}

test "an ingredient loses each allergen that the other pantry's doesn't have, and no other" {
  next = shelf.map(it => Ingredient { ..it, allergens: [:soy, :egg] })
  expect allergens_lost(shelf, next) == [
    Loss { ingredient: "fish sauce", allergens: [:fish] },
    Loss { ingredient: "soy sauce", allergens: [:wheat] },
  ]
  expect allergens_lost(shelf, []).is_empty() and allergens_lost(shelf, shelf).is_empty()
}
