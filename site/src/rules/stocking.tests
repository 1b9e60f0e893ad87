import ./fixtures { bath, shelf, soaked_in_brine }
import ./tracing

test "a renamed ingredient takes its allergens to every line, as food or as a bath" {
  var book = Book { product: soaked_in_brine(), shelf }
  book.product.lines.push(bath("soy sauce", 1))
  renamed = Ingredient { ..pantry.stocked(shelf, "soy sauce"), name: "Ganjang" }
  stock(edit book, renamed, "soy sauce")
  expect book.flaw() is none
  expect tracing.trails(:soy, book.product, book.shelf).map(it => it.ingredient)
    == ["Ganjang", "Ganjang"]
  expect book.shelf.map(it => it.name)
    == ["cabbage", "chili", "fish sauce", "Ganjang", "salt", "water"]
}

test "an ingredient loses each allergen that the other pantry's doesn't have, and no other" {
  next = shelf.map(it => Ingredient { ..it, allergens: [:soy, :egg] })
  expect allergens_lost(shelf, next) == [
    Loss { ingredient: "fish sauce", allergens: [:fish] },
    Loss { ingredient: "soy sauce", allergens: [:wheat] },
  ]
  expect allergens_lost(shelf, []).is_empty() and allergens_lost(shelf, shelf).is_empty()
}

test "a pantry with two spellings of a name takes any edit but one that adds a third" {
  saved = Book {
    product: soaked_in_brine(),
    shelf: shelf + [Ingredient { name: "soysauce", water: 0, salt: 0 }],
  }

  edits: List<(Text, Text?, Bool)> = [
    ("soysauce", "soysauce", false),
    ("SoySauce", "soysauce", false),
    ("tamari", "soy sauce", false),
    ("sugar", none, false),
    ("so y sauce", none, true),
    ("so y sauce", "chili", true),
    ("fishsauce", "soysauce", true),
  ]
  for (name, replacing, is_refused) in edits {
    var book = copy saved
    stock(edit book, Ingredient { name, water: 1, salt: 0 }, replacing)
    expect (book.flaw_since(saved) is not none) == is_refused
  }
}

test "of two spellings in a saved pantry, each is compared with its own, or else with both" {
  (plain, twin) =
    (Ingredient { name: "soysauce", water: 0, salt: 0 }, pantry.stocked(shelf, "soy sauce"))
  expect allergens_lost([plain, twin], [plain, twin]).is_empty()
  expect allergens_lost([twin], [Ingredient { ..twin, name: "Soy Sauce" }, plain])
    == [Loss { ingredient: "soy sauce", allergens: [:soy, :wheat] }]
}

test "the pantry is sorted word by word" {
  var book = Book { product: soaked_in_brine(), shelf }
  stock(edit book, Ingredient { name: "fishcake", water: 0, salt: 0 }, none)
  expect book.shelf[2..4].map(it => it.name) == ["fish sauce", "fishcake"]
}
