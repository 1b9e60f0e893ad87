import ./fixtures { bath, food, small_pantry, soaked_in_brine }
import ./pantry { ingredient_named }
import ./tracing

fn flaw_after(spoil: fn(edit Book)) -> Flaw? {
  var book = Book.sample()
  spoil(edit book)
  book.flaw()
}

test "two spellings of one ingredient can't both be in the pantry" {
  expect flaw_after(it => it.pantry.push(Ingredient { name: "sea  SALT", water: 0, salt: 99 }))
    == :repeated_ingredient("sea  SALT")
}

expect flaw_after(it => it.product.lines.push(food("Kale", 1)))
  == :not_in_pantry("Kale", "Baechu kimchi")

expect flaw_after(it => it.product.name = "\u{3000}") == :blank_name
expect flaw_after(it => it.name = "\u{3000}") == :blank_name
expect flaw_after(it => it.least_salt = 2.41) == :backward_target

test "a renamed ingredient takes its allergens to every line, as food or as a bath" {
  var book = Book { product: soaked_in_brine(), pantry: small_pantry }
  book.product.lines.push(bath("soy sauce", 1))
  renamed = Ingredient { ..ingredient_named(small_pantry, "soy sauce"), name: "Ganjang" }
  book.save_ingredient(renamed, "soy sauce")
  expect book.flaw() is none
  expect tracing.trails(:soy, book.product, book.pantry).map(it => it.ingredient)
    == ["Ganjang", "Ganjang"]
  expect book.pantry.map(it => it.name)
    == ["cabbage", "chili", "fish sauce", "Ganjang", "salt", "water"]
}

test "a pantry with two spellings of a name takes any edit but one that adds a third" {
  saved = Book {
    product: soaked_in_brine(),
    pantry: small_pantry + [Ingredient { name: "soysauce", water: 0, salt: 0 }],
  }

  edits: List<(Text, Text?, Bool)> = [
    ("soysauce", "soysauce", false),
    ("SoySauce", "soysauce", false),
    ("tamari", "soy sauce", false),
    ("sugar", none, false),
    ("so y sauce", none, true),
    ("so y sauce", "chili", true),
    ("fishsauce", "soysauce", true),
  ]
  for (name, replacing, is_refused) in edits {
    var book = copy saved
    book.save_ingredient(Ingredient { name, water: 1, salt: 0 }, replacing)
    expect (book.flaw_since(saved) is not none) == is_refused
  }
}

test "the pantry is sorted word by word" {
  var book = Book { product: soaked_in_brine(), pantry: small_pantry }
  book.save_ingredient(Ingredient { name: "fishcake", water: 0, salt: 0 }, none)
  expect book.pantry[2..4].map(it => it.name) == ["fish sauce", "fishcake"]
}
