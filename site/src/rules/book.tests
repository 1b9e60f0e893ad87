import ./fixtures { food }

fn flaw_after(spoil: fn(edit Book)) -> Flaw? {
  var book = Book.sample()
  spoil(edit book)
  book.flaw()
}

test "two spellings of one ingredient can't both be stocked" {
  expect flaw_after(it => it.shelf.push(Ingredient { name: "sea  SALT", water: 0, salt: 99 }))
    == :repeated_ingredient("sea  SALT")
}

expect flaw_after(it => it.product.lines.push(food("Kale", 1)))
  == :unstocked("Kale", "Baechu kimchi")

expect flaw_after(it => it.product.name = "\u{3000}") == :blank_name
expect flaw_after(it => it.name = "\u{3000}") == :blank_name
expect flaw_after(it => it.least_salt = 2.41) == :backward_target
