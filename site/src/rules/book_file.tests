import json { Tree }
import ./findings
import ./fixtures { measured, nested }
import ./nesting
import ./pantry { Ingredient }
import ./recipe { Stage }
import ./sample
import ./shares { Percent }

fn with_levels(count: Int) -> Book {
  var product = Stage { id: 1, name: "Stage" }
  for id in 2..=count {
    product = Stage { id, name: "Stage", lines: [nested(product, 1)] }
  }

  Book { product, pantry: [] }
}

expect from_text(to_text(Book.sample())) == Book.sample()
expect from_text("") is none and from_text("\{}") is none

test "the deepest book that's allowed reads back" {
  expect from_text(to_text(with_levels(max_levels))) == with_levels(max_levels)
  expect with_levels(max_levels + 1).flaw() == :too_deep
}

test "measurements read back at any depth, and a book with none is written as it always was" {
  var book = with_levels(max_levels)
  expect not to_text(book).contains("measured")
  reading: Percent? = each(none, some(0), some(1.3))
  nesting.change_stage(edit book.product, 1, it => it = measured(it, 6800.5, reading))
  expect from_text(to_text(book)) == book
}

test "a label name reads back, and a book with none is written as it always was" {
  var book = Book.sample()
  expect not to_text(book).contains("label_name")
  book.pantry[0].label_name = "멸치"
  expect from_text(to_text(book)) == book
}

test "a file is refused if a measurement doesn't fit its field" {
  text = to_text(Book { product: measured(with_levels(1).product, 7, 3), pantry: [] })
  damage = each(("7.0", "0"), ("7.0", "7.25"), (`"kept":7.0,`, ""), ("3.00", "100.01"))
  expect from_text(text) is not none and from_text(text.replace(damage.0, damage.1)) is none
}

test "a book that was saved with no name takes its last stage's, and is otherwise the same" {
  var book = Book.sample()
  nesting.add_stage_after(edit book.product, 1, "Fermenting")
  expect from_text(to_text(book)) == book
  expect from_text(to_text(book).replace(`{"name":"Baechu kimchi",`, "\{"))
    == Book { ..book, name: "Fermenting" }
}

test "a damaged file is refused" {
  damage = each(
    (`"allergens"`, `"alergens"`),
    (`"shrimp"`, `"prawn"`),
    (`{"name":"Baechu kimchi"`, `{"name":""`),
    (`"id":9`, `"id":8`),
    (`"id":9`, `"id":4294967296`),
    (`"water":95.00`, `"water":101`),
  )
  expect from_text(to_text(Book.sample()).replace(damage.0, damage.1)) is none
}

test "each ingredient that has no allergens field is named" {
  text = to_text(Book.sample()).replace(`,"allergens":["shellfish"]`, "")
  expect parse(text) fails :lacks_allergens(["Dried mussel", "Oyster"])
}

// Each way to leave out one field, at any depth, or to make it null.
fn with_a_gap(whole: Tree) -> List<Tree> {
  var damaged = List<Tree>()
  if whole is :list(items) {
    for at, item in items {
      for part in with_a_gap(item) { damaged.push(:list(items[..at] + [part] + items[at + 1..])) }
    }
  }

  for field in whole.root().as_object() else return damaged {
    var changed = copy whole
    value = changed.remove(field.name) else panic("it has that field")
    damaged.push(changed)
    for part in with_a_gap(value) + [Tree.null] {
      _ = changed.put(field.name, part)
      damaged.push(changed)
    }
  }

  damaged
}

test "whichever field a file has lost, it's refused or it keeps every allergen" {
  whole = json.decode<Tree>(to_text(Book.sample()))
  opened = with_a_gap(whole).filter_map(it => from_text(it.json()))
  expect not opened.is_empty()
  for book in opened {
    expect book.pantry.map(it => it.allergens) == sample.starting_pantry.map(it => it.allergens)
    if findings.work_out(book) is :found(found) {
      expect found.label.allergens == [:soy, :wheat, :shrimp, :shellfish, :fish]
    }
  }
}

test "a book that was saved with an invisible character in a name still opens" {
  var book = Book.sample()
  book.pantry.push(Ingredient { name: each("Sea salt\u{200b}", "\u{3164}"), water: 0, salt: 99 })
  expect from_text(to_text(book)) == book
}
