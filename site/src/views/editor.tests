import test_tabs { css }
import ../rules/book { Book }
import ../rules/book_file { to_text }
import ../rules/fixtures { bath, food, nested, paste, small_pantry }
import ../rules/nesting { change_stage }
import ../rules/recipe { Line }
import ./steps { editing, enter, expect_in_full, open_stage, put_save, saved_text, showing, sums }

with test_tabs

test "a stage shows its balance, and follows what's recorded" {
  tab = editing("Brined cabbage")
  expect sums(tab) == ["18,500 g", "7,400 g", "11,100 g"]

  // Of 16,995 g of water and 1,032 g of salt, the cabbage keeps 6,775 g and 230 g.
  expect tab.texts(css(".makeup"))
    == ["91.86% water, 5.58% salt", "91.55% water, 3.11% salt", "92.07% water, 7.23% salt"]

  enter(tab, "Salt in grams", "330")
  enter(tab, "Water in grams", "1400")
  enter(tab, "Grams of Water", "9000.5")
  expect sums(tab) == ["18,700.5 g", "7,400 g", "11,300.5 g"]
  expect tab.texts(css(".salt-figure, .verdict")) == ["3.17%", "Over target"]
}

test "the balance's bars share one scale" {
  tab = editing("Trimmed cabbage")

  // The cabbage is 95% water, and 85% of it is kept.
  for (heap, width) in [(1, "95%"), (3, "80.75%"), (5, "14.25%")] {
    expect tab.attribute(css(".heap:nth-child({heap}) .matter-water"), "style") == "width: {width};"
  }
}

test "a loss can be turned into a gain, if the bath has it to give" {
  tab = editing("Salted cabbage")
  tab.type("Water gained or lost", "Gains")
  expect sums(tab) == ["16,400 g", "7,580 g", "8,820 g"]
  tab.type("Salt gained or lost", "Gains")
  expect tab.is_visible("Salted cabbage gains salt, but has no bath with any in it to gain from.")
}

test "a direction that's chosen before its amount is remembered" {
  tab = editing("Salted cabbage")
  enter(tab, "Water in grams", "0")
  tab.type("Water gained or lost", "Gains")
  enter(tab, "Water in grams", "100")
  enter(tab, "Grams trimmed or left behind", "5")
  expect sums(tab) == ["16,400 g", "7,375 g", "9,025 g"]
}

test "an impossible trial is explained, and holds back the label until it's mended" {
  tab = editing("Salted cabbage")
  enter(tab, "Salt in grams", "231")
  tab.click("Goes into Baechu kimchi")
  tab.click("Label")
  expect tab.is_visible("Salted cabbage loses more salt than the 230 g that its food holds.")
  expect tab.count(css(".sticker")) == 0

  tab.click("Go to that stage")
  enter(tab, "Salt in grams", "230")
  tab.click("Label")
  expect tab.texts(css(".ingredients"))[0]
    .starts_with("Ingredients: Salted cabbage (Napa cabbage), ")
}

test "soy and wheat stay on the label when the radish takes up none of the soy sauce" {
  tab = editing("Soaked radish")
  enter(tab, "Salt in grams", "0")
  enter(tab, "Solids in grams", "0")
  tab.click("Label")
  expect tab.texts(css(".weights tr:last-child td")) == ["Soy sauce", "soy, wheat", "trace"]
  expect tab.texts(css(".contains"))[1] == "Contains: soy, wheat, shrimp, shellfish, fish."

  tab.click("Recipe")
  tab.click("Remove Soy sauce")
  tab.click("Label")
  expect tab.texts(css(".contains"))[1] == "Contains: shrimp, shellfish, fish."
}

test "a bath's allergens are marked on its line" {
  expect editing("Kelp stock").texts(css(".lines .badge")) == ["fish", "shellfish"]
}

test "a line can become a bath" {
  tab = editing("Seasoning paste")
  tab.type("Use of Ginger", "Bath")
  expect sums(tab) == ["3,000 g", "2,960 g", "40 g"]
}

test "a double click removes one line" {
  tab = editing("Seasoning paste")
  tab.double_click("Remove Onion")
  expect sums(tab)[0] == "2,800 g"
}

test "an entry that's left half done goes to the stage that it was typed in" {
  tab = editing("Rice porridge")
  tab.type("Grams of Water", "950")
  tab.click(css("[role=treeitem]", text: "Kelp stock"))
  expect sums(tab)[0] == "2,100 g"
  tab.click(css("[role=treeitem]", text: "Rice porridge"))
  expect sums(tab)[0] == "1,050 g"
}

test "a weight goes to the line that it was typed in, though another tab removes one above it" {
  (first, second) = (editing("Seasoning paste"), editing("Seasoning paste"))
  first.type("Grams of Garlic", "999")
  second.click("Remove Onion")
  first.press("enter")
  expect second.value("Grams of Spring onion") == "170.0"
  expect second.value("Grams of Garlic") == "999.0"
}

fn book_of(lines: [Line]) -> Text {
  to_text(Book { product: Stage { id: 1, name: "mixture", lines }, pantry: small_pantry })
}

test "whichever line another tab removes, an entry changes its own line or none" {
  set_time_limit(2m)
  all: List<Line> = [food("water", 1), bath("water", 2), nested(paste(), 3), food("salt", 4)]
  tab = showing(Book.sample())
  tab.click("Recipe")
  for typed_at, typed_in in all {
    for removed in all {
      put_save(tab, book_of(all))
      tab.type(css("#grams-{typed_at}"), "999")
      left = all.filter(line => line != removed)
      put_save(tab, book_of(left))
      tab.focus("Method")

      // The entry may be dropped only if a line of the same thing has gone.
      entered = left.map(line => if line == typed_in { Line { ..line, grams: 999 } } else { line })
      saved = saved_text(tab)
      expect saved == book_of(entered)
        or (saved == book_of(left) and removed.source == typed_in.source)
    }
  }
}

test "removing a line by the keys leaves the focus on the next" {
  tab = editing("Seasoning paste")
  tab.press_in("Remove Onion", "enter")
  expect tab.is_focused("Remove Garlic") and sums(tab)[0] == "2,800 g"
}

test "a method that's still being typed outlasts a reload" {
  tab = editing("Rice porridge")
  tab.type("Method", "Soak the flour overnight.")
  tab.reload()
  tab.click("Edit Rice porridge")
  expect tab.value("Method") == "Soak the flour overnight."
}

test "a stage can be renamed or left unnamed on the label, but can't be blank" {
  tab = editing("Salted cabbage")
  enter(tab, "Stage name", " ")
  expect tab.value("Stage name") == "Salted cabbage" and tab.is_visible("A name can't be blank.")
  enter(tab, "Stage name", "절임배추")
  tab.click("Label")
  expect tab.texts(css(".ingredients"))[0]
    .starts_with("Ingredients: 절임배추 (Napa cabbage, Sea salt)")

  tab.click("Recipe")
  tab.click("Name it in the bracketed list")
  tab.click("Label")
  expect tab.texts(css(".ingredients"))[0].ends_with("Sea salt, Soy sauce), Sea salt.")
}

test "the product's name is tidied and can be undone, but can't be blank" {
  tab = editing("Baechu kimchi")
  enter(tab, "Product name", each("   ", "\u{200b}"))
  expect tab.value("Product name") == "Baechu kimchi" and tab.is_visible("A name can't be blank.")
  enter(tab, "Product name", " Mat \u{200b} kimchi ")
  expect tab.value("Product name") == "Mat kimchi" and tab.value("Stage name") == "Baechu kimchi"
  tab.click("Undo")
  expect tab.value("Product name") == "Baechu kimchi" and tab.is_disabled("Undo")
}

test "a stage that's dragged into another takes its grams there" {
  tab = editing("Rice porridge")
  tab.drag(
    css("[role=treeitem]", text: "Kelp stock"),
    css("[role=treeitem]", text: "Rice porridge"),
  )
  expect tab.value("Grams of Kelp stock") == "350.0" and sums(tab)[0] == "1,350 g"
}

test "on a phone, a stage's name is shown in full in its line" {
  name = each("Brined cabbage", "Cabbage brined overnight in the north tank", "W".repeat(40))
  var book = Book.sample()
  change_stage(edit book.product, 3, it => it.name = name)
  tab = showing(book)
  tab.resize(360, 740)
  open_stage(tab, "Salted cabbage")
  cell = "tbody tr:first-child td:first-child"
  expect tab.texts(css(".lines {cell}")) == [name]
  expect_in_full(tab, css(".lines {cell}"))
  expect not tab.overflows_horizontally(css(".lines {cell} button"))
}
