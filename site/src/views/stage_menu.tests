import test_tabs { css, open_tab }
import ../rules/book { Book }
import ../rules/book_file { to_text }
import ../rules/fixtures { food, nested }
import ./steps { click_each, editing, enter, expect_product, open, open_stage, sums }

with test_tabs

test "a second rinse can be added after the first" {
  tab = editing("Salted cabbage")
  tab.click("Stage actions")
  tab.click("Add a stage after this one")
  expect tab.is_focused("Stage name") and sums(tab) == ["6,980 g", "6,980 g", "0 g"]
  enter(tab, "Salt in grams", "55")

  // The 55 g that are left in 6,925 g become 55.6 g in 7,000 g, and the paste brings 106 g.
  expect tab.texts(css(".salt-figure")) == ["1.62%"]
}

test "without its rinse, the brined cabbage goes straight in" {
  tab = editing("Salted cabbage")
  tab.click("Stage actions")
  tab.click("Remove it, but keep Brined cabbage")
  expect tab.value("Stage name") == "Brined cabbage" and tab.is_visible("Goes into Baechu kimchi")
  expect tab.texts(css(".salt-figure")) == ["3.24%"]
}

test "removing the paste removes its allergens" {
  tab = editing("Seasoning paste")
  tab.click("Stage actions")
  tab.click("Remove it and all that's in it")
  tab.click("Label")
  expect tab.texts(css(".sticker p")) == [
    "Ingredients: Salted cabbage (Napa cabbage, Sea salt).",
    "Ingredients: Napa cabbage, Sea salt.",
  ]
  tab.click("Copy the bracketed list")
  expect tab.copied() == "Ingredients: Salted cabbage (Napa cabbage, Sea salt)."

  for screen in ["Label", "Overview"] {
    tab.click(screen)
    expect tab.is_visible("No ingredient in this recipe has an allergen recorded.")
  }

  expect tab.texts(css(".salt-figure, .verdict")) == ["1.58%", "Under target"]
}

test "no stage can be added to the innermost of sixteen" {
  var product = Stage { id: 1, name: "Innermost", lines: [food("Radish", 100)] }
  for id in 2..=16 {
    product = Stage { id, name: "Stage {id}", lines: [nested(product, 100)] }
  }

  tab = open_tab("/")
  open(tab, to_text(Book { ..Book.sample(), product }))
  open_stage(tab, "Innermost")
  clicks: List<Text> = each(["Nest a new stage"], ["Stage actions", "Add a stage after this one"])
  click_each(tab, clicks)
  expect tab.is_visible("Stages can be nested up to 16 deep.")
  expect tab.value("Stage name") == "Innermost" and tab.count(css("[role=treeitem]")) == 16
}

test "a stage that's added after the last doesn't rename the product" {
  tab = editing("Baechu kimchi")
  tab.click("Stage actions")
  tab.click("Add a stage after this one")
  enter(tab, "Stage name", "Fermenting")
  tab.click("Label")
  expect tab.texts(css(".sticker h3")) == ["Baechu kimchi", "Baechu kimchi"]
  tab.click("Batch sheet")
  expect tab.is_visible("Batch sheet for Baechu kimchi")
  expect tab.texts(css(".step h3")).last() == "10 Fermenting"

  tab.click("Recipe")
  enter(tab, "Product name", "Mat kimchi")
  tab.reload()
  expect_product(tab, "Mat kimchi")
  tab.click("Overview")
  tab.click("shrimp")
  expect tab.texts(css(".trails li"))
    == ["Salted shrimp → Seasoning paste → Baechu kimchi → Fermenting"]
}

test "no edit to the stages changes the product's name, anywhere that it's shown" {
  set_time_limit(2m)
  tab = editing("Baechu kimchi")
  edits: List<(Text, List<Text>)> = [
    ("Packing", ["Stage name"]),
    ("Packing", ["Remove Seasoning paste"]),
    ("Fermenting", ["Stage actions", "Add a stage after this one"]),
    ("Filling", ["Stage actions", "Remove it, but keep Packing"]),
    ("Draining", ["Stage actions", "Remove it, but keep Salted cabbage"]),
    ("Rinsing", ["Edit Brined cabbage", "Stage actions", "Add a stage after this one"]),
  ]
  for (new_name, clicks) in edits {
    click_each(tab, clicks)
    enter(tab, "Stage name", new_name)
    expect_product(tab, "Baechu kimchi")
    tab.click("Recipe")
  }
}
