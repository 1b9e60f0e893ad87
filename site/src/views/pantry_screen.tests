import test_tabs { BoundingBox, BrowserTab, css, open_tab }
import ../rules/book { Book }
import ../rules/book_file { to_text }
import ../rules/nesting { change_stage }
import ../rules/pantry { Allergen }
import ./steps {
  click_each, editing, enter, expect_in_full, give_label_name, print_on_a4, saved_text, showing,
}

with test_tabs

fn in_pantry() -> BrowserTab {
  tab = open_tab("/")
  tab.click("Pantry")
  tab
}

test "an edited ingredient changes the plan, the saltiness and the allergens" {
  tab = in_pantry()
  tab.click("Edit Napa cabbage")
  tab.type("Name", " Winter  cabbage")
  tab.type("Salt, %", "1")
  tab.click("sulfites")
  tab.click("Save")
  tab.click("Overview")
  expect tab.is_visible("Winter cabbage: 1,018.138 kg")

  // The 8,500 g that are brined bring 85 g more salt, which is 85.24 g in 10 kg.
  expect tab.texts(css(".salt-figure")) == ["3.02%"]
  expect tab.texts(css(".allergen-buttons button")).has("sulfites")
}

test "saving an ingredient keeps the allergens that it had" {
  tab = in_pantry()
  tab.type("Search the pantry", "wheat")
  tab.click("Edit Soy sauce")
  tab.click("barley")
  tab.click("Save")
  expect tab.texts(css("td")).filter(it => not it.is_empty())
    == ["Soy sauce", "70.00%", "16.00%", "soy, wheat, barley", "Soaked radish"]
}

test "a new ingredient is refused until it's complete, possible and not a repeat" {
  tab = in_pantry()
  tab.click("Add an ingredient")
  for (field, typed, refusal) in [
    ("Water, %", "60", "Enter its water and its salt, even if they're 0."),
    ("Salt, %", "40.01", "Water and salt can't add up to more than 100%."),
    ("Salt, %", "40", "A name can't be blank."),
    ("Name", "garlic", "The pantry already has garlic."),
  ] {
    tab.type(field, typed)
    tab.click("Save")
    expect tab.texts(css("dialog .alert")) == [refusal]
  }

  tab.click("Cancel")
  expect tab.is_disabled("Undo")
  tab.click("Add an ingredient")
  expect tab.value("Name") == ""
}

test "a name that's pasted with a zero-width space is still a repeat" {
  tab = in_pantry()
  tab.click("Add an ingredient")
  for (field, typed) in [("Name", "Sea salt\u{200b}"), ("Water, %", "10"), ("Salt, %", "86")] {
    tab.type(field, typed)
  }

  tab.click("Save")
  expect tab.texts(css("dialog .alert")) == ["The pantry already has Sea salt."]
}

test "an ingredient can't take another's name without its space" {
  tab = in_pantry()
  tab.click("Edit Sugar")
  enter(tab, "Name", "Seasalt")
  expect tab.texts(css("dialog .alert")) == ["The pantry already has Sea salt."]
  tab.click("Cancel")
  expect tab.is_disabled("Undo")
}

test "a Korean name that's typed as separate letters is still a repeat" {
  tab = in_pantry()
  tab.click("Edit Sea salt")
  enter(tab, "Name", "소금")
  tab.click("Edit Sugar")
  letters = "\u{1109}\u{1169}\u{1100}\u{1173}\u{11b7}"
  enter(tab, "Name", letters)
  expect tab.texts(css("dialog .alert")) == ["The pantry already has {letters}."]
}

test "only an ingredient that no stage uses can be deleted" {
  tab = in_pantry()
  tab.click("Delete Dried mussel")
  expect tab.is_visible("Kelp stock needs Dried mussel in the pantry.")
  tab.click("Delete Korean pear")
  expect tab.is_visible("Delete Dried mussel") and not tab.is_visible("Delete Korean pear")
}

test "a form that was left open can't drop an allergen that another tab has added" {
  (first, second) = (in_pantry(), in_pantry())
  first.click("Edit Garlic")
  second.click("Edit Garlic")
  second.click("sulfites")
  second.click("Save")
  first.click("Save")
  expect first.is_visible("Garlic was changed in another tab. Cancel, and open it again.")
  expect second.texts(css("td .badge")).has("sulfites")
}

fn filled_cells(tab: BrowserTab) -> List<Text> {
  tab.texts(css("td")).filter(it => not it.is_empty())
}

test "a label name is tidied, shown and found, and outlasts a reload" {
  tab = open_tab("/")
  give_label_name(tab, "Napa cabbage", each("  절임용   배추 ", "절임용 배\u{200b}추"))
  tab.reload()
  tab.click("Pantry")
  tab.type("Search the pantry", "배추")
  expect filled_cells(tab) == ["Napa cabbage", "절임용 배추", "95.00%", "0.00%", "Trimmed cabbage"]
  tab.click("Edit Napa cabbage")
  expect tab.value("Label name") == "절임용 배추"
}

test "a label name that's blanked is gone, and one Undo brings it back" {
  tab = open_tab("/")
  give_label_name(tab, "Sea salt", "Salt")
  give_label_name(tab, "Sea salt", each("", "   ", "\u{200b}\u{3000}"))
  expect saved_text(tab) == to_text(Book.sample())
  tab.click("Undo")
  tab.click("Edit Sea salt")
  expect tab.value("Label name") == "Salt"
}

test "an ingredient that's added from a stage can be given a label name" {
  tab = editing("Seasoning paste")
  enter(tab, "Add an ingredient or a stage", "Minari grade A")
  for (field, typed) in [("Label name", "Water parsley"), ("Water, %", "93"), ("Salt, %", "0")] {
    tab.type(field, typed)
  }

  tab.click("Save")
  expect tab.is_visible("Grams of Minari grade A")
  tab.click("Pantry")
  tab.type("Search the pantry", "parsley")
  expect filled_cells(tab)
    == ["Minari grade A", "Water parsley", "93.00%", "0.00%", "Seasoning paste"]
}

test "a form that was left open can't drop a label name that another tab has given" {
  (first, second) = (in_pantry(), in_pantry())
  first.click("Edit Garlic")
  give_label_name(second, "Garlic", "Maneul")
  first.click("Save")
  expect first.is_visible("Garlic was changed in another tab. Cancel, and open it again.")
  expect filled_cells(second).has("Maneul")
}

test "on a phone, a label name can be entered and read" {
  label_name = each("Anchovies from the southern sea, caught in spring", "W".repeat(40))
  tab = open_tab("/")
  tab.resize(360, 740)
  give_label_name(tab, "Anchovy", label_name)
  expect_in_full(tab, css("td", text: label_name))
}

test "an ingredient's allergens and its name can be read in full" {
  set_time_limit(2m)
  tab = in_pantry()
  click_each(tab, ["Edit Soy sauce", "shrimp", "shellfish", "fish", "Save"])
  for width in [360, 820, 1024, 1300] {
    tab.resize(width, 2000)
    for (search, text) in [
      ("soy", "soy, wheat, shrimp, shellfish, fish"),
      ("flour", "Glutinous rice flour"),
    ] {
      tab.type("Search the pantry", search)
      expect_in_full(tab, css("td", text: text), width: width)
    }
  }
}

test "nothing in the table is cut off at any width or on paper, however full its rows are" {
  set_time_limit(5m)
  var full = Book.sample()
  for (name, tail) in [
    ("Water", "W".repeat(60)),
    ("Sea salt", " from the pans of Sinan, grade 1"),
  ] {
    ingredient = ingredient_named(full.pantry, name)
    label_name: Text = "{name}{tail}"
    full.save_ingredient(
      Ingredient { ..ingredient, name: name + tail, label_name, allergens: Allergen.all },
      name,
    )
  }

  change_stage(edit full.product, 3, it => it.name += "W".repeat(60))
  tab = showing(full)
  tab.click("Pantry")
  for width in 360..=1400 by 20 {
    tab.resize(width, 900)
    expect_nothing_cut_off(tab)
  }

  print_on_a4(tab)
  expect_nothing_cut_off(tab)
}

fn expect_nothing_cut_off(tab: BrowserTab) {
  expect tab.count(css(".badge", text: list_allergens(Allergen.all))) == 2
  expect not tab.overflows_horizontally(css("html, td, td *"))
  card = tab.bounding_box(css(".card"))
  cells = tab.bounding_boxes(css("td"))
  expect cells.all(cell => encloses(card, cell))
  for part in tab.bounding_boxes(css("td :is(.badge, button)")) {
    expect cells.any(cell => encloses(cell, part))
  }
}

fn encloses(outer: BoundingBox, inner: BoundingBox) -> Bool {
  outer.x <= inner.x
    and inner.x + inner.width <= outer.x + outer.width
    and outer.y <= inner.y
    and inner.y + inner.height <= outer.y + outer.height
}
