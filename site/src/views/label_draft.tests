import test_tabs { BrowserTab, css, open_tab }
import ../rules/book { Book }
import ../rules/book_file { to_text }
import ../rules/fixtures { bath, food, labeled, nested, small_pantry }
import ../rules/nesting { change_stage }
import ../rules/pantry { Ingredient }
import ../rules/recipe { Line, Stage }
import ./steps {
  click_each, editing, enter, finished_salt, give_label_name, open, open_stage, showing,
}

const in_brackets =
  "Ingredients: Salted cabbage (Napa cabbage, Sea salt), Seasoning paste (Radish, "
    + "Rice porridge [Water, Glutinous rice flour], Red pepper powder, "
    + "Kelp stock [Water, Dried kelp, Dried anchovy, Dried mussel], Fish sauce [Anchovy, Sea salt], "
    + "Onion, Garlic, Spring onion, Salted shrimp, Sugar, Ginger, Sea salt, Soy sauce)."

// In 10 kg, the salts are 110 g, 61 g and 20 g. Apart, each would follow the 120 g of shrimp.
const in_one_list = "Ingredients: Napa cabbage, Radish, Water, Red pepper powder, Onion, Sea salt, "
  + "Garlic, Spring onion, Anchovy, Salted shrimp, Sugar, Glutinous rice flour, Ginger, Soy sauce, "
  + "Dried kelp, Dried anchovy, Dried mussel."

test "both lists are in weight order, and can be copied with their allergens" with test_tabs {
  tab = open_tab("/")
  tab.click("Label")
  expect tab.texts(css(".ingredients")) == [in_brackets, in_one_list]
  expect tab.texts(css(".ingredients b"))[..5]
    == ["Dried anchovy", "Dried mussel", "Anchovy", "Salted shrimp", "Soy sauce"]

  // The water is 401.6 g from the porridge, whose flour shares in the steam, and 345.9 g of stock.
  expect tab.texts(css(".weights td"))[..9]
    == ["Napa cabbage", "", "68.90%", "Radish", "", "7.91%", "Water", "", "7.48%"]

  tab.click("Copy the flattened list")
  expect tab.copied() == "{in_one_list}\nContains: soy, wheat, shrimp, shellfish, fish."
}

test "each allergen is traced to every source, and on the map" with test_tabs {
  tab = open_tab("/")
  tab.click("Label")
  expect tab.texts(css(".allergen:last-child li > *")) == [
    "Dried anchovy → Kelp stock → Seasoning paste → Baechu kimchi",
    "Drained off at Kelp stock, and still declared.",
    "Anchovy → Fish sauce → Seasoning paste → Baechu kimchi",
  ]

  tab.click("Show shrimp on the map")
  expect tab.texts(css(".node:not(.faded) b"))
    == ["Salted shrimp", "Seasoning paste", "Baechu kimchi"]
}

test "a lone allergen is declared, though it's drained off twice" with test_tabs {
  // The stage is named like an ingredient that has allergens, but that one doesn't go in.
  broth = Stage { id: 2, name: "soy sauce", lines: [food("water", 9), bath("fish sauce", 1)] }
  lines: List<Line> = [food("cabbage", 10), Line { ..nested(broth, 5), role: :bath }]
  tab = showing(Book { product: Stage { id: 1, name: "pickle", lines }, pantry: small_pantry })
  tab.click("Label")
  expect tab.texts(css(".contains")) == ["Contains: fish.", "Contains: fish."]
  expect tab.texts(css(".ingredients b")) == ["fish sauce", "fish sauce"]
  expect tab.texts(css(".trails small")) == ["Drained off at soy sauce, and still declared."]

  tab.click("Copy the bracketed list")
  expect tab.copied() == "Ingredients: cabbage, soy sauce (fish sauce).\nContains: fish."
}

// The bracketed list, and then the flattened one.
fn both_lists(tab: BrowserTab) -> List<Text> {
  tab.click("Label")
  tab.texts(css(".ingredients"))
}

// The cells of one row of "What's left in the pack".
fn pack_row(tab: BrowserTab, name: Str) -> List<Text> {
  cells = tab.texts(css(".weights td"))
  at = cells.find(name) else return []
  cells[at..at + 3].list()
}

fn with_salt_and_gochugaru() -> BrowserTab {
  tab = open_tab("/")
  give_label_name(tab, "Sea salt", "Salt")
  give_label_name(tab, "Red pepper powder", "Gochugaru")
  tab
}

test "label names are printed and copied, and outlast a reload and a download" with test_tabs {
  set_time_limit(2m)
  bracketed = "Ingredients: Salted cabbage (Napa cabbage, Salt), Seasoning paste (Radish, "
    + "Rice porridge [Water, Glutinous rice flour], Gochugaru, "
    + "Kelp stock [Water, Dried kelp, Dried anchovy, Dried mussel], Fish sauce [Anchovy, Salt], "
    + "Onion, Garlic, Spring onion, Salted shrimp, Sugar, Ginger, Salt, Soy sauce)."
  flattened = "Ingredients: Napa cabbage, Radish, Water, Gochugaru, Onion, Salt, Garlic, "
    + "Spring onion, Anchovy, Salted shrimp, Sugar, Glutinous rice flour, Ginger, Soy sauce, "
    + "Dried kelp, Dried anchovy, Dried mussel."

  var tab = with_salt_and_gochugaru()
  for turn in ["as entered", "reloaded", "opened"] {
    if turn == "reloaded" { tab.reload() }
    if turn == "opened" {
      tab.click("Download")
      file = tab.downloads()[0].body
      tab = open_tab("/", browser: "colleague")
      open(tab, file)
    }

    expect both_lists(tab) == [bracketed, flattened]
    expect pack_row(tab, "Gochugaru") == ["Gochugaru", "", "4.00%"]
    expect pack_row(tab, "Salt") == ["Salt", "", "1.92%"]
    for (list, wording) in [("bracketed", bracketed), ("flattened", flattened)] {
      tab.click("Copy the {list} list")
      expect tab.copied() == "{wording}\nContains: soy, wheat, shrimp, shellfish, fish."
    }
  }
}

test "all that the plant works from keeps the pantry names" with test_tabs {
  set_time_limit(2m)
  (tab, plain) = (with_salt_and_gochugaru(), open_tab("/", browser: "plain"))
  for control in [
    "Overview",
    "Edit Seasoning paste",
    "Overview",
    "From a delivery",
    "For an order",
    "Batch sheet",
    "Download CSV",
  ] {
    for either in [tab, plain] { either.click(control) }
    expect tab.texts(css("main")) == plain.texts(css("main"))
    if control == "Overview" { expect finished_salt(tab) == "2.16%" }
  }

  expect tab.downloads()[0].body == plain.downloads()[0].body
  cells = tab.texts(css("td")).join("; ")
  expect cells.contains("Sea salt; 132.479 kg") and cells.contains("Red pepper powder; 40.609 kg")
}

test "a label name is in bold for its allergen, whose route keeps the pantry name" with test_tabs {
  tab = open_tab("/")
  give_label_name(tab, "Dried mussel", "Mussel extract")
  expect both_lists(tab)[1].ends_with(", Dried anchovy, Mussel extract.")
  expect tab.texts(css(".ingredients b")).count(it => it == "Mussel extract") == 2
  expect pack_row(tab, "Mussel extract")[1] == "shellfish"
  expect tab.texts(css(".contains")) == ["Contains: soy, wheat, shrimp, shellfish, fish."; 2]
  expect tab.texts(css(".allergen li > *"))
    .has("Dried mussel → Kelp stock → Seasoning paste → Baechu kimchi")

  tab.click("Undo")
  expect both_lists(tab) == [in_brackets, in_one_list]
}

test "a label name outlasts a new pantry name, which is printed once it's blanked" with test_tabs {
  long_name = "Sinan solar salt 20 kg"
  tab = open_tab("/")
  give_label_name(tab, "Sea salt", "Salt")
  tab.click("Edit Sea salt")
  tab.type("Name", long_name)
  tab.click("Save")
  expect both_lists(tab) == [in_brackets, in_one_list].map(it => it.replace("Sea salt", "Salt"))
  tab.click("Batch sheet")
  expect tab.texts(css("td")).has(long_name) and not tab.texts(css("td")).has("Salt")

  give_label_name(tab, long_name, "   ")
  expect both_lists(tab) == [in_brackets, in_one_list].map(it => it.replace("Sea salt", long_name))
}

test "a label name is printed only if the recipe uses its ingredient" with test_tabs {
  tab = open_tab("/")
  give_label_name(tab, "Korean pear", "Pear")
  expect both_lists(tab) == [in_brackets, in_one_list]
  give_label_name(tab, "Napa cabbage", "  절임용   배추 ")
  expect both_lists(tab)[1].starts_with("Ingredients: 절임용 배추, Radish, ")
}

test "a shared name has one row, and is in bold only for an allergen that goes in" with test_tabs {
  set_time_limit(2m)
  tab = open_tab("/")
  for name in ["Ginger", "Salted shrimp", "Sugar"] { give_label_name(tab, name, "Seasoning") }
  give_label_name(tab, "Oyster", "Onion")

  // In 10 kg, their 40 g, 120 g and 50 g together outweigh the 200 g of onion.
  [bracketed, flattened] = both_lists(tab) else panic("there are two lists")
  expect bracketed.ends_with("], Seasoning, Onion, Garlic, Spring onion, Sea salt, Soy sauce).")
  expect flattened.contains(
    "powder, Seasoning, Onion, Sea salt, Garlic, Spring onion, Anchovy, Glut"
  )
  expect pack_row(tab, "Seasoning") == ["Seasoning", "shrimp", "2.10%"]
  expect pack_row(tab, "Onion") == ["Onion", "", "2.00%"]
  bold = tab.texts(css(".ingredients b"))
  expect bold.count(it => it == "Seasoning") == 2 and not bold.has("Onion")
}

test "a stage isn't in bold, though an allergen's carrier is printed under its name"
    with test_tabs {
  tab = open_tab("/")
  give_label_name(tab, "Anchovy", "Fish sauce")
  expect both_lists(tab)[0].contains(", Fish sauce [Fish sauce, Sea salt], ")
  expect tab.texts(css(".ingredients b")).count(it => it == "Fish sauce") == 2
}

test "label names that differ by a space are listed as one" with test_tabs {
  set_time_limit(2m)
  tab = editing("Seasoning paste")
  enter(tab, "Add an ingredient or a stage", "Korean pear")
  enter(tab, "Grams of Korean pear", "500")
  give_label_name(tab, "Red pepper powder", "고춧가루")
  give_label_name(tab, "Korean pear", "고춧 가루")

  [bracketed, flattened] = both_lists(tab) else panic("there are two lists")
  expect flattened.starts_with(
    "Ingredients: Napa cabbage, 고춧 가루, Radish, Water, Sea salt, Onion, "
  )
  expect bracketed.contains(
    "Seasoning paste (고춧 가루, Radish, Rice porridge [Water, Glutinous rice flour], Kelp stock ["
  )
  expect not tab.has_text(css("main"), "고춧가루")
  expect tab.texts(css(".weights td")).count(it => it == "고춧 가루") == 1
  expect pack_row(tab, "고춧 가루") == ["고춧 가루", "", "7.71%"]
  tab.click("Overview")
  expect finished_salt(tab) == "2.01%"
}

test "a Korean label name is one name, whether it's typed as syllables or as letters"
    with test_tabs {
  tab = open_tab("/")
  give_label_name(tab, "Sea salt", "소금")
  give_label_name(tab, "Sugar", "\u{1109}\u{1169}\u{1100}\u{1173}\u{11b7}")
  expect both_lists(tab)[1]
    == in_one_list.replace("Onion, Sea salt", "소금, Onion").replace("Sugar, ", "")
  expect pack_row(tab, "소금") == ["소금", "", "2.42%"]
}

test "a shared label name is one row of the pack, but two sources of its salt" with test_tabs {
  tab = open_tab("/")
  for name in ["Sea salt", "Salted shrimp"] { give_label_name(tab, name, "Salt") }
  expect both_lists(tab)[1]
    .starts_with("Ingredients: Napa cabbage, Radish, Water, Red pepper powder, Salt, ")
  expect pack_row(tab, "Salt") == ["Salt", "shrimp", "3.12%"]

  tab.click("Overview")
  expect tab.texts(css(".sources div > *")).chunks(2).map(it => it.join(" ")) == [
    "Sea salt 83.89%", "Salted shrimp 12.20%", "Soy sauce 3.36%", "Anchovy 0.26%",
    "Dried kelp 0.16%", "Dried anchovy 0.10%", "Dried mussel 0.02%",
  ]
}

test "a file that has both Sea salt and Seasalt opens, lists them as one and takes edits"
    with test_tabs {
  set_time_limit(2m)
  tab = open_tab("/")
  open(tab, to_text(Book.sample()).replace("Sugar", "Seasalt"))
  [bracketed, flattened] = both_lists(tab) else panic("there are two lists")
  expect flattened.starts_with(
    "Ingredients: Napa cabbage, Radish, Water, Red pepper powder, Sea salt, Onion, "
  )
  expect bracketed.ends_with(", Salted shrimp, Sea salt, Ginger, Soy sauce).")
  expect pack_row(tab, "Sea salt") == ["Sea salt", "", "2.42%"]
  tab.click("Batch sheet")
  stores = tab.texts(css(".stores td")).join("; ")
  expect stores.contains("Sea salt; 132.479 kg") and stores.contains("Seasalt; 5.076 kg")

  click_each(tab, ["Pantry", "Edit Seasalt"])
  enter(tab, "Water, %", "1")
  tab.reload()
  click_each(tab, ["Pantry", "Edit Seasalt"])
  expect tab.value("Water, %") == "1.00"
}

test "an additive in a brine is named in a note, until the cabbage takes some up" with test_tabs {
  set_time_limit(2m)
  tab = open_tab("/")
  tab.click("Label")
  expect tab.count(css(".unlisted")) == 0

  open_stage(tab, "Brined cabbage")
  enter(tab, "Add an ingredient or a stage", "Potassium sorbate")
  tab.type("Water, %", "0")
  enter(tab, "Salt, %", "0")
  tab.type("Use of Potassium sorbate", "bath")
  expect both_lists(tab) == [in_brackets, in_one_list]
  for (list, wording) in [("bracketed", in_brackets), ("flattened", in_one_list)] {
    tab.click("Copy the {list} list")
    expect tab.copied() == "{wording}\nContains: soy, wheat, shrimp, shellfish, fish."
  }

  for is_printing in [true, false] {
    tab.set_printing(is_printing)
    expect tab.is_visible("Potassium sorbate goes into Brined cabbage")
    expect tab.has_text(css(".unlisted p"), "Check whether it must be declared")
  }

  open_stage(tab, "Brined cabbage")
  tab.type("Solids gained or lost", "Gains")
  enter(tab, "Solids in grams", "5")
  expect both_lists(tab)[1]
    .ends_with(", Soy sauce, Potassium sorbate, Dried kelp, Dried anchovy, Dried mussel.")
  expect tab.count(css(".unlisted")) == 0
}

test "the note goes by pantry names, and has every stage that each goes into" with test_tabs {
  wash = Stage {
    id: 2,
    name: "wash",
    lines: [food("cabbage", 9), bath("water", 5), bath("salt", 1)],
  }

  lines: List<Line> = [nested(wash, 9), food("chili", 1), bath("water", 5), bath("water", 5)]
  labels = labeled([("salt", "chili"), ("water", "aqua")])
  tab = showing(Book { product: Stage { id: 1, name: "rinse", lines }, pantry: labels })
  expect both_lists(tab)[1] == "Ingredients: cabbage, chili."
  expect tab.texts(css(".unlisted li")) == ["water goes into wash, rinse", "salt goes into wash"]
}

test "rinse water is in the note and drawn by itself, though its label name is listed"
    with test_tabs {
  var rinsed = Book.sample()
  rinsed.pantry.push(Ingredient { name: "Rinse water", label_name: "Water", water: 100, salt: 0 })

  // Water is the second line of both Salted cabbage and Brined cabbage.
  for id in [2, 3] {
    change_stage(edit rinsed.product, id, it => it.lines[1].source = :ingredient("Rinse water"))
  }

  tab = open_tab("/")
  open(tab, to_text(rinsed))
  tab.click("Label")
  expect tab.texts(css(".unlisted li")) == ["Rinse water goes into Brined cabbage, Salted cabbage"]
  expect pack_row(tab, "Water") == ["Water", "", "7.48%"]
  tab.click("Batch sheet")
  stores = tab.texts(css(".stores td")).join("; ")
  expect stores.contains("Rinse water; 1,812.285 kg") and stores.contains("; Water; 99.853 kg")
}

test "stages whose names differ in capitals or spaces share a bracket, but not a step"
    with test_tabs {
  set_time_limit(2m)
  (name, grams, heading) = each(
    ("Kelp Stock", "300", "Kelp stock"),
    ("Kelpstock", "300", "Kelp stock"),
    ("Kelp Stock", "400", "Kelp Stock"),
  )
  tab = editing("Seasoning paste")
  enter(tab, "Add an ingredient or a stage", "kelp stock")
  for key in grams.chars { tab.press("{key}") }
  tab.press("enter")
  tab.click(css(".lines tr:last-child [aria-label='Edit Kelp stock']"))
  enter(tab, "Stage name", name)

  expect both_lists(tab)[0].contains(
    "Seasoning paste (Radish, {heading} [Water, Dried kelp, Dried anchovy, Dried mussel], "
      + "Rice porridge [Water, Glutinous rice flour], Red pepper powder, "
      + "Fish sauce [Anchovy, Sea salt], "
  )
  expect tab.texts(css(".allergen li > *"))
    .has("Dried mussel → {name} → Seasoning paste → Baechu kimchi")
  tab.click("Batch sheet")
  expect tab.texts(css(".step h3")).filter(it => it.contains("Kelp"))
    == ["6 Kelp stock", "8 {name}"]
}

expect [0, 4, 5].map(weight => share_text(weight, 100_000)) == ["trace", "under 0.01%", "0.01%"]
