import test_tabs { BrowserTab, css, open_tab }
import ../rules/book_file { from_text }
import ../rules/pantry { Allergen, list_allergens }
import ./steps { click_each, enter, expect_product, open, put_save, saved_text, showing }

with test_tabs

// The sample, as the page wrote it before a product had a name of its own.
const old_download: Str = embed "old_download.json"

test "a downloaded recipe opens in another browser" {
  tab = open_tab("/")
  enter(tab, "Packs", "30")
  tab.click("Download")

  other = open_tab("/", browser: "colleague")
  open(other, tab.downloads()[0].body)
  expect other.texts(css(".finished")) == ["15.000 kg"]
}

test "a download has the fields that it has always had, and the product's name" {
  tab = open_tab("/")
  tab.click("Download")
  expect tab.downloads()[0].text() == `{"name":"Baechu kimchi",` + old_download.trim()[1..]
}

test "an older download or save keeps its figures, and takes its last stage's name for good" {
  (tab, fresh) = (open_tab("/"), open_tab("/", browser: "fresh"))
  if each(true, false) {
    tab.click("New")
    tab.click("An empty recipe, with this pantry")
    open(tab, old_download)
    tab.click("Replace")
  } else {
    put_save(tab, old_download)
    tab.reload()
  }

  expect tab.texts(css(".salt-figure")) == ["2.16%"]
  for screen in ["Batch sheet", "Label", "Overview"] {
    for either in [tab, fresh] { either.click(screen) }
    expect tab.texts(css("main")) == fresh.texts(css("main"))
  }

  tab.click("Recipe")
  enter(tab, "Stage name", "Packing")
  tab.reload()
  expect_product(tab, "Baechu kimchi")
}

test "a file that isn't a recipe changes nothing" {
  tab = open_tab("/")
  open(tab, `{"product": "kimchi"}`)
  expect tab.is_visible("That file isn't a recipe from this page, or it's damaged.")
  expect tab.is_disabled("Undo")
}

test "a file is refused if an ingredient has no allergens field, whether or not it's used" {
  (name, ending) = each(
    ("Salted shrimp", `"salt":22.00,"allergens":["shrimp"]`),
    ("Oyster", `"salt":1.20,"allergens":["shellfish"]`),
  )
  tab = open_tab("/")
  enter(tab, "Packs", "30")
  open(tab, to_text(Book.sample()).replace(ending, ending.cut(',').0))
  expect tab.texts(css(".toast")).any(it => it.contains("no \"allergens\" field for {name}."))
  expect tab.value("Packs") == "30"
  tab.click("Label")
  expect tab.texts(css(".contains"))[0] == "Contains: soy, wheat, shrimp, shellfish, fish."
}

test "a file's empty list of allergens means none" {
  tab = open_tab("/")
  open(tab, to_text(Book.sample()).replace(`["shrimp"]`, "[]"))
  tab.click("Label")
  expect tab.texts(css(".contains"))[0] == "Contains: soy, wheat, shellfish, fish."
}

test "someone's own work is only replaced if they agree" {
  tab = open_tab("/")
  enter(tab, "Packs", "30")
  for (answer, packs) in [("Cancel", "30"), ("Replace", "2000")] {
    tab.click("New")
    tab.click("The sample, with its own pantry")
    tab.click(answer)
    expect tab.value("Packs") == packs
  }
}

test "a recipe can be built from nothing, and scaled to a delivery of something else" {
  tab = open_tab("/")
  tab.click("New")
  tab.click("An empty recipe, with this pantry")
  expect tab.value("Product name") == "New kimchi"
  enter(tab, "Add an ingredient or a stage", "radish")
  enter(tab, "Water in grams", "20")
  tab.click("Overview")
  tab.click("From a delivery")
  expect tab.is_visible("The recipe doesn't use that ingredient. Choose one that it does.")
  tab.type("Ingredient delivered", "Radish")
  expect tab.texts(css(".finished, .salt-figure")) == ["1,200.000 kg", "0.00%"]
}

test "a new recipe keeps an allergen that another tab added while it was asking" {
  (first, second) = (open_tab("/"), open_tab("/"))
  enter(first, "Packs", "30")
  click_each(first, ["New", "An empty recipe, with this pantry"])
  click_each(second, ["Pantry", "Edit Garlic", "sulfites", "Save"])
  first.click("Replace")
  expect first.value("Stage name") == "New kimchi"
  expect second.texts(css("td .badge")).has("sulfites")
}

fn toggle_allergen(tab: BrowserTab, ingredient: Str, allergen: Str) {
  click_each(tab, ["Pantry", "Edit {ingredient}", allergen, "Save"])
}

fn declared(tab: BrowserTab) -> Text {
  tab.click("Label")
  tab.texts(css(".contains"))[0]
}

// Asks for the sample, as a file or from the menu.
fn ask_for_sample(tab: BrowserTab, is_file: Bool) {
  if is_file { return open(tab, to_text(Book.sample())) }

  click_each(tab, ["New", "The sample, with its own pantry"])
}

fn question(tab: BrowserTab) -> Text { tab.texts(css("dialog p")).join(" ") }

const about_the_recipe =
  "This browser keeps one recipe at a time. Download this one first if you want to keep it."

test "the question names each allergen that the new pantry would take off" {
  set_time_limit(2m)
  is_file = each(true, false)
  tab = open_tab("/")
  toggle_allergen(tab, "Red pepper powder", "peanut")
  toggle_allergen(tab, "Korean pear", "sesame")
  for (answer, peanut) in [("Cancel", "peanut, "), ("Replace", "")] {
    ask_for_sample(tab, is_file)
    expect question(tab)
      == "{about_the_recipe} The pantry is replaced too. "
        + "Korean pear would lose sesame. Red pepper powder would lose peanut."
    tab.click(answer)
    expect declared(tab) == "Contains: {peanut}soy, wheat, shrimp, shellfish, fish."
  }

  tab.click("Undo")
  expect declared(tab) == "Contains: peanut, soy, wheat, shrimp, shellfish, fish."
}

test "the question names no ingredient that gains an allergen, or that's in only one pantry" {
  tab = open_tab("/")
  toggle_allergen(tab, "Soy sauce", "wheat")
  tab.click("Add an ingredient")
  for (field, typed) in [("Name", "Peanut oil"), ("Water, %", "0"), ("Salt, %", "0")] {
    tab.type(field, typed)
  }

  click_each(tab, ["peanut", "Save"])
  ask_for_sample(tab, true)
  expect question(tab) == "{about_the_recipe} The pantry is replaced too."

  click_each(tab, ["Cancel", "New", "An empty recipe, with this pantry"])
  expect question(tab) == about_the_recipe
}

test "the question knows an ingredient that's respelled, but not one that's renamed" {
  sample = to_text(Book.sample())
  respelled = sample
    .replace("Soy sauce", "SOYSAUCE")
    .replace(`["soy","wheat"]`, `["soy"],"label_name":"Ganjang"`)
  (ingredient, allergen, file, loss) = each(
    ("Soy sauce", "barley", respelled, " Soy sauce would lose wheat, barley."),
    ("Red pepper powder", "peanut", sample.replace("Red pepper powder", "Gochugaru"), ""),
  )
  tab = open_tab("/")
  toggle_allergen(tab, ingredient, allergen)
  open(tab, file)
  expect question(tab) == "{about_the_recipe} The pantry is replaced too.{loss}"
}

test "the question is asked again if another tab records an allergen while it's open" {
  set_time_limit(2m)
  (first, second) = (open_tab("/"), open_tab("/"))
  enter(first, "Packs", "30")
  ask_for_sample(first, true)
  toggle_allergen(second, "Garlic", "sulfites")
  first.click("Replace")
  expect question(first).ends_with("The pantry is replaced too. Garlic would lose sulfites.")
  first.click("Cancel")
  expect declared(first) == "Contains: soy, wheat, shrimp, sulfites, shellfish, fish."
}

// There are few of each, so that two pantries often have the same ones.
type Tick { ingredient: u8, allergen: u8 }
const unused: List<Text> = ["Korean pear", "Oyster", "Sesame seeds"]
const few_allergens: List<Allergen> = [:peanut, :shellfish, :sesame]

fn with_ticks(take book: Book, ticks: [Tick]) -> Book {
  for tick in ticks {
    allergen = few_allergens[Int(tick.allergen) % few_allergens.size]
    for edit it in book.pantry {
      if it.name == unused[Int(tick.ingredient) % unused.size] {
        _ = it.allergens.push_unique(allergen)
      }
    }
  }

  book
}

fn saved_book(tab: BrowserTab) -> Book {
  from_text(saved_text(tab) else "") else panic("the test saved one")
}

test "whatever the two pantries have, and whatever another tab adds, no allergen goes unnamed" (
  ours: List<Tick>,
  theirs: List<Tick>?,
  is_respelled: Bool,
  while_asking: Tick,
  is_heard: Bool,
) {
  tab = showing(with_ticks(Book { ..Book.sample(), name: "Ours" }, ours))
  var next = with_ticks(Book.sample(), theirs else [])
  if theirs is none {
    ask_for_sample(tab, false)
  } else {
    for edit it in next.pantry {
      if is_respelled and unused.has(it.name) { it.name = it.name.upper_ascii().replace(" ", "") }
    }

    open(tab, to_text(next))
  }

  recorded = with_ticks(saved_book(tab), [while_asking])
  put_save(tab, to_text(recorded), is_heard: is_heard)
  var sentences = List<Text>()
  for _ in 0..2 {
    if not tab.is_visible("Replace") { break }
    sentences = question(tab).split('.').list().map(it => "{it.trim()}")
    tab.click("Replace")
  }

  // A tab that had missed a save refuses, and keeps that save.
  if not is_heard and saved_book(tab) == recorded { return }

  expect saved_book(tab) == next
  for at, before in recorded.pantry {
    lost = before.allergens.filter(it => not next.pantry[at].allergens.has(it))
    named = sentences.filter_map(it => it.strip_prefix("{before.name} would lose "))
    expect named.join(", ") == list_allergens(lost)
  }
}
