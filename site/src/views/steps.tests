// Steps that several page tests take.
import test_tabs { BrowserTab, css, open_blank_tab, open_tab }
import ../rules/book { Book }
import ../rules/book_file { to_text }

// This is spelled out, and not taken from store.stet, so that a change to the page's key fails.
pub const save_key = "kimchi-book"

pub fn saved_text(tab: BrowserTab) -> Text? { tab.stored(:local, save_key) }

// Saves as another tab would. If it isn't heard, it's as if this tab had been asleep.
pub fn put_save(tab: BrowserTab, text: Str, is_heard: Bool = true) {
  tab.store(:local, save_key, text, is_heard: is_heard)
}

pub fn showing(saved: Book) -> test_tabs.BrowserTab {
  tab = open_blank_tab()
  put_save(tab, to_text(saved))
  tab.visit("/")
  tab
}

pub fn open(tab: BrowserTab, contents: [u8]) {
  tab.add_file("recipe.json", "application/json", contents)
  tab.type(css("input[type=file]"), "recipe.json")
}

pub fn editing(stage: Str) -> BrowserTab {
  tab = open_tab("/")
  tab.click("Edit {stage}")
  tab
}

pub fn enter(tab: BrowserTab, field: Str, text: Str) {
  tab.type(field, text)
  tab.press("enter")
}

pub fn click_each(tab: BrowserTab, controls: [Str]) {
  for control in controls { tab.click(control) }
}

pub fn print_on_a4(tab: BrowserTab) {
  // A4 is 210 mm wide. With margins of 10 mm, that leaves 718 px at 96 to the inch.
  tab.resize(718, 1000)
  tab.set_printing(true)
}

// Checks each place that names the product. Its recipe mustn't be the untouched sample.
pub fn expect_product(tab: BrowserTab, name: Str) {
  tab.click("Overview")
  expect tab.texts(css("#map h2"))[0] == "How {name} comes together"
  tab.click("Label")
  expect tab.texts(css(".sticker h3")) == [name, name]
  tab.click("Batch sheet")
  expect tab.is_visible("Batch sheet for {name}")
  click_each(tab, ["Download CSV", "Download"])
  expect tab.downloads().last_items(2).map(it => it.name) == ["{name} batch.csv", "{name}.json"]
  click_each(tab, ["New", "An empty recipe, with this pantry"])
  expect tab.is_visible("Replace {name}?")
  tab.click("Cancel")
}

// What goes into the open stage, what it keeps and what it discards.
pub fn sums(tab: BrowserTab) -> List<Text> { tab.texts(css(".heap strong")) }

pub fn open_stage(tab: BrowserTab, stage: Str) {
  tab.click("Recipe")
  tab.click(css("[role=treeitem]", text: stage))
}

// Switches the open stage to measured, and enters its measurements.
pub fn measure(tab: BrowserTab, kept: Str, reading: Str) {
  tab.click("Measured")
  enter(tab, "Weight kept, g", kept)
  enter(tab, "Salt reading, %", reading)
}

pub fn with_todays_cabbage() -> BrowserTab {
  tab = editing("Salted cabbage")
  measure(tab, "6800", "1.30")
  tab
}

pub fn finished_salt(tab: BrowserTab) -> Text { tab.texts(css(".salt-figure")).join(" ") }

// What the batch sheet says of the salt at each step.
pub fn expected_salt(tab: BrowserTab) -> List<Text> {
  tab.click("Batch sheet")
  tab.texts(css(".expected-salt")).map(it => it.replace("Salt in what's kept: ", ""))
}

// Leaves the tab in the Pantry.
pub fn give_label_name(tab: BrowserTab, ingredient: Str, label_name: Str) {
  click_each(tab, ["Pantry", "Edit {ingredient}"])
  tab.type("Label name", label_name)
  tab.click("Save")
}

// The cell cuts off none of its text, and is all in a window of this width.
pub fn expect_in_full(tab: BrowserTab, cell: Str, width: Int = 360) {
  box = tab.bounding_box(cell)
  expect not tab.overflows_horizontally(cell) and not tab.overflows_horizontally(css("html"))
  expect box.x >= 0.0 and box.x + box.width <= F64(width)
}
