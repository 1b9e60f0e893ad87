import test_tabs { css, open_tab }
import ./steps { click_each, enter, finished_salt }

with test_tabs

test "the map has what each stage keeps and discards" {
  tab = open_tab("/")

  // At 985 kg, the last stage is a hundred times its trial.
  enter(tab, "Packs", "1970")
  expect tab.texts(css(".map .stage")) == [
    "Trimmed cabbage 852.4 kg", "Brined cabbage 742.1 kg", "Salted cabbage 700 kg",
    "Soaked radish 80 kg", "Rice porridge 45 kg", "Kelp stock 35 kg", "Fish sauce 22 kg",
    "Seasoning paste 300 kg", "Baechu kimchi 985 kg",
  ]
  expect tab.texts(css(".map .lost")) == [
    "−150.4 kg", "−1,113.2 kg", "−944.7 kg", "−38.2 kg", "−3.9 kg", "−7.7 kg", "−10.6 kg", "−15 kg",
  ]
}

test "the map picks out what's saltiest" {
  tab = open_tab("/")

  // The brined cabbage and the paste are over 3%. Fish sauce, shrimp and two salts are over 10%.
  expect tab.count(css("path.tone-salty")) == 2 and tab.count(css("path.tone-cured")) == 4
}

// By hand, 10 kg has 110.32 g of salt from the cabbage and 106.00 g from the paste. Sea salt
// brings all of the first, and 17.20 g and 53.95 g (in the fish sauce) of the second.
test "the saltiness is judged against the target" {
  tab = open_tab("/")
  expect tab.texts(css(".salt-figure, .verdict")) == ["2.16%", "On target"]
  expect tab.texts(css(".facts dd"))[..2] == ["851 mg", "2.42%"]
  expect tab.attribute(css(".band"), "style")?.contains("left: 45") == true
  expect tab.attribute(css(".band"), "style")?.contains("width: 15") == true
  expect tab.texts(css(".sources div > *"))[..4]
    == ["Sea salt", "83.89%", "Salted shrimp", "12.20%"]
  expect tab.attribute(css(".needle"), "style")?.contains("left: 54") == true

  enter(tab, "Most salt, percent", "2.15")
  expect tab.texts(css(".verdict")) == ["Over target"]
}

test "one end of the target pushes the other along" {
  tab = open_tab("/")
  enter(tab, "Least salt, percent", "3")
  expect tab.value("Most salt, percent") == "3.00" and tab.is_visible("Under target")
  enter(tab, "Most salt, percent", "1")
  expect tab.value("Least salt, percent") == "1.00"
}

test "tracing an allergen leaves only its route lit, until it's picked again" {
  tab = open_tab("/")
  expect tab.texts(css(".allergen-buttons button"))
    == ["soy", "wheat", "shrimp", "shellfish", "fish"]
  tab.click("wheat")
  expect tab.texts(css(".node:not(.faded) b"))
    == ["Soy sauce", "Soaked radish", "Seasoning paste", "Baechu kimchi"]
  expect tab.is_visible("Drained off at Soaked radish, and still declared.")
  tab.click("wheat")
  expect tab.count(css(".faded")) == 0
}

test "an allergen isn't traced while the recipe has none of it, and is again after Undo" {
  tab = open_tab("/")
  click_each(tab, ["shrimp", "Edit Seasoning paste", "Remove Salted shrimp", "Overview"])
  expect tab.count(css(".faded")) == 0 and finished_salt(tab) == "1.93%"
  expect tab.texts(css(".allergen-buttons button")) == ["soy", "wheat", "shellfish", "fish"]
  tab.click("Undo")
  expect tab.texts(css(".node:not(.faded) b"))
    == ["Salted shrimp", "Seasoning paste", "Baechu kimchi"]
}
