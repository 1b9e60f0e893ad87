import test_tabs { BrowserTab, css }
import ../rules/book { Book }
import ../rules/book_file { from_text, to_text }
import ./steps {
  click_each, editing, enter, expected_salt, finished_salt, measure, open_stage, put_save,
  saved_text, with_todays_cabbage,
}

with test_tabs

const aim_field = "Aim for the finished saltiness, %"

fn answer(tab: BrowserTab) -> Text { tab.texts(css("dialog .answer")).join(" ") }

// Asks in the open stage, and leaves the dialog open.
fn ask(tab: BrowserTab, ingredient: Str, aim: Str) -> Text {
  tab.click("Correct salt with {ingredient}")
  enter(tab, aim_field, aim)
  answer(tab)
}

// The same, where there should be nothing to accept.
fn ask_in_vain(tab: BrowserTab, ingredient: Str, aim: Str) -> Text {
  earlier = saved_text(tab)
  said = ask(tab, ingredient, aim)
  expect tab.is_disabled("Accept")
  tab.click("Cancel")
  expect saved_text(tab) == earlier
  said
}

test "the paste's salt is corrected for today's cabbage, in one edit" {
  tab = with_todays_cabbage()
  open_stage(tab, "Seasoning paste")
  earlier = saved_text(tab)
  tab.click("Correct salt with Sea salt")
  expect tab.value(aim_field) == "2.10" and saved_text(tab) == earlier
  expect answer(tab)
    == "Use 35.9 g of Sea salt in place of 20 g, and the finished saltiness will be 2.10%."

  tab.click("Accept")
  expect finished_salt(tab) == "2.10%" and expected_salt(tab)[7] == "3.97%"
  expect saved_text(tab) == earlier?.replace(`"grams":20.0`, `"grams":35.9`)
  tab.click("Recipe")
  expect ask_in_vain(tab, "Sea salt", "2.10")
    == "The finished saltiness is already 2.10%, so there's nothing to change."

  tab.click("Undo")
  expect tab.value("Grams of Sea salt") == "20.0" and finished_salt(tab) == "1.97%"
  expect ask(tab, "Sea salt", "2.16").starts_with("Use 43.2 g of Sea salt in place of 20 g")
  expect saved_text(tab) == earlier
}

test "a correction isn't made again when the recipe changes" {
  tab = with_todays_cabbage()
  open_stage(tab, "Seasoning paste")
  click_each(tab, ["Correct salt with Sea salt", "Accept"])
  enter(tab, "Grams of Salted shrimp", "240")
  expect tab.value("Grams of Sea salt") == "35.9" and finished_salt(tab) == "2.31%"
}

test "salty cabbage is out of the sea salt's reach, but less shrimp keeps its allergen" {
  tab = editing("Salted cabbage")
  measure(tab, "6800", "2.00")
  expect finished_salt(tab) == "2.46%"
  open_stage(tab, "Seasoning paste")
  expect ask_in_vain(tab, "Sea salt", "2.10")
    == "This line can't reach 2.10%. The nearest that it can reach is 2.29%."
  expect ask(tab, "Salted shrimp", "2.30")
    .starts_with("Use 35.8 g of Salted shrimp in place of 120 g")
  tab.click("Accept")
  expect finished_salt(tab) == "2.30%"
  tab.click("Label")
  expect tab.texts(css(".contains"))[0] == "Contains: soy, wheat, shrimp, shellfish, fish."
}

test "the fish sauce's salt can go only as low as leaves that stage possible" {
  tab = editing("Fish sauce")
  expect ask_in_vain(tab, "Sea salt", "1.50").ends_with("The nearest that it can reach is 1.62%.")
  expect ask(tab, "Sea salt", "2.00").starts_with("Use 708.4 g of Sea salt in place of 1,000 g")
}

test "a refusal names the stage that's in the way" {
  tab = with_todays_cabbage()
  open_stage(tab, "Trimmed cabbage")
  expect ask_in_vain(tab, "Napa cabbage", "2.10")
    .ends_with("since it goes on to Salted cabbage, which has a salt reading.")

  open_stage(tab, "Seasoning paste")
  tab.click("Measured")
  expect ask_in_vain(tab, "Sea salt", "2.10").ends_with("since Seasoning paste is measured.")

  open_stage(tab, "Salted cabbage")
  enter(tab, "Salt reading, %", "3.5")
  open_stage(tab, "Fish sauce")
  expect ask_in_vain(tab, "Sea salt", "2.10").contains("impossible. Salted cabbage needs to gain")
}

test "only bought food offers a correction" {
  tab = editing("Brined cabbage")
  expect tab.count(css(".lines .correct")) == 0
  tab.type("Use of Sea salt", "Food")
  expect tab.count(css(".lines .correct")) == 1 and tab.is_visible("Correct salt with Sea salt")
}

test "the aim starts at the middle of the target each time, rounded up" {
  tab = editing("Fish sauce")
  _ = ask_in_vain(tab, "Sea salt", "1")
  enter(tab, "Most salt, percent", "2.41")
  tab.click("Correct salt with Sea salt")
  expect tab.value(aim_field) == "2.11"
}

test "an aim that doesn't fit says what it takes, and leaves no offer to accept" {
  expect ask_in_vain(editing("Fish sauce"), "Sea salt", each("2.125", "100.01", "-1", "lots", ""))
    == numbers.takes_percent
}

test "an offer follows its line through another tab's edits, and goes with it" {
  (first, second) = (editing("Seasoning paste"), editing("Seasoning paste"))
  offer = ask(first, "Sea salt", "2.30")
  second.click("Remove Onion")
  expect answer(first) != offer
  first.click("Accept")
  expect finished_salt(second) == "2.30%" and second.count(css("[aria-label='Remove Onion']")) == 0

  first.click("Correct salt with Sea salt")
  second.type("Use of Sea salt", "Bath")
  expect first.count(css("dialog")) == 0
  second.click("Undo")
  expect first.count(css("dialog")) == 0
}

test "an offer ends if another tab removes its line or its stage" {
  (first, second) = (editing("Fish sauce"), editing("Fish sauce"))
  first.click("Correct salt with Sea salt")
  expect first.count(css("dialog")) == 1
  clicks: List<Text> = each(["Remove Sea salt"], ["Goes into Seasoning paste", "Remove Fish sauce"])
  click_each(second, clicks)
  expect first.count(css("dialog, .toast")) == 0 and first.is_visible("Measured")
}

test "an offer isn't accepted over a save that this tab had missed" {
  tab = editing("Seasoning paste")
  _ = ask(tab, "Sea salt", "2.30")
  theirs = to_text(Book.sample()).replace(`"salt":230.0`, `"salt":300.0`)
  put_save(tab, theirs, is_heard: false)
  tab.click("Accept")
  expect saved_text(tab) == theirs and tab.has_text(css(".toast"), "changed in another tab")
}

test "measuring and correcting fit a phone" {
  tab = with_todays_cabbage()
  tab.resize(360, 740)
  expect not tab.overflows_horizontally(css("html"))
  open_stage(tab, "Seasoning paste")
  tab.click("Correct salt with Sea salt")
  for part in tab.bounding_boxes(css("dialog :is(input, p, button), .lines button")) {
    expect part.x >= 0.0 and part.x + part.width <= 360.0
  }

  tab.click("Accept")
  expect finished_salt(tab) == "2.10%"
}
