import test_tabs { BrowserTab, css, open_tab }
import ../rules/book { Book }
import ../rules/fixtures { bath, food, measured, nested, salted, small_pantry }
import ./steps {
  click_each, editing, enter, expected_salt, finished_salt, measure, open, open_stage, showing,
  sums, with_todays_cabbage,
}

with test_tabs

// The water's change, and then the salt's if there's a reading.
fn worked_out(tab: BrowserTab) -> List<Text> { tab.texts(css(".exchange output")) }

test "a stage starts from the weight that it keeps, and each step can be undone" {
  tab = editing("Salted cabbage")
  tab.click("Measured")
  expect tab.value("Weight kept, g") == "6980.0" and tab.value("Salt reading, %") == ""
  expect worked_out(tab) == ["Loses 300 g"] and tab.value("Salt in grams") == "120.0"
  expect finished_salt(tab) == "2.16%"

  enter(tab, "Salt reading, %", "0")
  expect worked_out(tab) == ["Loses 190 g", "Loses 230 g"]
  tab.click("Undo")
  expect tab.value("Salt reading, %") == "" and tab.is_checked("Measured")
  tab.click("Undo")
  expect not tab.is_checked("Measured") and tab.is_disabled("Undo")
}

test "switching to measured leaves what a delivery makes as it was" {
  tab = editing("Salted cabbage")
  if each(false, true) { tab.click("Measured") }
  click_each(tab, ["Batch sheet", "From a delivery"])
  expect tab.texts(css(".finished")) == ["1,473.278 kg"]
}

test "today's cabbage gives the same figures after a reload, and in a download" {
  var tab = with_todays_cabbage()
  match each("as entered", "reloaded", "downloaded") {
    "reloaded" => tab.reload()
    "downloaded" => {
      tab.click("Download")
      file = tab.downloads()[0].body
      tab = open_tab("/", browser: "colleague")
      open(tab, file)
    }
    else => {}
  }

  open_stage(tab, "Salted cabbage")
  expect worked_out(tab) == ["Loses 458.4 g", "Loses 141.6 g"]
  expect sums(tab) == ["16,400 g", "6,800 g", "9,600 g"] and finished_salt(tab) == "1.97%"
  expect tab.texts(css(".makeup"))[1].ends_with(" 1.30% salt")
  click_each(tab, ["Batch sheet", "From a delivery"])
  expect tab.texts(css(".finished")) == ["1,435.286 kg"]
  salt = expected_salt(tab)
  expect [salt[1], salt[2], salt[7]] == ["3.11%", "1.30% measured", "3.53%"]
}

test "measurements stand when an earlier stage changes, and switching back writes them in" {
  tab = with_todays_cabbage()
  open_stage(tab, "Brined cabbage")
  enter(tab, "Salt in grams", "300")
  open_stage(tab, "Salted cabbage")
  expect worked_out(tab) == ["Loses 391.2 g", "Loses 208.8 g"]
  expect sums(tab)[1] == "6,800 g" and finished_salt(tab) == "1.97%"

  tab.click("Measured")
  expect ["Water in grams", "Salt in grams"].map(it => tab.value(it)) == ["391.2", "208.8"]
  expect tab.value("Water gained or lost") == "loses"
    and tab.value("Salt gained or lost") == "loses"
}

test "measurements stand when a line or the pantry changes" {
  tab = editing("Fish sauce")
  measure(tab, "2700", "25")
  expect worked_out(tab) == ["Loses 506 g", "Loses 194 g"]
  enter(tab, "Grams of Sea salt", "1100")
  expect worked_out(tab) == ["Loses 520 g", "Loses 280 g"]

  click_each(tab, ["Pantry", "Edit Sea salt"])
  enter(tab, "Salt, %", "80")
  tab.click("Recipe")
  expect worked_out(tab) == ["Loses 586 g", "Loses 214 g"] and sums(tab)[1] == "2,700 g"
}

test "when the reading is cleared, the salt is as it was entered" {
  tab = with_todays_cabbage()
  enter(tab, "Salt reading, %", "")
  expect worked_out(tab) == ["Loses 480 g"] and tab.value("Salt in grams") == "120.0"
  expect not tab.screen().contains("Enter a")
}

test "a reading that the bath can't give holds back the batch and the label" {
  tab = editing("Salted cabbage")
  measure(tab, "6800", "3.50")
  expect worked_out(tab) == ["Loses 608 g", "Gains 8 g"]
  for screen in ["Recipe", "Batch sheet", "Label"] {
    tab.click(screen)
    expect tab.is_visible(
      "Salted cabbage needs to gain 8 g of salt to match its measurements, but its bath has none."
    )
    expect tab.count(css(".step, .sticker")) == 0
  }
}

test "a reading's changes aren't known while an earlier stage is impossible" {
  tab = with_todays_cabbage()
  open_stage(tab, "Brined cabbage")
  enter(tab, "Salt in grams", "1100")
  open_stage(tab, "Salted cabbage")
  expect worked_out(tab) == ["Not known until Brined cabbage adds up"; 2]
  expect tab.is_visible("It can be estimated once Brined cabbage adds up.")
  expect tab.is_visible("Brined cabbage gains more salt than the 1,032 g that its bath holds.")

  tab.click("Undo")
  expect worked_out(tab) == ["Loses 458.4 g", "Loses 141.6 g"] and finished_salt(tab) == "1.97%"
}

test "the product can be measured at what it already shows, though it has no bath" {
  tab = editing("Baechu kimchi")
  measure(tab, "9850", "2.16")
  expect worked_out(tab) == ["No change", "No change"] and finished_salt(tab) == "2.16%"
  enter(tab, "Weight kept, g", "9700")
  enter(tab, "Salt reading, %", "2.10")
  expect worked_out(tab) == ["Loses 140.5 g", "Loses 9.5 g"] and finished_salt(tab) == "2.10%"
}

test "soy and wheat are still declared and traced when the radish is measured with no salt" {
  tab = editing("Soaked radish")
  enter(tab, "Solids in grams", "0")
  measure(tab, "880", "0.00")
  expect worked_out(tab) == ["Loses 120 g", "No change"] and finished_salt(tab) == "2.09%"

  tab.click("Label")
  expect tab.texts(css(".ingredients")).map(it => it.contains("Soy sauce")) == [true, true]
  expect tab.texts(css(".weights tr:last-child td")) == ["Soy sauce", "soy, wheat", "trace"]
  expect tab.texts(css(".contains"))[1] == "Contains: soy, wheat, shrimp, shellfish, fish."
  expect tab.texts(css(".allergen li"))[..2].all(it => it.starts_with("Soy sauce → Soaked radish"))
}

test "a copy of a stage has its measurements, and is then measured by itself" {
  tab = with_todays_cabbage()
  open_stage(tab, "Rice porridge")
  enter(tab, "Add an ingredient or a stage", "Salted cabbage")
  tab.click("Edit Salted cabbage")
  expect tab.is_visible("Goes into Rice porridge") and tab.value("Salt reading, %") == "1.30"
  enter(tab, "Weight kept, g", "6500")
  open_stage(tab, "Baechu kimchi")
  tab.click("Edit Salted cabbage")
  expect tab.value("Weight kept, g") == "6800.0"
}

test "a switch that's refused says why, and changes nothing" {
  vat = Stage { id: 1, name: "vat", lines: [food("water", 1_000_000), food("water", 5)] }
  rinse = Stage { ..vat, lines: [food("fish sauce", 1), bath("water", 9)] }
  stuck = Stage { ..vat, lines: [nested(Stage { ..salted(), salt: 101 }, 100)] }
  (product, reason) = each(
    (Stage { ..vat, lines: [] }, "it keeps nothing"),
    (vat, "it keeps 1,000,005 g, and a measured weight can be at most 1,000,000 g."),
    (measured(vat, 1, none), "its water changes by 1,000,004 g, and that field takes at most"),
    (measured(rinse, 1, 0), "impossible: vat loses more salt than the 0.2 g that its food holds."),
    (measured(stuck, 90, 1), "can't be worked out. salted cabbage gains more salt than"),
  )
  tab = showing(Book { product, pantry: small_pantry })
  click_each(tab, ["Recipe", "Measured"])
  expect tab.has_text(css(".toast"), reason) and tab.is_disabled("Undo")
  expect tab.is_checked("Measured") == (product.measured is not none)
}

test "two tabs keep each other's measurements, and an entry doesn't undo the other's switch" {
  (first, second) = (with_todays_cabbage(), editing("Salted cabbage"))
  first.type("Weight kept, g", "6700")
  enter(second, "Salt reading, %", "1.5")
  first.press("enter")
  expect second.value("Weight kept, g") == "6700.0" and first.value("Salt reading, %") == "1.50"

  first.type("Weight kept, g", "6600")
  second.click("Measured")
  first.focus("Method")
  expect not first.is_checked("Measured") and sums(first)[1] == "6,700 g"
}
