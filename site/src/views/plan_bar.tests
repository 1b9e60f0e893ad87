import test_tabs { css, open_tab, role }
import ../rules/book { Book }
import ../rules/fixtures { kimchi, small_pantry, soaked_in_brine }
import ../rules/plan { Plan }
import ./steps { enter, showing }

with test_tabs

// By hand, and in whole grams at each stage, 40 kg takes 28,426 g of salted cabbage, from 30,137 g
// brined, from 34,617 g trimmed, from 40,726 g delivered.
test "an order is scaled to its packs" {
  tab = open_tab("/")
  tab.type("Packs", "100")
  enter(tab, "Grams a pack", "400")
  expect tab.texts(css(".totals dd"))[..5]
    == ["132.741 kg", "Napa cabbage: 40.726 kg", "40.000 kg", "100 packs of 400 g", "92.741 kg"]
}

test "a delivery is used up, and fills whole packs" {
  tab = open_tab("/")
  tab.click("From a delivery")
  enter(tab, "Kilograms", "1000")
  expect tab.texts(css(".totals dd"))[1..4]
    == ["Napa cabbage: 1,000.000 kg", "982.186 kg", "1,964 packs of 500 g, 186 g over"]

  // Ginger is 40 g in 9,850 g, so this batch takes 4,000.3 g, which is weighed as 4,000.
  tab.type("Ingredient delivered", "Ginger")
  enter(tab, "Kilograms", "4")
  expect tab.texts(css(".totals dd"))[1..3] == ["Ginger: 4.000 kg", "985.084 kg"]
}

test "a delivery is entered to a tenth of a kilogram" {
  tab = open_tab("/")
  tab.click("From a delivery")
  enter(tab, "Kilograms", "12.5")
  expect tab.is_visible("Napa cabbage: 12.500 kg")
}

test "a delivery that's too large to use up gets no batch, and the page says why" {
  tab = open_tab("/")
  tab.click("From a delivery")
  tab.type("Ingredient delivered", "Dried mussel")
  enter(tab, "Kilograms", "1000000")
  expect tab.texts(css(".totals .note")) == []
  expect tab.has_text(css(".alert"), "over a million tonnes")
}

test "only an ingredient that the recipe uses is offered for a delivery" {
  tab = open_tab("/")
  tab.click("From a delivery")
  offered = tab.texts(css(".plan option"))
  expect offered.size == 17 and offered.has("Soy sauce") and not offered.has("Oyster")
}

test "an order that isn't a count changes nothing" {
  tab = open_tab("/")
  tab.type("Packs", each("", "0", "-5", "lots", "2.5"))
  tab.focus("Grams a pack")
  expect tab.value("Packs") == "2000" and tab.texts(css(".finished")) == ["1,000.000 kg"]
  expect tab.is_disabled("Undo")
}

test "a batch that's too small to weigh a line says so, on the screen and on paper" {
  tab = open_tab("/")
  tab.click(each("Overview", "Batch sheet"))
  for (packs, warning) in [
    ("1", "Dried kelp in Kelp stock; Dried mussel in Kelp stock"),
    ("2", "Dried mussel in Kelp stock"),
    ("4", ""),
    ("2000", ""),
  ] {
    enter(tab, "Packs", packs)
    for is_printing in [true, false] {
      tab.set_printing(is_printing)
      expect tab.texts(css(".alert li")).join("; ") == warning
      expect tab.screen().contains("This batch is too small to weigh") == not warning.is_empty()
    }
  }
}

test "the warning names just the lines that the CSV gives no weight, whatever kind they are" {
  set_time_limit(2m)
  book = each(
    Book.sample(),
    Book { product: kimchi(), pantry: small_pantry },
    Book { product: soaked_in_brine(), pantry: small_pantry },
  )
  tab = showing(Book { ..book, plan: Plan { packs: 1 } })
  tab.click("Batch sheet")
  for grams in [1, 2, 5, 30, 200, 1500, 2000] {
    enter(tab, "Grams a pack", "{grams}")
    tab.click("Download CSV")
    var weightless = List<Text>()
    for row in tab.downloads().last_items(1)[0].text().lines() {
      if row.split(',').list() is [stage, line, "food" | "bath", "0"] {
        weightless.push("{line} in {stage}")
      }
    }

    expect tab.texts(css(".alert li")) == weightless
    expect (tab.count(css(".alert")) == 0) == weightless.is_empty()
  }
}

test "a number that's refused is told what its field takes" {
  tab = open_tab("/")
  enter(tab, "Packs", "2.5")
  expect tab.has_text(role(:alert), "Packs: Enter a whole number from 1 to 1,000,000.")

  tab.click("From a delivery")
  enter(tab, "Kilograms", "980.25")
  expect tab.screen()
    .contains("Kilograms: Enter a number from 0.1 to 1,000,000, with at most one decimal place.")
  expect tab.is_visible("Napa cabbage: 1,500.000 kg")
}
