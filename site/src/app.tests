import test_tabs { css, open_tab }
import ./rules/book { Book }
import ./rules/book_file { to_text }
import ./rules/fixtures { soaked_in_brine }
import ./rules/nesting { change_stage }
import ./rules/pantry { Ingredient }
import ./rules/plan { Plan }
import ./views/steps {
  click_each, enter, finished_salt, measure, open_stage, print_on_a4, put_save, saved_text, showing,
  sums,
}

with test_tabs

test "the page opens on a map of the sample" {
  tab = open_tab("/")
  expect tab.texts(css(".map .stage")).last() == "Baechu kimchi 1,000 kg"
}

test "a brine that's made beforehand is a bath on every screen" {
  tab = showing(Book { product: soaked_in_brine(), pantry: fixtures.small_pantry })
  expect tab.count(css("path.tone-bath")) == 1
  tab.click("wheat")
  expect tab.texts(css(".node:not(.faded) b")) == ["soy sauce", "brine", "soaked cabbage"]

  tab.click("Batch sheet")
  expect tab.texts(css(".step:nth-child(2) td"))
    == ["cabbage", "1,000.000 kg", "brine from step 1, bath", "500.000 kg"]
  tab.click("Download CSV")
  expect tab.downloads()[0].body.contains("soaked cabbage,brine,bath,500000\r\n")

  tab.click("Label")
  expect tab.texts(css(".sticker p")) == [
    "Ingredients: cabbage, brine (soy sauce).",
    "Contains: soy, wheat.",
    "Ingredients: cabbage, soy sauce.",
    "Contains: soy, wheat.",
  ]
  expect tab.texts(css(".allergen:last-child li > *"))
    == ["soy sauce → brine → soaked cabbage", "Drained off at soaked cabbage, and still declared."]

  tab.click("Recipe")
  expect tab.value("Use of brine") == "bath" and sums(tab) == ["1,500 g", "1,000 g", "500 g"]
}

test "a change can be undone and redone by the keys, and outlasts a reload" {
  tab = open_tab("/")
  enter(tab, "Packs", "30")
  tab.focus("Download")
  tab.press("ctrl+z")
  expect tab.value("Packs") == "2000"
  tab.press("ctrl+shift+z")
  tab.reload()
  expect tab.value("Packs") == "30"
}

test "leaving the page saves an entry just as leaving its field does" {
  set_time_limit(2m)
  is_closed = each(false, true)
  staying = open_tab("/")
  var leaving = open_tab("/", browser: "other")
  for (screen, field) in [
    ("Recipe", "Product name"),
    ("Recipe", "Stage name"),
    ("Recipe", "Method"),
    ("Recipe", "Grams of Salted cabbage"),
    ("Recipe", "Water in grams"),
    ("Recipe", "Grams trimmed or left behind"),
    ("Recipe", "Most salt, percent"),
    ("Overview", "Packs"),
  ] {
    for typed in ["7", ""] {
      earlier = saved_text(leaving)
      for tab in [staying, leaving] {
        tab.click(screen)
        tab.type(field, typed)
      }

      staying.focus("Download")
      if is_closed {
        leaving.close()
        leaving = open_tab("/", browser: "other")
      } else {
        leaving.reload()
      }

      saved = saved_text(leaving)
      expect saved == saved_text(staying)
      if typed == "7" { expect saved != earlier }
    }
  }
}

test "two tabs keep each other's changes, and can't undo them" {
  (first, second) = (open_tab("/"), open_tab("/"))
  second.type("Grams a pack", "200")
  enter(first, "Packs", "30")
  second.press("enter")
  expect first.texts(css(".finished")) == ["6.000 kg"] and first.is_disabled("Undo")
  second.click("Undo")
  expect first.texts(css(".finished")) == ["15.000 kg"]
}

test "Undo in a tab that was asleep doesn't erase the recipe that another has made since" {
  tab = open_tab("/")
  enter(tab, "Packs", "30")
  theirs = to_text(Book { product: soaked_in_brine(), pantry: fixtures.small_pantry })
  put_save(tab, theirs, is_heard: false)
  tab.click("Undo")
  expect saved_text(tab) == theirs
}

test "a tab that wakes declares the allergen that was added while it slept" {
  tab = open_tab("/")
  tab.click("Label")
  tab.hide()
  theirs = to_text(Book.sample()).replace(`["shrimp"]`, `["shrimp","sulfites"]`)
  put_save(tab, theirs, is_heard: false)
  tab.show()
  expect tab.texts(css(".contains"))[0]
    == "Contains: soy, wheat, shrimp, sulfites, shellfish, fish."
}

test "no control erases an allergen that another tab added, whether or not this one heard" {
  (first_clicks, last_click): (List<Text>, Text) = each(
    (["From a delivery"], "Undo"),
    (["From a delivery", "Undo"], "Redo"),
    (["Overview"], "From a delivery"),
    (["Recipe"], "Remove Salted cabbage"),
    (["Pantry"], "Delete Oyster"),
    (["Pantry", "Edit Salted shrimp"], "Save"),
    (["New"], "The sample, with its own pantry"),
    (["New"], "An empty recipe, with this pantry"),
    (["From a delivery", "New", "An empty recipe, with this pantry"], "Replace"),
  )
  tab = open_tab("/")
  click_each(tab, first_clicks)

  theirs = to_text(Book.sample()).replace(`["shrimp"]`, `["shrimp","sulfites"]`)
  put_save(tab, theirs, is_heard: each(true, false))
  if tab.is_enabled(last_click) { tab.click(last_click) }
  expect saved_text(tab)?.contains("sulfites") == true
}

test "changes that there's no room to save aren't taken for another tab's" {
  tab = open_tab("/")
  enter(tab, "Packs", "20")
  tab.set_storage_full(true)
  enter(tab, "Packs", "30")
  tab.hide()
  tab.show()
  enter(tab, "Grams a pack", "100")
  expect tab.texts(css(".finished")) == ["3.000 kg"]
  expect tab.screen().contains("Your changes couldn't be saved")
  tab.click("Undo")
  expect tab.texts(css(".finished")) == ["15.000 kg"]
}

test "every screen fits a phone" {
  tab = open_tab("/")
  tab.resize(360, 740)
  for screen in Screen.all {
    tab.click(screen.title)
    expect not tab.overflows_horizontally(css("html"))
  }
}

test "all that's printed stays in its own box, however long the names and the weights are" {
  var long = Book { ..Book.sample(), plan: Plan { packs: 1_000_000, pack_grams: 10_000 } }
  (length, has_label_names) = each((0, false), (80, false), (80, true))
  tail = "W".repeat(length)
  long.name += tail
  for ingredient in Book.sample().pantry {
    label_name: Text? = if has_label_names { "{ingredient.name} to eat{tail}" } else { none }
    long.save_ingredient(
      Ingredient { ..ingredient, name: ingredient.name + tail, label_name },
      ingredient.name,
    )
  }

  for stage in Book.sample().product.stages() {
    change_stage(edit long.product, stage.id, it => (it.name, it.method) = (it.name + tail, tail))
  }

  tab = showing(long)
  for (screen, cards) in [("Batch sheet", 11), ("Label", 4)] {
    tab.click(screen)
    print_on_a4(tab)
    boxes = tab.bounding_boxes(css(".card"))
    expect boxes.size == cards and not tab.overflows_horizontally(css("html"))
    for part in tab.bounding_boxes(css(".card :is(td, dd, b, p, h3, li > *)")) {
      expect boxes.any(
        it => it.overlaps(part) and it.x <= part.x and part.x + part.width <= it.x + it.width
      )
    }

    tab.set_printing(false)
  }
}

test "random use of any screen doesn't panic" {
  set_time_limit(5m)
  tab = open_tab("/")
  tab.click(Screen.all[each(0..Screen.all.size)].title)
  tab.run_random_steps(40)
}

test "README.md's example runs as it's shown" {
  set_time_limit(2m)
  tab = open_tab("/")
  enter(tab, "Packs", "400")
  expect tab.texts(css(".totals dd"))[1..3] == ["Napa cabbage: 203.627 kg", "200.000 kg"]
  expect tab.texts(css(".salt-figure, .verdict")) == ["2.16%", "On target"]

  tab.click("Edit Salted cabbage")
  measure(tab, "6800", "1.30")
  expect finished_salt(tab) == "1.97%"

  open_stage(tab, "Seasoning paste")
  tab.click("Correct salt with Sea salt")
  expect tab.has_text(css("dialog .answer"), "Use 35.9 g of Sea salt in place of 20 g")
  tab.click("Accept")
  expect finished_salt(tab) == "2.10%"

  tab.click("Batch sheet")
  expect tab.texts(css(".stores td"))[2..6]
    == ["Napa cabbage", "209.018 kg", "Sea salt", "27.453 kg"]
  expect tab.texts(css(".step:nth-child(3) :is(h3, .sum)"))
    == ["3 Salted cabbage", "342.789 kg in = 142.132 kg kept + 200.657 kg discarded"]

  tab.click("Label")
  [bracketed, flattened] = tab.texts(css(".ingredients")) else panic("there are two lists")
  expect bracketed.starts_with(
    "Ingredients: Salted cabbage (Napa cabbage, Sea salt), Seasoning paste (Radish, "
  )
  expect flattened.starts_with("Ingredients: Napa cabbage, Radish, Water, Red pepper powder, ")
  expect tab.texts(css(".weights td"))[..3] == ["Napa cabbage", "", "69.09%"]
  expect tab.texts(css(".contains")) == ["Contains: soy, wheat, shrimp, shellfish, fish."; 2]
}
