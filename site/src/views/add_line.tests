import test_tabs { css }
import ../rules/pantry { Ingredient }
import ./steps { editing, enter, sums }

test "a picked ingredient is ready to be weighed" with test_tabs {
  tab = editing("Rice porridge")
  enter(tab, "Add an ingredient or a stage", "sesa")
  expect tab.is_focused("Grams of Sesame seeds")
  for key in ["2", "5", "enter"] { tab.press(key) }
  expect sums(tab) == ["1,025 g", "945 g", "80 g"]
}

test "an ingredient that isn't in the pantry is asked about first" with test_tabs {
  tab = editing("Rice porridge")
  enter(tab, "Add an ingredient or a stage", "Pine nuts")
  tab.click("Cancel")
  expect sums(tab)[0] == "1,000 g"

  enter(tab, "Add an ingredient or a stage", "Pine nuts")
  tab.click("pine nut")
  tab.type("Water, %", "2")
  enter(tab, "Salt, %", "0")
  expect tab.is_focused("Grams of Pine nuts") and sums(tab)[0] == "1,100 g"
  expect tab.texts(css(".lines .badge")) == ["pine nut"]
}

test "a copy of a stage is edited apart from the original" with test_tabs {
  tab = editing("Rice porridge")
  enter(tab, "Add an ingredient or a stage", "stock")
  tab.click("Edit Kelp stock")
  enter(tab, "Grams of Water", "3000")
  expect sums(tab)[0] == "3,100 g"
  tab.click("Goes into Rice porridge")
  tab.click("Goes into Seasoning paste")
  tab.click("Edit Kelp stock")
  expect sums(tab)[0] == "2,100 g"
}

test "a new stage says what it needs, and Undo takes it away" with test_tabs {
  tab = editing("Rice porridge")
  tab.click("Nest a new stage")
  expect tab.is_focused("Stage name") and tab.is_visible("Goes into Rice porridge")
  expect tab.has_text(css(".alert"), "New stage keeps nothing.")
  tab.click("Undo")
  expect tab.value("Stage name") == "Baechu kimchi" and tab.is_visible("On target")
}

test "an exact name is offered before those that only contain it" {
  var sample = Book.sample()
  sample.pantry.reverse()
  expect choices_for(sample, "onion") == [:in_pantry("Onion"), :in_pantry("Spring onion")]
}

expect choices_for(Book.sample(), "se")[..3]
  == [:in_pantry("Sea salt"), :in_pantry("Sesame seeds"), :in_pantry("Dried mussel")]

// The pantry would refuse it as a new ingredient.
expect choices_for(Book.sample(), "Seasalt") == [:in_pantry("Sea salt")]

test "of two spellings that a saved pantry has, the one that's typed comes first" {
  var saved = Book.sample()
  for name in ["Seasalt flakes", "Seasalt"] {
    saved.pantry.push(Ingredient { name, water: 0, salt: 99 })
  }

  expect choices_for(saved, "seasalt")
    == [:in_pantry("Seasalt"), :in_pantry("Sea salt"), :in_pantry("Seasalt flakes")]
}
