import ./bracketed { plain_text }
import ./fixtures { bath, food, kimchi, nested, paste, salted, shelf }

fn bracketed_text(product: Stage) -> Text { plain_text(draft(product, shelf).bracketed_wording()) }

test "repeats are combined before they're sorted" {
  // The 10 g and the 6 g of salt would each come after the 14 g of chili.
  expect draft(kimchi(), shelf).flattened.map(it => "{it.name} {it.weight / 1_000_000}")
    == ["cabbage 390", "water 60", "fish sauce 20", "salt 16", "chili 14"]
}

test "each bracket is in weight order, and the brine's water isn't listed" {
  expect bracketed_text(kimchi())
    == "salted cabbage (cabbage, salt), paste (water, fish sauce, chili, salt)"
}

test "a stage that isn't named is combined with the one above it" {
  lines = [nested(Stage { ..salted(), is_named: false }, 400), food("chili", 14), food("salt", 6)]
  expect bracketed_text(Stage { ..kimchi(), lines }) == "cabbage, salt, chili"
}

test "brackets inside brackets change shape" {
  product = Stage {
    id: 9,
    name: "stew",
    lines: [nested(Stage { ..kimchi(), lines: [nested(salted(), 5)] }, 1)],
  }

  expect bracketed_text(product) == "kimchi (salted cabbage [cabbage, salt])"
}

test "an allergen stays listed when all of the liquid that carried it is drained" {
  var soaked = salted()
  soaked.lines = [food("cabbage", 1000), bath("soy sauce", 500)]
  soaked.salt = 0
  product = Stage { ..kimchi(), lines: [nested(soaked, 400)] }
  label = draft(product, shelf)
  expect label.allergens == [:soy, :wheat]
  expect label.flattened.last() == Entry { name: "soy sauce", weight: 0 }
  expect plain_text(label.flattened_wording()) == "cabbage, soy sauce"
  expect bracketed_text(product) == "salted cabbage (cabbage, soy sauce)"
}

test "a drained allergen stays in its own bracket, however deep that is" {
  var product = Stage { id: 1, name: "a", lines: [food("cabbage", 10), bath("soy sauce", 5)] }
  for (name, wording) in [
    ("b", "a (cabbage, soy sauce)"),
    ("c", "b (a [cabbage, soy sauce])"),
    ("d", "c (b [a (cabbage, soy sauce)])"),
    ("e", "d (c [b (a [cabbage, soy sauce])])"),
  ] {
    product = Stage { id: product.id + 1, name, lines: [nested(product, 10)] }
    expect bracketed_text(product) == wording
  }
}

test "a much diluted ingredient is listed, whatever the size of the last trial" {
  starter = Stage { id: 3, name: "starter", lines: [food("water", 1000), food("chili", 0.1)] }
  sauce = Stage { id: 2, name: "sauce", lines: [food("salt", 3000), nested(starter, 1)] }
  grams: recipe.Grams = each(3000, 3)
  product = Stage { ..kimchi(), lines: [food("cabbage", grams * 2), nested(sauce, grams)] }
  expect plain_text(draft(product, shelf).flattened_wording()) == "cabbage, salt, water, chili"
  expect bracketed_text(product) == "cabbage, sauce (salt, starter [water, chili])"
}

test "stages of one name share a bracket, and a bought ingredient of that name stays apart" {
  first = Stage { id: 2, name: "chili", lines: [food("chili", 3), food("salt", 1)] }
  second = Stage { id: 3, name: "chili", lines: [food("salt", 3), food("water", 1)] }
  lines = [food("chili", 5), nested(first, 4), nested(second, 4)]
  expect bracketed_text(Stage { ..kimchi(), lines }) == "chili (salt, chili, water), chili"
}

test "equal weights are both listed, in either order, between the heavier and the lighter" {
  lines = [food("chili", 4), food("salt", 5), food("water", 5), food("cabbage", 6)]
  label = draft(Stage { ..kimchi(), lines }, shelf)
  for wording in [label.bracketed_wording(), label.flattened_wording()] {
    expect plain_text(wording) is "cabbage, salt, water, chili" | "cabbage, water, salt, chili"
  }
}

// What's only on the shelf isn't declared.
expect draft(paste(), shelf).allergens == [:fish]
expect draft(salted(), shelf).allergens.is_empty()
