import ./bracketed { plain_text }
import ./fixtures { bath, food, kimchi, labeled, nested, paste, salted, small_pantry }
import ./model
import ./random_names { labeled_from }
import ./random_recipes { product_from }
import ./recipe { Line, Tenths }
import ./tracing

fn bracketed_text(product: Stage) -> Text {
  plain_text(draft(product, small_pantry).bracketed_wording())
}

test "repeats are combined before they're sorted" {
  // The 10 g and the 6 g of salt would each come after the 14 g of chili.
  expect draft(kimchi(), small_pantry).flattened.map(it => "{it.name} {it.weight / 1_000_000}")
    == ["cabbage 390", "water 60", "fish sauce 20", "salt 16", "chili 14"]
}

test "each bracket is in weight order, and the brine's water isn't listed" {
  expect bracketed_text(kimchi())
    == "salted cabbage (cabbage, salt), paste (water, fish sauce, chili, salt)"
}

test "a stage that isn't named is combined with the one above it" {
  lines = [nested(Stage { ..salted(), is_named: false }, 400), food("chili", 14), food("salt", 6)]
  expect bracketed_text(Stage { ..kimchi(), lines }) == "cabbage, salt, chili"
}

test "brackets inside brackets change shape" {
  product = Stage {
    id: 9,
    name: "stew",
    lines: [nested(Stage { ..kimchi(), lines: [nested(salted(), 5)] }, 1)],
  }

  expect bracketed_text(product) == "kimchi (salted cabbage [cabbage, salt])"
}

test "an allergen stays listed when all of the liquid that carried it is drained" {
  var soaked = salted()
  soaked.lines = [food("cabbage", 1000), bath("soy sauce", 500)]
  soaked.salt = 0
  product = Stage { ..kimchi(), lines: [nested(soaked, 400)] }
  label = draft(product, small_pantry)
  expect label.allergens == [:soy, :wheat]
  expect label.flattened.last() == Entry { name: "soy sauce", weight: 0 }
  expect plain_text(label.flattened_wording()) == "cabbage, soy sauce"
  expect bracketed_text(product) == "salted cabbage (cabbage, soy sauce)"
}

test "a drained allergen stays in its own bracket, however deep that is" {
  var product = Stage { id: 1, name: "a", lines: [food("cabbage", 10), bath("soy sauce", 5)] }
  for (name, wording) in [
    ("b", "a (cabbage, soy sauce)"),
    ("c", "b (a [cabbage, soy sauce])"),
    ("d", "c (b [a (cabbage, soy sauce)])"),
    ("e", "d (c [b (a [cabbage, soy sauce])])"),
  ] {
    product = Stage { id: product.id + 1, name, lines: [nested(product, 10)] }
    expect bracketed_text(product) == wording
  }
}

test "a much diluted ingredient is listed, whatever the size of the last trial" {
  starter = Stage { id: 3, name: "starter", lines: [food("water", 1000), food("chili", 0.1)] }
  sauce = Stage { id: 2, name: "sauce", lines: [food("salt", 3000), nested(starter, 1)] }
  grams: recipe.Grams = each(3000, 3)
  product = Stage { ..kimchi(), lines: [food("cabbage", grams * 2), nested(sauce, grams)] }
  expect plain_text(draft(product, small_pantry).flattened_wording())
    == "cabbage, salt, water, chili"
  expect bracketed_text(product) == "cabbage, sauce (salt, starter [water, chili])"
}

test "stages of one name share a bracket, and a bought ingredient of that name stays apart" {
  first = Stage { id: 2, name: "chili", lines: [food("chili", 3), food("salt", 1)] }
  second = Stage { id: 3, name: "chili", lines: [food("salt", 3), food("water", 1)] }
  lines = [food("chili", 5), nested(first, 4), nested(second, 4)]
  expect bracketed_text(Stage { ..kimchi(), lines }) == "chili (salt, chili, water), chili"
}

test "equal weights are both listed, in either order, between the heavier and the lighter" {
  lines = [food("chili", 4), food("salt", 5), food("water", 5), food("cabbage", 6)]
  label = draft(Stage { ..kimchi(), lines }, small_pantry)
  for wording in [label.bracketed_wording(), label.flattened_wording()] {
    expect plain_text(wording) is "cabbage, salt, water, chili" | "cabbage, water, salt, chili"
  }
}

test "on the flattened list, a tie goes by where each first comes, even if that's drained" {
  rinsed = Stage { id: 2, name: "rinsed", lines: [food("cabbage", 9), bath("salt", 5)] }
  lines = [nested(rinsed, 9), food("water", 5), food("salt", 5)]
  expect both_lists(draft(Stage { ..kimchi(), lines }, small_pantry))
    == ["rinsed (cabbage), water, salt", "cabbage, salt, water"]
}

test "with no label names, the flattened list is just as it was ranked, ties and all" (
  weights: [u8; 6],
) {
  lines =
    List.filled_by(6, at => food(small_pantry[5 - at].name, Tenths.units(1 + weights[at] % 3)))
  product = Stage { ..kimchi(), lines }
  portions = follow(product, small_pantry).kept.portions()
  expect draft(product, small_pantry).flattened == flatten(portions, portions)
}

// The bracketed list, and then the flattened one.
fn both_lists(drafted: Label) -> List<Text> {
  [plain_text(drafted.bracketed_wording()), plain_text(drafted.flattened_wording())]
}

test "ingredients that are printed under one name are combined before they're sorted" {
  // Apart, the 14 g of chili and the 6 g and 10 g of salt would each follow the fish sauce.
  lines: List<Line> = [
    food("water", 62), food("fish sauce", 18), food("chili", 14), food("salt", 6),
  ]
  product = Stage {
    ..kimchi(),
    lines: [nested(salted(), 400), nested(Stage { ..paste(), lines }, 100)],
  }

  drafted = draft(product, labeled([("salt", "spice"), ("chili", "spice")]))
  expect drafted.flattened.map(it => "{it.name} {it.weight / 1_000_000}")
    == ["cabbage 390", "water 62", "spice 30", "fish sauce 18"]
  expect both_lists(drafted)[0]
    == "salted cabbage (cabbage, spice), paste (water, spice, fish sauce)"
}

test "a label name that's another's pantry name joins it, in the heavier one's spelling" {
  product = Stage { ..kimchi(), lines: [food("chili", 4), food("water", 6), food("salt", 3)] }
  expect both_lists(draft(product, labeled([("salt", "CHILI")]))) == ["chili, water"; 2]
  expect both_lists(draft(product, labeled([("chili", "Salt")]))) == ["Salt, water"; 2]
}

test "two ingredients can swap their names, and each keeps its allergens" {
  swapped = labeled([("water", "fish sauce"), ("fish sauce", "water")])
  drafted = draft(paste(), swapped)
  expect both_lists(drafted) == ["fish sauce, water, chili, salt"; 2]
  expect drafted.allergens_under("water", swapped) == [:fish]
  expect drafted.allergens_under("fish sauce", swapped).is_empty()
}

test "a shared name has the allergens of all that share it, even one that's drained" {
  lines = [food("chili", 9), food("fish sauce", 1), bath("soy sauce", 5)]
  shared = labeled([("chili", "sauce"), ("fish sauce", "sauce"), ("soy sauce", "sauce")])
  drafted = draft(Stage { ..kimchi(), lines }, shared)
  expect both_lists(drafted) == ["sauce"; 2] and drafted.allergens == [:soy, :wheat, :fish]
  expect drafted.allergens_under("sauce", shared) == [:fish, :soy, :wheat]
}

test "what isn't listed has no effect on a name that it shares" {
  // The water is all drained off, and the soy sauce is only in the pantry.
  shared = labeled([each(("water", "SALT"), ("soy sauce", "water"), ("soy sauce", "Cabbage"))])
  drafted = draft(salted(), shared)
  expect drafted == draft(salted(), small_pantry)
  expect drafted.allergens_under("cabbage", shared).is_empty()
}

test "drained water stays out of its bracket, though it shares the name of an allergen's carrier" {
  expect both_lists(draft(kimchi(), labeled([("water", "fish sauce")])))[0]
    == "salted cabbage (cabbage, salt), paste (fish sauce, chili, salt)"
}

test "a file's label name that can't be seen counts as none" {
  blank = labeled([("fish sauce", each("", "  ", "\u{200b}"))])
  expect draft(kimchi(), blank) == draft(kimchi(), small_pantry)
}

// What's only in the pantry isn't declared.
expect draft(paste(), small_pantry).allergens == [:fish]
expect draft(salted(), small_pantry).allergens.is_empty()

test "a stage's name has one spelling throughout, which a stage that isn't listed can't change" {
  inner = Stage { id: 4, name: "BRINE", lines: [food("salt", 1)] }
  lines: List<Line> = [
    nested(Stage { id: 2, name: "Brine", lines: [food("water", 1)] }, 9),
    nested(Stage { id: 3, name: "paste", lines: [food("chili", 3), nested(inner, 1)] }, 4),
    Line { ..nested(Stage { ..inner, id: 5, name: "bri ne" }, 500), role: :bath },
    food("salt", 1),
  ]
  expect bracketed_text(Stage { ..kimchi(), lines })
    == "Brine (water), paste (chili, Brine [salt]), salt"
}

test "the list's weights match the model" (seed: u32) {
  product = product_from(seed)
  cells = model.one_gram(:stage(product))
  entries = draft(product, small_pantry).flattened
  whole = F64(entries.sum(entry => entry.weight))
  for ingredient in small_pantry {
    listed = F64(entries.filter(entry => entry.name == ingredient.name).sum(entry => entry.weight))
    expect (listed / whole - model.total(cells, it => it.name == ingredient.name)).abs() < 0.000_001
  }
}

test "the note has just what the model drains away, once each, whatever its label name" (
  seed: u32,
) {
  product = product_from(seed)
  cells = model.one_gram(:stage(product)).filter(it => not model.is_carrier(it.name))
  gone = Set.of(cells.map(it => it.name))
    .keys()
    .filter(name => model.total(cells, it => it.name == name) == 0.0)
  expect draft(product, labeled_from(seed)).unlisted.sorted() == gone.sorted()
}

test "the two lists and the trails agree with each other" (seed: u32) {
  product = product_from(seed)
  drafted = draft(product, small_pantry)
  in_brackets =
    drafted.bracketed_wording().filter(piece => piece.is_ingredient).map(piece => piece.text)
  expect Set.of(in_brackets) == Set.of(drafted.flattened.map(entry => entry.name))
  expect drafted.bracketed.sum(item => item.weight) == drafted.flattened.sum(entry => entry.weight)
  expect drafted.allergens
    == Allergen.all.filter(it => not tracing.trails(it, product, small_pantry).is_empty())
}
