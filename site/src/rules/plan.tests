import ./fixtures { food, kimchi }

fn from_delivery(ingredient: Str, delivered: Kilograms) -> Plan {
  Plan { basis: :delivery, ingredient, delivered }
}

expect Plan { packs: 3, pack_grams: 333 }.scale(kimchi()).finished == 999
expect from_delivery("soy sauce", 1).scale(kimchi()) fails Snag.not_in_recipe
expect from_delivery("paste", 1).scale(kimchi()) fails Snag.not_in_recipe

test "a delivery's tenths of a kilogram count" {
  // A gram of cabbage makes a gram of this kimchi.
  expect from_delivery("cabbage", 12.5).scale(kimchi()).finished == 12_500
  expect from_delivery("cabbage", 0.1).scale(kimchi()).finished == 100
}

test "an order may put a million tonnes through a stage, but no more" {
  largest = Plan { packs: 1_000_000, pack_grams: 1_000_000 }
  product = Stage { id: 1, name: "chopped", lines: [food("cabbage", 1_000_000)] }
  expect largest.scale(product).finished == 1_000_000_000_000
  expect largest.scale(Stage { ..product, waste: 0.1 }) fails Snag.too_large
}

test "a delivery that would make over a million tonnes is refused" {
  product = Stage { id: 1, name: "mild", lines: [food("cabbage", 9999), food("chili", 1)] }
  trimmed = Stage { ..product, waste: each(0, 5000) }
  expect from_delivery("chili", 99_999.9).scale(trimmed).need("chili") == 99_999_900
  expect from_delivery("chili", each(100_000.1, 1_000_000)).scale(trimmed) fails Snag.too_large
}
