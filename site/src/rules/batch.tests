import ./fixtures { food, kimchi, nested, small_pantry, soaked_in_brine }
import ./model
import ./random_recipes { product_from }
import ./recipe { Line }

fn figures(step: Step) -> Text {
  "{step.inputs.map(input => "{input.grams}").join(" + ")} = {step.kept} + {step.discarded}"
}

test "an order is scaled down through every stage" {
  batch = for_order(kimchi(), 10_000)
  expect batch.steps.map(figures) == [
    "120 + 280 + 400 + 1200 = 2000 + 0",
    "10000 + 9000 + 1000 = 8000 + 12000",
    "2000 + 8000 = 10000 + 0",
  ]
  expect batch.need("salt") == 1120 and batch.need("paste") == 0
  expect batch.discarded() == 12_000
}

test "a brine that's made beforehand is made in full, and is still a bath" {
  batch = for_order(soaked_in_brine(), 2000)
  expect batch.steps.map(figures) == ["800 + 200 = 1000 + 0", "2000 + 1000 = 2000 + 1000"]
  expect batch.step(1).inputs[1] == Input { name: "brine", role: :bath, stage_id: 2, grams: 1000 }
}

test "a delivery is shared among all the stages that use it" {
  expect for_delivery(kimchi(), "cabbage", 10_000)?.finished == 10_000
  batch = for_delivery(kimchi(), "water", 10_200) else panic("it uses water")
  expect batch.finished == 10_000
}

test "a delivery is used to the last gram or two" (delivered: u32) {
  batch = for_delivery(kimchi(), "cabbage", delivered) else panic("it uses cabbage")
  expect 0 <= delivered - batch.need("cabbage") <= 2
}

expect for_delivery(kimchi(), "soy sauce", 10_000) is none

test "a batch that would overflow is refused" {
  var product = Stage { id: 0, name: "essence", lines: [food("water", 1)] }
  for id in 1..=4 {
    steeped = Line { ..nested(product, 1_000_000), role: :bath }
    product = Stage { id, name: "essence", lines: [steeped], water: 0.1 }
  }

  expect for_order(product, 1000) fails TooLarge {}
}

test "a ten tonne batch buys what the model does, to one part in a thousand" (seed: u32) {
  product = product_from(seed)
  made = for_order(product, 10_000_000)
  for ingredient in small_pantry {
    exact = model.need(:stage(product), ingredient.name) * 10_000_000.0
    expect (F64(made.need(ingredient.name)) - exact).abs() <= 5.0 + exact / 1000.0
  }
}
