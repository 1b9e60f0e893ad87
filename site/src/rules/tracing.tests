import ./fixtures { bath, kimchi, small_pantry, soaked_in_brine }

fn describe(trail: Trail) -> Text {
  "{trail.ingredient}: {trail.route.map(hop => "{hop.role.name} of {hop.stage_name}").join(", ")}"
}

test "an allergen is traced to each place that it enters" {
  var product = kimchi()
  product.lines.push(bath("fish sauce", 1))
  expect trails(:fish, product, small_pantry).map(describe)
    == ["fish sauce: food of paste, food of kimchi", "fish sauce: bath of kimchi"]
  expect trails(:soy, product, small_pantry).is_empty()
}

test "a trail says where a whole stage is drained off" {
  expect trails(:wheat, soaked_in_brine(), small_pantry).map(describe)
    == ["soy sauce: food of brine, bath of soaked cabbage"]
}
