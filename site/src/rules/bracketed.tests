import ./fixtures { food, small_pantry }
import ./label
import ./model
import ./pantry { Ingredient }
import ./random_recipes { product_from }
import ./recipe { Line, Stage }

// Each ingredient's place in a bracketed list, such as "paste/stock/water", with its weight there.
pub fn places(items: [Item], brackets: Str) -> List<(Text, Int)> {
  items.flat_map(item => if item.parts.is_empty() {
    [("{brackets}{item.name}", Int(item.weight))]
  } else {
    places(item.parts, "{brackets}{item.name}/")
  })
}

test "each ingredient is in the model's brackets, with the model's weight" (seed: u32) {
  product = product_from(seed)
  cells = model.one_gram(:stage(product))
  listed = Map.of(places(label.draft(product, small_pantry).bracketed, ""), it => it)
  whole = F64(listed.values().sum())
  expect listed.all((place, _) => cells.any(cell => cell.brackets + cell.name == place))
  for cell in cells {
    weight = listed.get(cell.brackets + cell.name)
    share = model.total(cells, it => it.brackets == cell.brackets and it.name == cell.name)
    expect (F64(weight else 0) / whole - share).abs() < 0.000_001
    expect (weight is not none) == (share > 0.0 or model.is_carrier(cell.name))
  }
}

test "the same ingredients are in the same brackets, however far a recipe is diluted" (seed: u32) {
  product = product_from(seed)
  var diluted = copy product
  for id in 1..=3 {
    lines: List<Line> = [
      fixtures.nested(Stage { ..diluted, is_named: false }, 0.1),
      food("filler", 1_000_000),
    ]
    diluted = Stage { id, name: "diluted", lines, water: -1, salt: -1, solids: -1, waste: 1 }
  }

  with_filler = small_pantry + [Ingredient { name: "filler", water: 50, salt: 25 }]
  (strong, weak) = (label.draft(product, small_pantry), label.draft(diluted, with_filler))
  expect Set.of(weak.flattened[1..].map(it => it.name))
    == Set.of(strong.flattened.map(it => it.name))
  expect Set.of(places(weak.bracketed[1..], "").map(it => it.0))
    == Set.of(places(strong.bracketed, "").map(it => it.0))
}
