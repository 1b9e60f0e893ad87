import ./balance { follow }
import ./fixtures { kimchi, small_pantry }
import ./model
import ./random_recipes { product_from }

test "the salt from the brine, the paste and the fish sauce all counts" {
  // There are 21 g of salt and 414 g of water in 500 g.
  found = estimate(follow(kimchi(), small_pantry).kept)
  expect found.percent == 4.2 and found.percent_of_liquid == 4.83
  expect found.sodium_mg_per_100g == 1652
  expect found.sources.map(it => "{it.name} {it.weight / 1_000_000}") == ["salt 16", "fish sauce 5"]
}

test "both ends of the target are within it" {
  found = estimate(follow(kimchi(), small_pantry).kept)
  expect found.verdict(4.2, 4.2) == :within
  expect found.verdict(4.21, 5) == :under and found.verdict(1, 4.19) == :over
}

test "each stage has the saltiness of what it keeps" {
  // The paste has 22 g of salt in 200 g, and the cabbage 20 g in 800 g.
  salts = by_stage(kimchi(), small_pantry)
  expect salts.size == 3 and [salts[3], salts[2], salts[1]] == [11, 2.5, 4.2]
}

test "the saltiness matches the model" (seed: u32) {
  product = product_from(seed)
  cells = model.one_gram(:stage(product))
  percent = F64(estimate(follow(product, small_pantry).kept).percent.units) / 100.0
  expect (percent - 100.0 * model.total(cells, it => it.matter == :salt)).abs() < 0.0051
}
