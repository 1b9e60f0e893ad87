import ./fixtures { bath, kimchi, nested, salted, small_pantry }

const gram = 1_000_000

fn grams_by_matter(mixture: Food) -> List<F64> {
  [mixture.water, mixture.salt, mixture.solids].map(part => F64(weigh(part)) / F64(gram))
}

test "salting draws water out of the cabbage and salt in from the brine" {
  balance = follow(salted(), small_pantry)
  expect grams_by_matter(balance.going_in) == [1800.0, 100.0, 100.0]
  expect grams_by_matter(balance.kept) == [680.0, 20.0, 100.0]
  expect balance.discarded == 1200 * gram
}

test "a nested stage is scaled to the grams that are used" {
  balance = follow(kimchi(), small_pantry)
  expect grams_by_matter(balance.kept) == [414.0, 21.0, 65.0]
  expect balance.discarded == 0
}

test "waste takes the same share of everything, after the gains and losses" {
  balance = follow(Stage { ..salted(), waste: 200 }, small_pantry)
  expect grams_by_matter(balance.kept) == [510.0, 15.0, 75.0]
  expect balance.discarded == 1400 * gram
}

test "a loss is shared by how much of that matter each ingredient brought" {
  kept = follow(Stage { ..fixtures.paste(), salt: -11 }, small_pantry).kept
  expect kept.salt.map(portion => portion.weight) == [6 * gram, 0, 5 * gram, 0]
}

test "a stage can lose all that the food holds or gain all that the bath holds, but no more" {
  expect follow(Stage { ..salted(), water: -900, salt: 100 }, small_pantry).kept.weight()
    == 200 * gram
  expect follow(Stage { ..salted(), water: -900.1 }, small_pantry) fails Problem {
    fault: :loses_too_much(:water, 900_000_000),
    ..,
  }

  expect follow(Stage { ..salted(), salt: 100.1 }, small_pantry) fails Problem {
    fault: :gains_too_much(:salt, 100_000_000),
    ..,
  }
}

test "a stage that keeps nothing is named, however deep it is" {
  rinse = Stage { id: 7, name: "rinse", lines: [bath("water", 10)] }
  product = Stage { ..kimchi(), lines: [nested(rinse, 5)] }
  expect follow(product, small_pantry) fails Problem { stage_id: 7, fault: :keeps_nothing, .. }
  expect follow(Stage { ..salted(), waste: 800 }, small_pantry) fails Problem {
    fault: :keeps_nothing,
    ..,
  }
}
