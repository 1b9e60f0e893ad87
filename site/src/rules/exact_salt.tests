import ./fixtures { food, kimchi, measured, nested, paste, salted, small_pantry }
import ./recipe { Grams }

fn signs(stage: Stage, aims: [Percent]) -> List<Int> {
  aims.map(aim => excess(stage, aim, small_pantry).sign())
}

expect signs(kimchi(), [4.19, 4.2, 4.21]) == [1, 0, -1]
expect signs(Stage { ..salted(), waste: 200 }, [2.5]) == [0]
expect signs(measured(salted(), 500, none), [4]) == [0]

test "a reading is exact if salt moved to give it, and otherwise the salt is what it was" {
  // The paste has 22 g of salt, which is 12.222% of 180 g.
  expect signs(measured(paste(), 180, 12.21), [12.21]) == [0]
  expect signs(measured(Stage { ..paste(), salt: -5 }, 180, 12.22), [12.22, 12.23]) == [1, -1]
}

fn in_a_drop_of_brine(water: Grams) -> Fraction {
  brine = Stage { id: 2, name: "brine", lines: [food("salt", 0.1), food("water", water)] }
  excess(Stage { id: 1, name: "drop", lines: [nested(brine, 0.1)] }, 0, small_pantry)
}

test "two saltinesses that are far less than a microgram apart are told apart" {
  (weaker, stronger) = (in_a_drop_of_brine(1_000_000), in_a_drop_of_brine(999_999.9))
  expect weaker.is_nearer_zero_than(stronger) and not stronger.is_nearer_zero_than(weaker)
  expect not weaker.is_nearer_zero_than(weaker)
}
