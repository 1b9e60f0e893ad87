import ./fixtures { kimchi, shelf }

test "ribbons are as thick as their weights, and together fill the bar that they feed" {
  // The heaviest stage takes in 150 g, so a gram is a pixel.
  diagram = lay_out(fixtures.salted(), batch.for_order(fixtures.salted(), 60), shelf)
  expect diagram.nodes.map(it => "{it.name} {it.kept} g from {it.top} to {it.joins_at}") == [
    "cabbage 75 g from 9.5 to 31",
    "water 68 g from 103.5 to 106",
    "salt 7 g from 190.5 to 174",
    "salted cabbage 60 g from 31 to 31",
  ]
  expect diagram.height == 212.0 and diagram.columns() == 2
}

test "an empty batch can be drawn" {
  diagram = lay_out(kimchi(), batch.for_order(kimchi(), 0), shelf)
  expect diagram.nodes.size == 10 and diagram.thickness(0) == 0.0
}
