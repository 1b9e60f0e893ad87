import ./fixtures { food, kimchi, nested, salted, small_pantry }
import ./saltiness

fn diagram_for(product: Stage, grams: Amount) -> Diagram {
  salt_by_stage = saltiness.by_stage(product, small_pantry)
  lay_out(product, batch.for_order(product, grams), salt_by_stage, small_pantry)
}

test "ribbons are as thick as their weights, and together fill the bar that they feed" {
  // The heaviest stage takes in 150 g, so a gram is a pixel.
  diagram = diagram_for(salted(), 60)
  expect diagram.nodes.map(it => "{it.name} {it.kept} g from {it.top} to {it.joins_at}") == [
    "cabbage 75 g from 9.5 to 31",
    "water 68 g from 103.5 to 106",
    "salt 7 g from 190.5 to 174",
    "salted cabbage 60 g from 31 to 31",
  ]
  expect diagram.height == 212.0 and diagram.columns() == 2
}

test "an empty batch can be drawn" {
  diagram = diagram_for(kimchi(), 0)
  expect diagram.nodes.size == 10 and diagram.thickness(0) == 0.0
}

test "a stage with one feeder steps down, so that their labels don't collide" {
  chopped = Stage { id: 2, name: "chopped", lines: [food("cabbage", 1)] }
  product = Stage { ..kimchi(), lines: [nested(chopped, 1)] }
  nodes = diagram_for(product, 60).nodes
  expect nodes.last_items(2).map(node => node.top) == [31.0, 56.0]
}
