import ./fixtures { kimchi, nested, paste, salted, small_pantry, soaked_in_brine }
import ./label
import ./sample

fn outline(stage: Stage) -> Text { "{stage.id}({stage.children().map(outline).join("")})" }

test "a stage added after another changes neither list, and can be skipped again" {
  var product = kimchi()
  add_stage_after(edit product, each(1, 2, 3), "drained")
  expect label.draft(product, small_pantry) == label.draft(kimchi(), small_pantry)
  expect product.stages().size == 4
  skip(edit product, 4)
  expect outline(product) == outline(kimchi())
}

test "a stage can be added after one that's still empty" {
  var product = Stage { id: 1, name: "empty" }
  add_stage_after(edit product, 1, "drained")
  expect product.lines.map(line => line.grams) == [starting_grams]
}

expect stand_in(kimchi()) is none and stand_in(salted()) is none
expect stand_in(soaked_in_brine()) is none
expect outline(duplicate(kimchi(), kimchi())) == "4(5()6())"

test "a moved stage keeps its grams" {
  var product = kimchi()
  expect move(edit product, 2, 1, 3) and outline(product) == "1(2()3())"
  expect move(edit product, 3, 2, none) and outline(product) == "1(2(3()))"
  expect product.children()[0].lines.last() == nested(paste(), 100)
}

test "a stage that's a bath is still one after it's copied, moved, followed or skipped" {
  var product = soaked_in_brine()
  expect duplicate(product, product).lines[1].role == :bath
  expect move(edit product, 2, 1, none) and product == soaked_in_brine()
  add_stage_after(edit product, 2, "chilled")
  expect product.lines[1].name() == "chilled" and product.lines[1].role == :bath
  skip(edit product, 3)
  expect product == soaked_in_brine()
}

test "no move loses or repeats a stage, and one that's refused changes nothing" (
  moves: List<(u8, u8)>,
) {
  var product = sample.kimchi()
  for (id, into) in moves {
    before = copy product
    if not move(edit product, id % 11, into % 11, none) { expect product == before }
  }

  expect product.stages().map(stage => stage.id).sorted() == [1, 2, 3, 4, 5, 6, 7, 8, 9]
}
