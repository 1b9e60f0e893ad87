import ./book { max_levels }
import ./bracketed
import ./correction { Spot, correct }
import ./fixtures { food, salted, small_pantry }
import ./plan { Plan }
import ./recipe { Grams, Line, Role, Stage }

test "the saltiness is that of what's kept, when the last stage drains" {
  // It keeps 20 g of salt in 800 g, where 100 g in 2,000 g went in.
  :found(found) =
    work_out(Book { product: salted(), pantry: small_pantry }) else panic("it's a possible recipe")
  expect found.salt.percent == 2.5
}

// The random recipes are moderate. Here each stage's figures run to the ends of their ranges.
type Extreme { used: Grams, added: Grams, role: Role, ingredient: u8, is_mostly_waste: Bool }
type Extremes = List<Extreme> where it.size < max_levels

test "an allergen is declared at any depth and dilution, and nothing overflows" (
  layers: Extremes,
  plan: Plan,
) {
  var product = Stage { id: 0, name: "first", lines: [food("soy sauce", 0.1)] }
  for at, layer in layers {
    lines: List<Line> = [
      Line { source: :stage(product), grams: layer.used, role: layer.role },
      food(small_pantry[Int(layer.ingredient) % small_pantry.size].name, layer.added),
    ]
    product = Stage { id: at + 1, name: "next", lines }
    if layer.is_mostly_waste { product.waste = layer.added - 0.1 }
  }

  book = Book { product, pantry: small_pantry, plan: Plan { ..plan, ingredient: "soy sauce" } }
  expect book.flaw() is none
  :found(found) = work_out(book) else panic("every stage is a possible one")
  expect found.label.allergens.has(:soy) and found.batch is not :snagged(:not_in_recipe)
  expect correct(product, Spot { stage_id: 0, at: 0 }, 2, small_pantry) is not :impossible(_)
  for wording in [found.label.bracketed_wording(), found.label.flattened_wording()] {
    expect bracketed.plain_text(wording).contains("soy sauce")
  }
}
