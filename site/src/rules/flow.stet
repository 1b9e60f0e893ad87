// Lays a batch out as a flow diagram, in which each ribbon is as thick as its weight. Every input
// has a band of the page to itself, so no labels collide. Lengths are in pixels.
import ./batch { Batch, Input, Step }
import ./pantry { Allergen, Ingredient, ingredient_named }
import ./recipe { Line, Role, Source, Stage }
import ./shares { Amount, Hundredths }
import ./tracing

const thickest = 150.0
const ingredient_gap = 19.0
const label_height = 25.0

// This leaves room for a label above a stage's bar, and another below it.
const stage_gap = 62.0

// `column` counts back from the product, and `joins_at` is the top of the ribbon's far end.
pub data Node {
  name: Text,
  stage_id: Int?,
  role: Role,
  kept: Amount,
  discarded: Amount,
  salt: Hundredths,
  allergens: List<Allergen>,
  column: Int,
  top: F64,
  joins_at: F64,
}

pub type Diagram {
  pub readonly nodes: List<Node> = [],
  pub readonly height: F64 = 0.0,
  pixels_per_gram: F64,
}

type Facts { batch: read Batch, salt_by_stage: read Map<Int, Hundredths>, pantry: [Ingredient] }

pub fn lay_out(
  product: Stage,
  batch: Batch,
  salt_by_stage: Map<Int, Hundredths>,
  pantry: [Ingredient],
) -> Diagram {
  heaviest = batch.steps.map(step => step.going_in()).max() else 0
  var diagram = Diagram { pixels_per_gram: thickest / F64(max(heaviest, 1)) }
  packed = Input { name: product.name, role: :food, stage_id: product.id, grams: batch.finished }
  diagram.place(:stage(product), packed, 0, Facts { batch, salt_by_stage, pantry })
  diagram
}

pub fn Diagram.thickness(self, grams: Amount) -> F64 { F64(grams) * @pixels_per_gram }

pub fn Diagram.columns(self) -> Int { 1 + (@nodes.map(node => node.column).max() else 0) }

// Adds a band at the bottom. Its own node goes last, after all those that feed it.
fn Diagram.place(edit self, source: Source, input: Input, column: Int, facts: Facts) {
  start = @height
  var feeders = List<Int>(), discarded = 0, gap = ingredient_gap
  if source is :stage(stage) {
    step = facts.batch.step(stage.id)
    (discarded, gap) = (step.discarded, stage_gap)
    for at, line in stage.lines {
      @place(line.source, step.inputs[at], column + 1, facts)
      feeders.push(@nodes.size - 1)
    }
  }

  bar = @thickness(input.grams + discarded)
  centered = start + max(@height - start - bar, gap) / 2.0
  top = @clear_of_labels(feeders, centered)
  @height = max(@height, top + bar + gap / 2.0)
  @join(feeders, top)
  @nodes.push(Node {
    name: input.name,
    stage_id: input.stage_id,
    role: input.role,
    kept: input.grams,
    discarded,
    salt: match source {
      :ingredient(name) => ingredient_named(facts.pantry, name).salt
      :stage(stage) => facts.salt_by_stage[stage.id]
    },
    allergens: tracing.allergens_in(source, facts.pantry),
    column,
    top,
    joins_at: top,
  })
}

// A stage's label can be wider than a column, so it steps down if it's level with a feeder's.
fn Diagram.clear_of_labels(self, feeders: [Int], wanted: F64) -> F64 {
  var top = wanted
  for feeder in feeders {
    node = @nodes[feeder]
    if node.stage_id is not none and (node.top - top).abs() < label_height {
      top = node.top + label_height
    }
  }

  top
}

// Stacks some ribbons' far ends down the bar that they feed.
fn Diagram.join(edit self, feeders: [Int], top: F64) {
  var next = top
  for feeder in feeders {
    @nodes[feeder].joins_at = next
    next += @thickness(@nodes[feeder].kept)
  }
}
