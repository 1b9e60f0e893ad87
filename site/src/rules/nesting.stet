// Changes to the shape of the tree. Stages are found by id, and one that has gone is left alone.
import ./recipe { Grams, Line, Stage, Tenths }

pub const starting_grams: Grams = 100

pub fn find(product: Stage, id: Int) -> Stage? {
  product.stages().first_where(stage => stage.id == id)
}

pub fn parent_of(product: Stage, id: Int) -> Stage? {
  product.stages().first_where(stage => stage.lines.any(line => line.stage_id() == id))
}

pub fn unused_id(product: Stage) -> Int {
  1 + (product.stages().map(stage => stage.id).max() else 0)
}

pub fn change_stage(edit stage: Stage, id: Int, make_change: fn(edit Stage)) {
  if stage.id == id { return make_change(edit stage) }

  for edit line in stage.lines {
    if edit line.source is :stage(child) { change_stage(edit child, id, make_change) }
  }
}

// A copy of a stage that can go into `product`, since it has ids of its own.
pub fn duplicate(product: Stage, take stage: Stage) -> Stage {
  var next_id = unused_id(product)
  renumber(edit stage, edit next_id)
  stage
}

fn renumber(edit stage: Stage, edit next_id: Int) {
  stage.id = next_id
  next_id += 1
  for edit line in stage.lines {
    if edit line.source is :stage(child) { renumber(edit child, edit next_id) }
  }
}

// Puts a new stage, such as a draining, between one stage and what it goes into. It starts with all
// that the first one keeps, so no figure and neither list changes.
pub fn add_stage_after(edit product: Stage, id: Int, name: Str) {
  (new_id, is_product) = (unused_id(product), id == product.id)
  change_stage(edit product, id, stage => {
    grams = Grams.of(Tenths.units(stage.kept())) else starting_grams
    earlier = Stage { ..stage, is_named: stage.is_named and not is_product }
    stage = Stage {
      id: new_id,
      name,
      lines: [Line { source: :stage(earlier), grams }],
      is_named: false,
    }
  })
}

// The stage that would take this one's place if it were skipped.
pub fn stand_in(stage: Stage) -> Stage? {
  [line] = stage.lines.filter(it => it.role == :food) else return none
  if line.source is :stage(child) { child } else { none }
}

pub fn skip(edit product: Stage, id: Int) {
  change_stage(edit product, id, stage => if stand_in(stage) is some(child) { stage = child })
}

// Moves a stage into another, just before the stage `before` or else last. It returns false, and
// changes nothing, if that would put a stage inside itself.
pub fn move(edit product: Stage, id: Int, into: Int, before: Int?) -> Bool {
  moved = find(product, id) else return false
  parent = parent_of(product, id) else return false
  if find(moved, into) is not none or find(product, into) is none { return false }

  line = parent.lines.first_where(it => it.stage_id() == id) else panic("it's in its parent")
  change_stage(edit product, parent.id, stage => stage.lines.retain(it => it.stage_id() != id))
  change_stage(edit product, into, stage => {
    at = stage.lines.find_where(it => before is not none and it.stage_id() == before)
    stage.lines.insert(at else stage.lines.size, line)
  })

  true
}
