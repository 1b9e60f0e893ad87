// A slow model of the rules, in floating point, for a recipe that uses the small pantry. Tests
// compare it with the real code, so it mustn't call any of the code that works things out.
import ./fixtures { small_pantry }
import ./pantry { Ingredient, ingredient_named, look_up }
import ./recipe { Matter, Role, Source, Stage, Tenths }
import ./shares { Percent }

// Some water, salt or solids from one ingredient. `brackets` has the named stages that it's in, as
// in "paste/stock/".
pub data Cell { name: Text, matter: Matter, grams: F64, brackets: Text = "" }

// What one gram of an ingredient, or of all that a stage keeps, is made of.
pub fn one_gram(source: Source) -> List<Cell> {
  match source {
    :ingredient(name) => {
      found = look_up(small_pantry, name) else panic("it's in the pantry")
      (water, salt) = (F64(found.water.units) / 10_000.0, F64(found.salt.units) / 10_000.0)
      shares = [water, salt, 1.0 - water - salt]
      Matter.all.map(matter => Cell { name, matter, grams: shares[Int(matter)] })
    }
    :stage(stage) => {
      cells = drained(stage)
      scaled(cells, _ => 1.0 / total(cells, _ => true))
    }
  }
}

// A stage's food after its gains and losses, and before it's trimmed.
fn drained(stage: Stage) -> List<Cell> {
  (food, bath) = (cells_of(stage, :food), cells_of(stage, :bath))
  gain = gains(stage, food).map(it => if it.abs() < 0.000_000_001 { 0.0 } else { it })
  left = scaled(
    food,
    cell => 1.0 + min(gain[Int(cell.matter)], 0.0) / total(food, it => it.matter == cell.matter),
  )
  gained = scaled(
    bath,
    cell => max(gain[Int(cell.matter)], 0.0) / total(bath, it => it.matter == cell.matter),
  )
  left + gained
}

// All that goes into a stage in one role.
pub fn cells_of(stage: Stage, role: Role) -> List<Cell> {
  stage.lines.filter(line => line.role == role).flat_map(line => {
    bracket = if line.source is :stage(child) and child.is_named { "{child.name}/" } else { "" }
    scaled(one_gram(line.source), _ => grams(line.grams))
      .map(cell => Cell { ..cell, brackets: bracket + cell.brackets })
  })
}

// The grams of each Matter that a stage gains.
pub fn gains(stage: Stage, food: [Cell]) -> List<F64> {
  var salt = grams(stage.salt)
  measured = stage.measured else return [grams(stage.water), salt, grams(stage.solids)]
  untrimmed = grams(measured.kept) + grams(stage.waste)
  if measured.reading is some(reading) {
    held = total(food, it => it.matter == :salt)
    is_shown = (held / untrimmed * 10_000.0).round() == F64(reading.units)
    salt = if is_shown { 0.0 } else { untrimmed * F64(reading.units) / 10_000.0 - held }
  }

  [untrimmed - total(food, _ => true) - salt - grams(stage.solids), salt, grams(stage.solids)]
}

// The grams of an ingredient that it takes to make one gram of a source.
pub fn need(source: Source, ingredient: Str) -> F64 {
  match source {
    :ingredient(name) => if name == ingredient { 1.0 } else { 0.0 }
    :stage(stage) => {
      kept = total(drained(stage), _ => true) - grams(stage.waste)
      stage.lines.sum(line => grams(line.grams) * need(line.source, ingredient)) / kept
    }
  }
}

// How far the unrounded saltiness is from an aim.
pub fn miss(product: Stage, aim: Percent) -> F64 {
  (total(one_gram(:stage(product)), it => it.matter == :salt) - F64(aim.units) / 10_000.0).abs()
}

// The ingredients of the small pantry that have an allergen, and so are listed even if drained.
pub fn is_carrier(name: Str) -> Bool { name is "fish sauce" | "soy sauce" }

// What a shopper reads for a cell.
pub fn reads_as(cell: Cell, labeled: [Ingredient]) -> Text {
  given = letters_of(ingredient_named(labeled, cell.name).label_name else "")
  if given.is_empty() { letters_of(cell.name) } else { given }
}

// A name with its capitals and its spaces left aside.
pub fn letters_of(name: Str) -> Text {
  var letters = name.lower_ascii()
  for space in spaces { letters = letters.replace(space, "") }
  letters
}

// The last two are a no-break space and a zero-width one.
pub const spaces: List<Text> = [" ", "  ", "\u{3000}", "\u{a0}", "\u{200b}"]

pub fn total(cells: [Cell], counts: fn(Cell) -> Bool) -> F64 {
  cells.filter(counts).sum(it => it.grams)
}

fn scaled(cells: [Cell], factor: fn(Cell) -> F64) -> List<Cell> {
  cells.map(cell => Cell {
    ..cell,
    grams: if cell.grams == 0.0 { 0.0 } else { cell.grams * factor(cell) },
  })
}

pub fn grams(amount: Tenths) -> F64 { F64(amount.units) / 10.0 }
