// Compares the rules with a slow model in floating point, on recipes that are grown at random.
import random
import unicode
import ./balance { changes_in, follow }
import ./batch
import ./book { Book, max_levels }
import ./book_file { from_text, to_text }
import ./bracketed { Item }
import ./correction { Spot, correct }
import ./findings
import ./fixtures { food, small_pantry }
import ./label
import ./nesting
import ./pantry { Allergen, Ingredient, ingredient_named, look_up }
import ./plan { Plan }
import ./recipe { Grams, GramsOrZero, Line, Matter, Role, Source, Stage, Tenths }
import ./saltiness
import ./shares { Hundredths, Percent }
import ./switching { switched }
import ./tracing

fn grams(amount: Tenths) -> F64 { F64(amount.units) / 10.0 }

// `brackets` has the named stages that it's in, as in "paste/stock/".
type Cell { name: Text, matter: Matter, grams: F64, brackets: Text = "" }

fn total(cells: [Cell], counts: fn(Cell) -> Bool) -> F64 {
  cells.filter(counts).sum(it => it.grams)
}

fn scaled(cells: [Cell], factor: fn(Cell) -> F64) -> List<Cell> {
  cells.map(cell => Cell {
    ..cell,
    grams: if cell.grams == 0.0 { 0.0 } else { cell.grams * factor(cell) },
  })
}

fn one_gram(source: Source) -> List<Cell> {
  match source {
    :ingredient(name) => {
      found = look_up(small_pantry, name) else panic("it's in the pantry")
      (water, salt) = (F64(found.water.units) / 10_000.0, F64(found.salt.units) / 10_000.0)
      shares = [water, salt, 1.0 - water - salt]
      Matter.all.map(matter => Cell { name, matter, grams: shares[Int(matter)] })
    }
    :stage(stage) => {
      cells = drained(stage)
      scaled(cells, _ => 1.0 / total(cells, _ => true))
    }
  }
}

fn cells_of(stage: Stage, role: Role) -> List<Cell> {
  stage.lines.filter(line => line.role == role).flat_map(line => {
    bracket = if line.source is :stage(child) and child.is_named { "{child.name}/" } else { "" }
    scaled(one_gram(line.source), _ => grams(line.grams))
      .map(cell => Cell { ..cell, brackets: bracket + cell.brackets })
  })
}

// The grams of each Matter that a stage gains.
fn gains(stage: Stage, food: [Cell]) -> List<F64> {
  var salt = grams(stage.salt)
  measured = stage.measured else return [grams(stage.water), salt, grams(stage.solids)]
  untrimmed = grams(measured.kept) + grams(stage.waste)
  if measured.reading is some(reading) {
    held = total(food, it => it.matter == :salt)
    is_shown = (held / untrimmed * 10_000.0).round() == F64(reading.units)
    salt = if is_shown { 0.0 } else { untrimmed * F64(reading.units) / 10_000.0 - held }
  }

  [untrimmed - total(food, _ => true) - salt - grams(stage.solids), salt, grams(stage.solids)]
}

fn drained(stage: Stage) -> List<Cell> {
  (food, bath) = (cells_of(stage, :food), cells_of(stage, :bath))
  gain = gains(stage, food).map(it => if it.abs() < 0.000_000_001 { 0.0 } else { it })
  left = scaled(
    food,
    cell => 1.0 + min(gain[Int(cell.matter)], 0.0) / total(food, it => it.matter == cell.matter),
  )
  gained = scaled(
    bath,
    cell => max(gain[Int(cell.matter)], 0.0) / total(bath, it => it.matter == cell.matter),
  )
  left + gained
}

// The grams of an ingredient that it takes to make one gram of a source.
fn need(source: Source, ingredient: Str) -> F64 {
  match source {
    :ingredient(name) => if name == ingredient { 1.0 } else { 0.0 }
    :stage(stage) => {
      kept = total(drained(stage), _ => true) - grams(stage.waste)
      stage.lines.sum(line => grams(line.grams) * need(line.source, ingredient)) / kept
    }
  }
}

// Each gain or loss is at most half of what there is, so the stage is always a possible one.
fn grow(edit rng: random.Rng, depth: Int) -> Stage {
  var stage = Stage {
    id: rng.below(1 << 40),
    name: "stage {rng.below(3)}",
    is_named: rng.below(2) == 0,
  }

  for at in 0..1 + rng.below(4) {
    source: Source = if depth > 0 and rng.below(2) == 0 {
      :stage(grow(edit rng, depth - 1))
    } else {
      :ingredient(small_pantry[rng.below(small_pantry.size)].name)
    }

    role: Role = if at > 0 and rng.below(3) == 0 { :bath } else { :food }
    stage.lines.push(Line { source, grams: Tenths.units(1000 + rng.below(9000)), role })
  }

  for matter in Matter.all {
    (role, sign) = if rng.below(2) == 0 { (Role.bath, 1) } else { (Role.food, -1) }
    held = total(cells_of(stage, role), it => it.matter == matter)
    stage.change(matter) =
      Tenths.units(sign * rng.below(3) * (held * 2.5).to_int_clamped(0, 10_000))
  }

  stage.waste = Tenths.units(rng.below(200))
  if rng.below(3) == 0 { with_measurements(stage, edit rng) } else { stage }
}

// Measures a stage at nearly what it has, unless that would come close to being impossible.
fn with_measurements(stage: Stage, edit rng: random.Rng) -> Stage {
  salt = total(one_gram(:stage(stage)), it => it.matter == :salt)
  near = (salt * 10_000.0).round().to_int_clamped(0, 10_000) + 7 * (rng.below(3) - 1)
  reading = if rng.below(3) == 0 { none } else { Percent.of(Hundredths.units(near)) }
  measured = fixtures.measured(stage, Tenths.units(stage.kept() + rng.below(100) - 50), reading)

  (food, bath) = (cells_of(stage, :food), cells_of(stage, :bath))
  for at, gain in gains(measured, food) {
    held = total(if gain > 0.0 { bath } else { food }, it => Int(it.matter) == at)
    if gain.abs() > 0.9 * held { return stage }
  }

  measured
}

fn product_from(seed: u32) -> Stage {
  var rng = random.new(seed)
  grow(edit rng, 3)
}

test "the list's weights and the saltiness match the model" (seed: u32) {
  product = product_from(seed)
  cells = one_gram(:stage(product))
  entries = label.draft(product, small_pantry).flattened
  whole = F64(entries.sum(entry => entry.weight))
  for ingredient in small_pantry {
    listed = F64(entries.filter(entry => entry.name == ingredient.name).sum(entry => entry.weight))
    expect (listed / whole - total(cells, it => it.name == ingredient.name)).abs() < 0.000_001
  }

  percent = F64(saltiness.estimate(follow(product, small_pantry).kept).percent.units) / 100.0
  expect (percent - 100.0 * total(cells, it => it.matter == :salt)).abs() < 0.0051
}

test "a measured stage keeps its weight, shows its reading and moves what the model does" (
  seed: u32,
) {
  for stage in product_from(seed).stages() {
    measured = stage.measured else continue
    kept = follow(stage, small_pantry).kept
    expect kept.weight() == measured.kept.units * 100_000
    expect measured.reading is none or saltiness.estimate(kept).percent == measured.reading

    shown = Matter.all.map(matter => changes_in(stage, small_pantry).shown(matter))
    for at, gain in gains(stage, cells_of(stage, :food)) {
      expect (grams(shown[at]) - gain).abs() < 0.0501
    }

    expect stage.weight_of(:food) + shown.sum(it => it.units) - stage.waste.units
      == measured.kept.units
  }
}

test "no switch changes a stage's weight or loses an allergen, and one to measured changes nothing" (
  seed: u32,
) {
  product = product_from(seed)
  stages = product.stages()
  stage = stages[Int(seed) % stages.size]
  changed = switched(product, stage.id, stage.measured is none, small_pantry)
  expect changed != product and changed.stages().map(it => it.kept()) == stages.map(it => it.kept())
  expect label.draft(changed, small_pantry).allergens
    == label.draft(product, small_pantry).allergens
  if stage.measured is none {
    expect follow(changed, small_pantry) == follow(product, small_pantry)
  }
}

test "the random recipes have each kind of measured stage" {
  stages = List.filled_by(40, seed => product_from(u32(seed))).flat_map(it => it.stages())
  expect stages.any(it => it.measured is not none and it.reading() is none)
  moved = stages.filter(it => it.reading() is not none).map(it => changes_in(it, small_pantry).salt)
  expect moved.has(0) and moved.any(it => it > 0) and moved.any(it => it < 0)
}

// Each ingredient's place in a bracketed list, such as "paste/stock/water", with its weight there.
fn places(items: [Item], brackets: Str) -> List<(Text, Int)> {
  items.flat_map(item => if item.parts.is_empty() {
    [("{brackets}{item.name}", Int(item.weight))]
  } else {
    places(item.parts, "{brackets}{item.name}/")
  })
}

test "each ingredient is in the model's brackets, with the model's weight" (seed: u32) {
  product = product_from(seed)
  cells = one_gram(:stage(product))
  listed = Map.of(places(label.draft(product, small_pantry).bracketed, ""), it => it)
  whole = F64(listed.values().sum())
  expect listed.all((place, _) => cells.any(cell => cell.brackets + cell.name == place))
  for cell in cells {
    weight = listed.get(cell.brackets + cell.name)
    share = total(cells, it => it.brackets == cell.brackets and it.name == cell.name)
    expect (F64(weight else 0) / whole - share).abs() < 0.000_001
    expect (weight is not none) == (share > 0.0 or cell.name is "fish sauce" | "soy sauce")
  }
}

// These clash with each other, with the pantry's names and with a stage's, in several spellings.
const label_names: List<Text> = [
  "sauce", "Sauce", "salt", "WATER", "soy sauce", "stage 0", " ", "고춧가루",
]

// The last two are a no-break space and a zero-width one.
const spaces: List<Text> = [" ", "  ", "\u{3000}", "\u{a0}", "\u{200b}"]

// The same name, often with other capitals, and with spaces put in or left out anywhere.
fn respelled(name: Str, edit rng: random.Rng) -> Text {
  if rng.below(3) == 0 { return name }

  var spelling = ""
  for letter in name.replace(" ", "").chars {
    spelling.add(if rng.below(4) == 0 { "{letter}".upper_ascii() } else { "{letter}" })
    spelling.add(spaces.get(rng.below(4 * spaces.size)) else "")
  }

  spelling
}

// A name with its capitals and its spaces left aside.
fn letters_of(name: Str) -> Text {
  var letters = name.lower_ascii()
  for space in spaces { letters = letters.replace(space, "") }
  letters
}

fn labeled_from(seed: u32) -> List<Ingredient> {
  var rng = random.new(Int(seed) + 1)
  small_pantry.map(it => Ingredient {
    ..it,
    label_name: label_names.get(rng.below(11)).map(name => respelled(name, edit rng)),
  })
}

// What a shopper reads for a cell.
fn reads_as(cell: Cell, labeled: [Ingredient]) -> Text {
  given = letters_of(ingredient_named(labeled, cell.name).label_name else "")
  if given.is_empty() { letters_of(cell.name) } else { given }
}

test "with label names, both lists have the model's names, weights and allergens" (seed: u32) {
  (product, labeled) = (product_from(seed), labeled_from(seed))
  cells =
    one_gram(:stage(product)).filter(it => it.grams > 0.0 or it.name is "fish sauce" | "soy sauce")
  drafted = label.draft(product, labeled)
  whole = F64(drafted.flattened.sum(it => it.weight))

  expect drafted.flattened.is_sorted_by(it => -it.weight)
  expect drafted.flattened.map(it => letters_of(it.name)).sorted()
    == Set.of(cells.map(it => reads_as(it, labeled))).keys().sorted()
  for entry in drafted.flattened {
    its = cells.filter(it => reads_as(it, labeled) == letters_of(entry.name))
    expect (F64(entry.weight) / whole - total(its, _ => true)).abs() < 0.000_001
    expect Set.of(drafted.allergens_under(entry.name, labeled))
      == Set.of(its.flat_map(it => ingredient_named(small_pantry, it.name).allergens))
  }

  listed = places(drafted.bracketed, "")
  expect listed.map(it => letters_of(it.0)).sorted()
    == Set.of(cells.map(it => letters_of(it.brackets) + reads_as(it, labeled))).keys().sorted()
  for (place, weight) in listed {
    share = total(cells, it => letters_of(it.brackets) + reads_as(it, labeled) == letters_of(place))
    expect (F64(weight) / whole - share).abs() < 0.000_001
  }
}

test "however its stages are spelled, a label has the same brackets, in the heaviest spelling" (
  seed: u32,
) {
  plain = product_from(seed)
  var product = copy plain, rng = random.new(seed)
  for stage in plain.stages() {
    name = respelled(stage.name, edit rng)
    nesting.change_stage(edit product, stage.id, it => it.name = name)
  }

  listed = places(label.draft(product, small_pantry).bracketed, "")
  expect listed.map(it => (letters_of(it.0), it.1))
    == places(label.draft(plain, small_pantry).bracketed, "").map(it => (letters_of(it.0), it.1))

  var shares = Map<Text, F64>()
  for cell in one_gram(:stage(product)) {
    for name in cell.brackets.split('/') { shares.get_or_insert(name, 0.0) += cell.grams }
  }

  headings = listed.flat_map(it => it.0.split('/').list().reversed()[1..].map(name => "{name}"))
  for heading in headings {
    share = shares.get(heading) else panic("no stage is called {heading}")
    for name, other in shares {
      if letters_of(name) == letters_of(heading) {
        expect share > other - 0.000_001 and (name == heading or not headings.has(name))
      }
    }
  }
}

test "the note has just what the model drains away, once each, whatever its label name" (
  seed: u32,
) {
  product = product_from(seed)
  cells = one_gram(:stage(product)).filter(it => it.name is not "fish sauce" | "soy sauce")
  gone = Set.of(cells.map(it => it.name))
    .keys()
    .filter(name => total(cells, it => it.name == name) == 0.0)
  expect label.draft(product, labeled_from(seed)).unlisted.sorted() == gone.sorted()
}

test "a saved pantry may spell one name in two ways, and its label lists them as one" (seed: u32) {
  var rng = random.new(seed)
  name = small_pantry[rng.below(small_pantry.size)].name
  twin = Ingredient { name: respelled(name, edit rng), water: 0, salt: 0 }
  if twin.name == name { return }

  product = Stage { id: 1, name: "mix", lines: [food(twin.name, 2), food(name, 3)] }
  book = Book { product, pantry: small_pantry + [twin] }
  expect label.draft(product, book.pantry).flattened.map(it => (it.name, it.weight))
    == [(name, 5_000_000)]

  // A file has always been refused if its two names have the same words.
  words = [name, twin.name].map(it => unicode.words(it.lower_ascii()).join(" "))
  expect (from_text(to_text(book)) == book) == (words[0] != words[1])
}

test "label names change no batch, saltiness or declared allergen" (seed: u32) {
  product = product_from(seed)
  (:found(plain), :found(named)) = (
    findings.work_out(Book { product, pantry: small_pantry }),
    findings.work_out(Book { product, pantry: labeled_from(seed) }),
  ) else panic("every stage is a possible one")
  expect named.batch == plain.batch and named.salt == plain.salt
  expect named.label.allergens == plain.label.allergens
}

test "the same ingredients are in the same brackets, however far a recipe is diluted" (seed: u32) {
  product = product_from(seed)
  var diluted = copy product
  for id in 1..=3 {
    lines: List<Line> = [
      fixtures.nested(Stage { ..diluted, is_named: false }, 0.1),
      food("filler", 1_000_000),
    ]
    diluted = Stage { id, name: "diluted", lines, water: -1, salt: -1, solids: -1, waste: 1 }
  }

  with_filler = small_pantry + [Ingredient { name: "filler", water: 50, salt: 25 }]
  (strong, weak) = (label.draft(product, small_pantry), label.draft(diluted, with_filler))
  expect Set.of(weak.flattened[1..].map(it => it.name))
    == Set.of(strong.flattened.map(it => it.name))
  expect Set.of(places(weak.bracketed[1..], "").map(it => it.0))
    == Set.of(places(strong.bracketed, "").map(it => it.0))
}

test "a ten tonne batch buys what the model does, to one part in a thousand" (seed: u32) {
  product = product_from(seed)
  made = batch.for_order(product, 10_000_000)
  for ingredient in small_pantry {
    exact = need(:stage(product), ingredient.name) * 10_000_000.0
    expect (F64(made.need(ingredient.name)) - exact).abs() <= 5.0 + exact / 1000.0
  }
}

test "the two lists and the trails agree with each other" (seed: u32) {
  product = product_from(seed)
  drafted = label.draft(product, small_pantry)
  in_brackets =
    drafted.bracketed_wording().filter(piece => piece.is_ingredient).map(piece => piece.text)
  expect Set.of(in_brackets) == Set.of(drafted.flattened.map(entry => entry.name))
  expect drafted.bracketed.sum(item => item.weight) == drafted.flattened.sum(entry => entry.weight)
  expect drafted.allergens
    == Allergen.all.filter(it => not tracing.trails(it, product, small_pantry).is_empty())
}

fn with_weight(product: Stage, spot: Spot, tenths: Int) -> Stage {
  var changed = copy product
  nesting.change_stage(
    edit changed,
    spot.stage_id,
    it => it.lines[spot.at].grams = Tenths.units(tenths),
  )
  changed
}

// The finished saltiness as the page shows it, if every stage is possible.
fn shown_for(product: Stage) -> Hundredths? {
  some(saltiness.of_stage(product, small_pantry)) catch _ { none }
}

// How far the unrounded saltiness is from an aim.
fn miss(product: Stage, aim: Percent) -> F64 {
  (total(one_gram(:stage(product)), it => it.matter == :salt) - F64(aim.units) / 10_000.0).abs()
}

// Weights in tenths of a gram, from one end of a line's range to the other.
const ladder: List<Int> = [1, 2, 30, 400, 1500, 4000, 9000, 30_000, 500_000, 9_999_999, 10_000_000]

test "no weight does better than a correction, and none is refused without cause" (seed: u32) {
  set_time_limit(2m)
  var rng = random.new(seed)
  product = grow(edit rng, 2)
  stages = product.stages()
  stage = stages[rng.below(stages.size)]
  spot = Spot { stage_id: stage.id, at: rng.below(stage.lines.size) }
  if not correction.is_correctable(stage.lines[spot.at]) { return }

  // Most aims are ones that some weight gives.
  reachable = shown_for(with_weight(product, spot, 1 + rng.below(10.pow(1 + rng.below(7)))))
  aim: Percent = reachable else Hundredths.units(rng.below(10_001))
  readings = stages.filter(it => it.reading() is not none and it.stages().has(stage))
  match correct(product, spot, aim, small_pantry) {
    :impossible(_) => panic("every stage is a possible one")
    :is_measured(_) => expect stage.measured is not none
    :goes_to_reading(name) => expect stage.measured is none and name == readings[0].name
    :already_shown => expect shown_for(product) == aim
    :out_of_reach(nearest) => {
      expect reachable is none and stage.measured is none and readings.is_empty()
      for shown in ladder.filter_map(it => shown_for(with_weight(product, spot, it))) {
        expect (shown - aim).abs() >= (nearest - aim).abs()
      }
    }
    :offer(weight, corrected) => {
      expect shown_for(product) != aim and stage.measured is none and readings.is_empty()
      expect corrected == with_weight(product, spot, weight.units) and shown_for(corrected) == aim
      for tenths in ladder + [max(weight.units - 1, 1), min(weight.units + 1, 10_000_000)] {
        other = with_weight(product, spot, tenths)
        expect shown_for(other) is none or miss(other, aim) > miss(corrected, aim) - 1e-14
      }
    }
  }
}

// The recipes above are moderate. Here each stage's figures run to the ends of their ranges.
type Extreme { used: Grams, added: Grams, role: Role, ingredient: u8, is_mostly_waste: Bool }
type Extremes = List<Extreme> where it.size < max_levels

test "an allergen is declared at any depth and dilution, and nothing overflows" (
  layers: Extremes,
  plan: Plan,
) {
  var product = Stage { id: 0, name: "first", lines: [food("soy sauce", 0.1)] }
  for at, layer in layers {
    lines: List<Line> = [
      Line { source: :stage(product), grams: layer.used, role: layer.role },
      food(small_pantry[Int(layer.ingredient) % small_pantry.size].name, layer.added),
    ]
    product = Stage { id: at + 1, name: "next", lines }
    if layer.is_mostly_waste { product.waste = layer.added - 0.1 }
  }

  book = Book { product, pantry: small_pantry, plan: Plan { ..plan, ingredient: "soy sauce" } }
  expect book.flaw() is none
  :found(found) = findings.work_out(book) else panic("every stage is a possible one")
  expect found.label.allergens.has(:soy) and found.batch is not :snagged(:not_in_recipe)
  expect correct(product, Spot { stage_id: 0, at: 0 }, 2, small_pantry) is not :impossible(_)
  for wording in [found.label.bracketed_wording(), found.label.flattened_wording()] {
    expect bracketed.plain_text(wording).contains("soy sauce")
  }
}

type Weighed { used: Grams, kept: Grams, reading: Percent?, waste: GramsOrZero }
type Weighings = List<Weighed> where it.size < max_levels

test "any measurements are either met exactly, with every allergen, or refused" (
  layers: Weighings,
) {
  var product = Stage { id: 0, name: "first", lines: [food("soy sauce", 0.1)] }
  for at, layer in layers {
    lines: List<Line> = [
      fixtures.nested(product, layer.used),
      fixtures.bath("water", 1_000_000),
      fixtures.bath("salt", 1_000_000),
    ]
    next = Stage { id: at + 1, name: "next", lines, waste: layer.waste }
    tried = fixtures.measured(next, layer.kept, layer.reading)
    match findings.work_out(Book { product: tried, pantry: small_pantry }) {
      :stuck(problem) => expect problem.stage_id == next.id and problem.needed is not none
      :found(found) => {
        expect follow(tried, small_pantry).kept.weight() == layer.kept.units * 100_000
        expect layer.reading is none or found.salt.percent == layer.reading
        expect found.label.allergens == [:soy, :wheat]
        product = tried
      }
    }
  }
}
