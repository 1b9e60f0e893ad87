// A recipe is a tree of stages. Each stage records one trial of any size, and the stage above it
// says how many grams of the result it uses.
import json { Json }
import ./shares { Percent }

pub type Tenths = Decimal(1)

// A trial is limited to a tonne a line, which keeps its sums in micrograms well inside an Int.
pub type Grams = Tenths where 0.1 <= it <= 1_000_000
pub type GramsOrZero = Tenths where 0 <= it <= 1_000_000

// A gain is above zero, and a loss is below.
pub type Change = Tenths where -1_000_000 <= it <= 1_000_000

pub type Matter = water | salt | solids

// A bath is brine, rinse water or a bag of anchovies: it goes in and is taken out again, less
// whatever the food has gained from it.
pub type Role = food | bath

pub type Source = ingredient(name: Text) | stage(Stage)
pub data Line { source: Source, grams: Grams, role: Role = :food }

// What the scale and the salt meter say of all that a trial keeps, after it's trimmed.
pub data Measurement { kept: Grams, reading: Percent? = none }

pub data Stage {
  id: Int,
  name: Text,
  method: Text = "",
  lines: List<Line> = [],
  water: Change = 0,
  salt: Change = 0,
  solids: Change = 0,
  // Whole food that's trimmed off or left in the mixer, after the gains and losses.
  waste: GramsOrZero = 0,
  // Whether the bracketed list names this stage, or puts its ingredients in the stage above.
  is_named: Bool = true,
  // If there is one, it takes the place of `water`, and its reading takes that of `salt`.
  measured: Measurement? = none,
}

pub Stage is Json

pub fn Line.name(self) -> Str {
  match @source {
    :ingredient(name) => name
    :stage(stage) => stage.name
  }
}

pub fn Line.stage_id(self) -> Int? {
  if @source is :stage(stage) { stage.id } else { none }
}

pub fn Line.weight_as(self, role: Role) -> Int {
  if @role == role { @grams.units } else { 0 }
}

pub fn Stage.change(self, matter: Matter) -> edit Change {
  match matter {
    :water => @water
    :salt => @salt
    :solids => @solids
  }
}

pub fn Stage.reading(self) -> Percent? { @measured?.reading }

// Whether this change is worked out from the measurements, and not taken as it was entered.
pub fn Stage.works_out(self, matter: Matter) -> Bool {
  match matter {
    :water => @measured is not none
    :salt => @reading() is not none
    :solids => false
  }
}

// These three are in tenths of a gram. A trial that has been recorded wrongly can make the last two
// negative, and `balance.follow` refuses it.
pub fn Stage.weight_of(self, role: Role) -> Int { @lines.sum(line => line.weight_as(role)) }

pub fn Stage.kept(self) -> Int {
  claim result == trial_yield(self)

  if @measured is some(measured) { return measured.kept.units }

  @weight_of(:food) + @water.units + @salt.units + @solids.units - @waste.units
}

pub fn Stage.discarded(self) -> Int {
  claim result == trial_input(self) - trial_yield(self)

  @weight_of(:food) + @weight_of(:bath) - @kept()
}

// What a trial takes in and keeps, in tenths of a gram. Claims use these and not the code above, so
// that a slip there can't change both.
pub spec fn trial_input(stage: Stage) -> Int { stage.lines.sum(line => line.grams.units) }

pub spec fn trial_yield(stage: Stage) -> Int {
  if stage.measured is some(measured) { return measured.kept.units }

  gained = stage.water.units + stage.salt.units + stage.solids.units
  trial_food(stage) + gained - stage.waste.units
}

spec fn trial_food(stage: Stage) -> Int {
  stage.lines.sum(line => if line.role == :food { line.grams.units } else { 0 })
}

// Every trial in the tree keeps something.
pub spec fn has_yields(stage: Stage) -> Bool {
  trial_yield(stage) > 0 and every line in stage.lines { line.has_yields() }
}

pub spec fn Line.has_yields(self) -> Bool {
  if @source is :stage(child) { has_yields(child) } else { true }
}

// The stages that go straight into this one.
pub fn Stage.children(self) -> List<Stage> {
  @lines.filter_map(line => if line.source is :stage(child) { some(child) } else { none })
}

// This stage and all those in it, in an order that they can be made in.
pub fn Stage.stages(self) -> List<Stage> { @children().flat_map(child => child.stages()) + [self] }

// The names of the stages in the tree that have a line of this ingredient.
pub fn Stage.users_of(self, name: Str) -> List<Text> {
  @stages()
    .filter(stage => stage.lines.any(line => line.source is :ingredient(used) and used == name))
    .map(stage => stage.name)
}

pub fn Stage.rename_ingredient(edit self, from: Str, to: Str) {
  for edit line in @lines {
    match edit line.source {
      :ingredient(name) => if name == from { name = to }
      :stage(child) => child.rename_ingredient(from, to)
    }
  }
}

// The ids of the whole tree, with each stage after all those that go into it.
pub spec fn making_order(stage: Stage) -> [Int] {
  stage.lines.flat_map(line => line.made_first()) + [stage.id]
}

pub spec fn Line.made_first(self) -> [Int] {
  if @source is :stage(child) { making_order(child) } else { [] }
}

// Whether an ingredient goes in anywhere in the tree, as food or in a bath.
pub spec fn goes_into(name: Str, stage: Stage) -> Bool {
  any line in stage.lines { line.brings(name) }
}

pub spec fn Line.brings(self, name: Str) -> Bool {
  match @source {
    :ingredient(used) => used == name
    :stage(child) => goes_into(name, child)
  }
}

// Whether an ingredient is food all the way up, through stages that may trim but drain nothing.
pub spec fn must_stay(name: Str, stage: Stage) -> Bool {
  not stage.may_lose() and any line in stage.lines { line.role == :food and line.must_hold(name) }
}

pub spec fn Line.must_hold(self, name: Str) -> Bool {
  match @source {
    :ingredient(used) => used == name
    :stage(child) => must_stay(name, child)
  }
}

// Whether an ingredient has a way up on which the food gains something from each bath.
pub spec fn may_stay(name: Str, stage: Stage) -> Bool {
  any line in stage.lines {
    (line.role == :food or stage.may_gain()) and line.may_hold(name)
  }
}

pub spec fn Line.may_hold(self, name: Str) -> Bool {
  match @source {
    :ingredient(used) => used == name
    :stage(child) => may_stay(name, child)
  }
}

// With a reading, which way the salt and the water go depends on the pantry.
pub spec fn Stage.may_gain(self) -> Bool {
  @reading() is not none or @water_gained() > 0 or @salt > 0 or @solids > 0
}

pub spec fn Stage.may_lose(self) -> Bool {
  @reading() is not none or @water_gained() < 0 or @salt < 0 or @solids < 0
}

// In tenths of a gram, for a stage that has no reading.
spec fn Stage.water_gained(self) -> Int {
  measured = @measured else return @water.units
  measured.kept.units + @waste.units - trial_food(self) - @salt.units - @solids.units
}

// What `goes_into` says in a claim, for code to ask.
pub fn Stage.uses(self, name: Str) -> Bool {
  claim result == goes_into(name, self)

  @lines.any(line => match line.source {
    :ingredient(used) => used == name
    :stage(child) => child.uses(name)
  })
}
