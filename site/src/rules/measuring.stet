// Works out what a stage gains and loses, from what's entered or from what was measured.
import ./food { Food, mass, micrograms_per_tenth, salt_share, weigh }
import ./recipe { Matter, Stage, Tenths }
import ./shares { Percent, hundredths_in_whole, is_fair_share, percent_of }

// In micrograms. A gain is above zero, and a loss is below.
pub data Changes { water: Int, salt: Int, solids: Int }

// `mixture` is the stage's food, which only matters if the stage has a reading.
pub fn changes_to(mixture: Food, stage: Stage) -> Changes {
  salt = if stage.reading() is some(reading) {
    salt_for(reading, mixture, stage)
  } else {
    stage.salt.units * micrograms_per_tenth
  }

  solids = stage.solids.units * micrograms_per_tenth
  gained = untrimmed(stage) - stage.weight_of(:food) * micrograms_per_tenth
  Changes { water: gained - salt - solids, salt, solids }
}

fn untrimmed(stage: Stage) -> Int { (stage.kept() + stage.waste.units) * micrograms_per_tenth }

// Trimmings are as salty as what's kept, so the reading holds of the food before it's trimmed.
fn salt_for(reading: Percent, mixture: Food, stage: Stage) -> Int {
  if already_shows(reading, mixture, stage) { return 0 }

  // This divides exactly, since the weight is in whole tenths of a gram.
  untrimmed(stage) / hundredths_in_whole * reading.units - weigh(mixture.salt)
}

// Whether the stage would show the reading with no salt moved. This trims as `Food.resized` does,
// since a microgram can tip a figure that's halfway between two readings.
fn already_shows(reading: Percent, mixture: Food, stage: Stage) -> Bool {
  salt = weigh(mixture.salt)
  solids = weigh(mixture.solids) + stage.solids.units * micrograms_per_tenth
  water = untrimmed(stage) - salt - solids
  if water < 0 or solids < 0 { return false }

  kept = stage.kept() * micrograms_per_tenth
  percent_of(salt_share(kept, water, salt, solids), kept) == reading
}

pub spec fn meets_reading(kept: Food, stage: Stage) -> Bool {
  reading = stage.measured?.reading else return true
  rounds_to(reading.units, mass(kept.salt), kept.mass())
}

// A part of a whole is this many hundredths of a percent, with a half rounded up. It has its own
// figure for 100%, so that a slip in the code's can't change both.
spec fn rounds_to(hundredths: Int, part: Int, whole: Int) -> Bool {
  hundredths_in_all = 100 * 100
  -whole <= 2 * (part * hundredths_in_all - hundredths * whole) < whole
}

// Food that has had these changes, and has then been trimmed, shows its reading.
pub proof fn gives_the_reading(mixture: Food, stage: Stage, drained: Food, kept: Food) {
  require mass(drained.salt) == mass(mixture.salt) + changes_to(mixture, stage).salt
  require mass(drained.solids) == mass(mixture.solids) + changes_to(mixture, stage).solids
  require drained.mass() == (stage.kept() + stage.waste.units) * micrograms_per_tenth
  require kept.mass() == stage.kept() * micrograms_per_tenth and kept.mass() > 0
  require mass(kept.salt) == salt_share(
    stage.kept() * micrograms_per_tenth,
    weigh(drained.water),
    weigh(drained.salt),
    weigh(drained.solids),
  )
  claim meets_reading(kept, stage)

  if stage.reading() is some(reading) and not already_shows(reading, mixture, stage) {
    prove mass(drained.salt) * hundredths_in_whole == reading.units * drained.mass()
    prove is_fair_share(mass(kept.salt), kept.mass(), mass(drained.salt), drained.mass())

    // 0.01% of what's kept is a whole number of micrograms, so trimming rounds none of the salt.
    one_hundredth = stage.kept() * (micrograms_per_tenth / hundredths_in_whole)
    exact_share(mass(kept.salt), one_hundredth, mass(drained.salt), drained.mass(), reading.units)
  }
}

// A fair share is exact when its exact value is a whole number. `one_hundredth` is 0.01% of what's
// shared out.
proof fn exact_share(share: Int, one_hundredth: Int, part: Int, whole: Int, hundredths: Int) {
  require whole > 0 and part * hundredths_in_whole == hundredths * whole
  require is_fair_share(share, one_hundredth * hundredths_in_whole, part, whole)
  claim share == one_hundredth * hundredths
}

// The salt is to the nearest tenth of a gram, and the water makes up the weight.
pub fn Changes.shown(self, matter: Matter) -> Tenths {
  match matter {
    :water => nearest_tenth(@water + @salt) - nearest_tenth(@salt)
    :salt => nearest_tenth(@salt)
    :solids => nearest_tenth(@solids)
  }
}

fn nearest_tenth(micrograms: Int) -> Tenths {
  Tenths.units(micrograms).div(micrograms_per_tenth, :half_up)
}
