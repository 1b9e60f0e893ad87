// Works out what a stage gains and loses, from what's entered or from what was measured.
import ./food { Food, micrograms_per_tenth, weigh }
import ./pantry { Percent }
import ./recipe { Matter, Stage, Tenths }
import ./saltiness { percent_of }
import ./shares { apportion }

// In micrograms. A gain is above zero, and a loss is below.
pub data Changes { water: Int, salt: Int, solids: Int }

// `mixture` is the stage's food, which only matters if the stage has a reading.
pub fn changes_to(mixture: Food, stage: Stage) -> Changes {
  salt = if stage.reading() is some(reading) {
    salt_for(reading, mixture, stage)
  } else {
    stage.salt.units * micrograms_per_tenth
  }

  solids = stage.solids.units * micrograms_per_tenth
  gained = untrimmed(stage) - stage.weight_of(:food) * micrograms_per_tenth
  Changes { water: gained - salt - solids, salt, solids }
}

fn untrimmed(stage: Stage) -> Int { (stage.kept() + stage.waste.units) * micrograms_per_tenth }

// Trimmings are as salty as what's kept, so the reading holds of the food before it's trimmed.
fn salt_for(reading: Percent, mixture: Food, stage: Stage) -> Int {
  if already_shows(reading, mixture, stage) { return 0 }

  untrimmed(stage) / 10_000 * reading.units - weigh(mixture.salt)
}

// Whether the stage would show the reading with no salt moved. This trims as `Food.resized` does,
// since a microgram can tip a figure that's halfway between two readings.
fn already_shows(reading: Percent, mixture: Food, stage: Stage) -> Bool {
  salt = weigh(mixture.salt)
  solids = weigh(mixture.solids) + stage.solids.units * micrograms_per_tenth
  water = untrimmed(stage) - salt - solids
  if water < 0 or solids < 0 { return false }

  kept = stage.kept() * micrograms_per_tenth
  percent_of(apportion(kept, [water, salt, solids])[1], kept) == reading
}

// The salt is to the nearest tenth of a gram, and the water makes up the weight.
pub fn Changes.shown(self, matter: Matter) -> Tenths {
  match matter {
    :water => nearest_tenth(@water + @salt) - nearest_tenth(@salt)
    :salt => nearest_tenth(@salt)
    :solids => nearest_tenth(@solids)
  }
}

fn nearest_tenth(micrograms: Int) -> Tenths {
  Tenths.units(micrograms).div(micrograms_per_tenth, :half_up)
}
