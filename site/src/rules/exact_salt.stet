// A stage's saltiness as an exact fraction. `follow` rounds to micrograms, which can make a
// thousand weights of a line look alike, or put two of them in the wrong order.
import big { Integer }
import ./balance { Problem, changes_in }
import ./pantry { Ingredient, ingredient_named }
import ./recipe { Source, Stage }
import ./shares { Percent, hundredths_in_whole }

// In hundredths of a percent. The denominator is above zero.
pub type Fraction { numerator: Integer, denominator: Integer }

// How far a stage's saltiness is above an aim. The stage has to keep something, and any stage in it
// that has a reading has to be possible.
pub fn excess(stage: Stage, aim: Percent, pantry: [Ingredient]) -> Fraction fails Problem {
  of_stage(stage, pantry).plus(whole(aim.units), times: -1)
}

fn of_stage(stage: Stage, pantry: [Ingredient]) -> Fraction fails Problem {
  if stage.reading() is some(reading) and changes_in(stage, pantry).salt != 0 {
    return whole(reading.units)
  }

  var salt = whole(if stage.reading() is none { stage.salt.units * hundredths_in_whole } else { 0 })
  for line in stage.lines {
    if line.role == :food {
      salt = salt.plus(of_source(line.source, pantry), times: line.grams.units)
    }
  }

  Fraction { ..salt, denominator: salt.denominator.mul_int(stage.kept() + stage.waste.units) }
}

fn of_source(source: Source, pantry: [Ingredient]) -> Fraction fails Problem {
  match source {
    :ingredient(name) => whole(ingredient_named(pantry, name).salt.units)
    :stage(stage) => of_stage(stage, pantry)
  }
}

fn whole(number: Int) -> Fraction {
  Fraction { numerator: Integer.from_int(number), denominator: Integer.from_int(1) }
}

fn Fraction.plus(self, other: Fraction, times: Int = 1) -> Fraction {
  added = other.numerator.mul_int(times).mul(@denominator)
  Fraction {
    numerator: @numerator.mul(other.denominator).add(added),
    denominator: @denominator.mul(other.denominator),
  }
}

pub fn Fraction.sign(self) -> Int { @numerator.sign() }

pub fn Fraction.is_nearer_zero_than(self, other: Fraction) -> Bool {
  @numerator.abs().mul(other.denominator).compare(other.numerator.abs().mul(@denominator)) < 0
}
