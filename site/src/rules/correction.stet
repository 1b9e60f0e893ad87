// Finds the grams of one line that bring the finished saltiness to an aim.
//
// With no reading on its way, each amount in a later stage moves one way only as the line grows. So
// the saltiness passes the aim at most once, and the weights that are possible have no gaps.
import ./balance { Problem, follow }
import ./exact_salt { Fraction }
import ./nesting
import ./pantry { Ingredient }
import ./recipe { Grams, Line, Source, Stage, Tenths, goes_into }
import ./saltiness
import ./shares { Hundredths, Percent }

const heaviest: Grams = 1_000_000

// `at` is the line's position in its stage.
pub data Spot { stage_id: Int, at: Int }

pub type Answer =
  | offer(grams: Grams, corrected: Stage)
  | already_shown
  | out_of_reach(nearest: Hundredths)
  | impossible(Problem)
  | is_measured(stage: Text)
  | goes_to_reading(stage: Text)

pub fn is_correctable(line: Line) -> Bool { line.role == :food and line.stage_id() is none }

pub fn starting_aim(least: Percent, most: Percent) -> Percent { (least + most).div(2, :ceiling) }

// `spot` has to be a line of the product that `is_correctable`.
pub fn correct(product: Stage, spot: Spot, aim: Percent, pantry: [Ingredient]) -> Answer {
  // Once an offer is accepted, every stage is possible and the page shows the aim.
  claim if result is :offer(_, corrected) {
    follow(corrected, pantry) returns trial and saltiness.estimate(trial.kept).percent == aim
  }

  claim if result is :offer(grams, corrected) { differs_only_at(spot, grams, product, corrected) }

  // No ingredient leaves the recipe, so `draft` declares the same allergens.
  claim if result is :offer(_, corrected) {
    every name: Text { goes_into(name, corrected) == goes_into(name, product) }
  }

  try_to_correct(product, spot, aim, pantry) catch problem { :impossible(problem) }
}

fn try_to_correct(product: Stage, spot: Spot, aim: Percent, pantry: [Ingredient]) -> Answer
    fails Problem {
  shown = saltiness.of_stage(product, pantry)
  stage = nesting.find(product, spot.stage_id) else panic("the line is in the product")
  if stage.measured is not none { return :is_measured(stage.name) }
  if reading_after(product, stage.id) is some(name) { return :goes_to_reading(name) }
  if shown == aim { return :already_shown }

  grams = Search { product, spot, aim, pantry }.best_weight(stage)
  corrected = reweighed(product, spot, grams)
  nearest = saltiness.of_stage(corrected, pantry)
  if nearest == aim { :offer(grams, corrected) } else { :out_of_reach(nearest) }
}

// The first stage with a reading that this one goes on to.
fn reading_after(product: Stage, id: Int) -> Text? {
  parent = try nesting.parent_of(product, id)
  if parent.reading() is none { reading_after(product, parent.id) } else { parent.name }
}

fn reweighed(stage: Stage, spot: Spot, grams: Grams) -> Stage {
  claim differs_only_at(spot, grams, stage, result)
  claim every name: Text { goes_into(name, result) == goes_into(name, stage) }

  var lines = List<Line>()
  for at, line in stage.lines {
    source: Source = match line.source {
      :ingredient(_) => line.source
      :stage(child) => :stage(reweighed(child, spot, grams))
    }

    is_spot = stage.id == spot.stage_id and at == spot.at
    lines.push(Line { ..line, source, grams: if is_spot { grams } else { line.grams } })
  }

  Stage { ..stage, lines }
}

// The line at `spot` has these grams, and every other entry is as it was, at every depth.
spec fn differs_only_at(spot: Spot, grams: Grams, earlier: Stage, later: Stage) -> Bool {
  identical(later, Stage { ..earlier, lines: later.lines })
    and later.lines.size == earlier.lines.size
    and every at, was in earlier.lines {
      now = later.lines[at]
      now.role == was.role
        and now.grams == (if spot == Spot { stage_id: earlier.id, at } { grams } else { was.grams })
        and match was.source {
          :ingredient(name) => now.source is :ingredient(same) and same == name
          :stage(child) =>
            now.source is :stage(changed) and differs_only_at(spot, grams, child, changed)
        }
    }
}

// Its weights are in tenths of a gram. The product is possible as it stands.
type Search { product: read Stage, spot: Spot, aim: Percent, pantry: [Ingredient] }

fn Search.best_weight(self, stage: Stage) -> Grams {
  current = stage.lines[@spot.at].grams.units

  // Any lighter, and the stage would keep nothing.
  lightest = max(1, current - stage.kept() + 1)
  side = @excess(lightest).sign()
  last_on_that_side = farthest(lightest, heaviest.units, weight => @excess(weight).sign() == side)

  var ideal = lightest
  for weight in last_on_that_side..=min(last_on_that_side + 1, heaviest.units) {
    if @excess(weight).is_nearer_zero_than(@excess(ideal)) { ideal = weight }
  }

  Tenths.units(farthest(current, ideal, weight => @is_possible(weight)))
}

fn Search.with_weight(self, weight: Int) -> Stage {
  reweighed(@product, @spot, Tenths.units(weight))
}

fn Search.excess(self, weight: Int) -> Fraction {
  exact_salt.excess(@with_weight(weight), @aim, @pantry) catch _ {
    panic("no stage with a reading has changed")
  }
}

fn Search.is_possible(self, weight: Int) -> Bool {
  _ = follow(@with_weight(weight), @pantry) catch _ { return false }
  true
}

// The last number that passes on the way from `start`, which does, to `end`.
fn farthest(start: Int, end: Int, passes: fn(Int) -> Bool) -> Int {
  if passes(end) { return end }

  var good = start, bad = end
  while (bad - good).abs() > 1 {
    middle = (good + bad) / 2
    if passes(middle) { good = middle } else { bad = middle }
  }

  good
}
