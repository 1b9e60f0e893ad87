// How figures and refusals are worded.
import ../rules/balance { Problem }
import ../rules/book { Flaw, max_levels }
import ../rules/book_file { BadFile }
import ../rules/correction { Answer }
import ../rules/food { micrograms_per_tenth }
import ../rules/lost_allergens { Loss }
import ../rules/pantry { list_allergens }
import ../rules/plan { Snag }
import ../rules/recipe { Line, Matter, Tenths }
import ../rules/shares { Percent }
import ../rules/switching

type Thousandths = Decimal(3)

// To the gram, and with all three places so that a column lines up.
pub fn kilograms(grams: Int) -> Text { "{Thousandths.units(grams).text().with_commas()} kg" }

// Rounded, for reading at a glance.
pub fn rough_weight(grams: Int) -> Text {
  if grams < 1000 { return "{grams} g" }

  "{Tenths.units((grams + 50) / 100).text().without_trailing_zeros().with_commas()} kg"
}

pub fn trial_grams(tenths: Int) -> Text {
  "{Tenths.units(tenths).text().without_trailing_zeros().with_commas()} g"
}

pub fn of_change(change: Tenths) -> Text {
  if change == 0 { return "No change" }

  "{if change > 0 { "Gains" } else { "Loses" }} {trial_grams(change.abs().units)}"
}

// A limit is rounded down, so that entering the figure that's quoted puts the problem right.
fn limit(micrograms: Int) -> Text { trial_grams(micrograms / micrograms_per_tenth) }

pub fn of_problem(problem: Problem) -> Text {
  reason = match (problem.fault, problem.needed) {
    (:keeps_nothing, _) => "keeps nothing. It needs some food going in, and less lost than that."
    (:loses_too_much(matter, held), some(needed)) => shortfall("lose", matter, needed, "food", held)
    (:gains_too_much(matter, held), some(needed)) => shortfall("gain", matter, needed, "bath", held)
    (:loses_too_much(matter, held), none) =>
      "loses more {matter.name} than the {limit(held)} that its food holds."
    (:gains_too_much(matter, 0), none) =>
      "gains {matter.name}, but has no bath with any in it to gain from."
    (:gains_too_much(matter, held), none) =>
      "gains more {matter.name} than the {limit(held)} that its bath holds."
  }

  "{problem.stage_name} {reason}"
}

fn shortfall(verb: Str, matter: Matter, needed: Tenths, holder: Str, held: Int) -> Text {
  // Rounding can hide a small shortfall, and make the two figures the same.
  is_hidden = needed.units * micrograms_per_tenth <= held
  wanted = if is_hidden { "a little over {limit(held)}" } else { trial_grams(needed.units) }
  "needs to {verb} {wanted} of {matter.name} to match its measurements, "
    + "but its {holder} has {if held == 0 { "none" } else { limit(held) }}."
}

pub fn of_refused_switch(refusal: switching.Refusal) -> Text {
  reason = match refusal {
    :unknown_changes(problem) => "its changes can't be worked out. {of_problem(problem)}"
    :unfit_weight(kept) if kept <= 0 => "it keeps nothing, so there's no weight to start from."
    :unfit_weight(kept) =>
      "it keeps {trial_grams(kept.units)}, and a measured weight can be at most 1,000,000 g."
    :unfit_change(matter, change) =>
      "its {matter.name} changes by {trial_grams(change.abs().units)}, "
        + "and that field takes at most 1,000,000 g."
    :would_break(problem) =>
      "rounding its changes to 0.1 g would make a stage impossible: {of_problem(problem)}"
  }

  "The stage wasn't switched, since {reason}"
}

pub fn of_correction(answer: Answer, line: Line, aim: Percent) -> Text {
  match answer {
    :offer(grams, _) => "Use {trial_grams(grams.units)} of {line.name()} in place of {trial_grams(line.grams.units)}, "
      + "and the finished saltiness will be {aim}%."
    :already_shown => "The finished saltiness is already {aim}%, so there's nothing to change."
    :out_of_reach(nearest) =>
      "This line can't reach {aim}%. The nearest that it can reach is {nearest}%."
    :impossible(problem) =>
      "The salt can't be corrected while a stage is impossible. {of_problem(problem)}"
    :is_measured(stage) => "This line can't correct the salt, since {stage} is measured."
    :goes_to_reading(stage) =>
      "This line can't correct the salt, since it goes on to {stage}, which has a salt reading."
  }
}

pub fn of_flaw(flaw: Flaw) -> Text {
  match flaw {
    :blank_name => "A name can't be blank."
    :repeated_ingredient(name) => "The pantry already has {name}."
    :not_in_pantry(name, stage) => "{stage} needs {name} in the pantry."
    :bad_stage_ids => "The stages' ids are damaged."
    :too_deep => "Stages can be nested up to {max_levels} deep."
    :backward_target => "The target can't start above where it ends."
  }
}

pub fn of_bad_file(fault: BadFile) -> Text {
  match fault {
    :damaged => "That file isn't a recipe from this page, or it's damaged."
    :lacks_allergens(ingredients) =>
      "That file wasn't opened, since it has no \"allergens\" field for {ingredients.join(", ")}."
  }
}

pub fn of_new_pantry(losses: [Loss]) -> Text {
  "The pantry is replaced too."
    + losses.map(it => "\n{it.ingredient} would lose {list_allergens(it.allergens)}.").join("")
}

pub fn of_snag(snag: Snag) -> Text {
  match snag {
    :too_large => "That would put over a million tonnes through one stage. Try a smaller amount."
    :not_in_recipe => "The recipe doesn't use that ingredient. Choose one that it does."
  }
}

expect kilograms(1_234_500) == "1,234.500 kg" and kilograms(7) == "0.007 kg"
expect [999, 1000, 1250, 1_000_000].map(rough_weight) == ["999 g", "1 kg", "1.3 kg", "1,000 kg"]

test "a limit is quoted in grams, rounded down" {
  problem = Problem { stage_id: 1, stage_name: "Soak", fault: :gains_too_much(:salt, 1_299_999) }
  expect of_problem(problem) == "Soak gains more salt than the 1.2 g that its bath holds."
}

test "a measured stage's notice says what it needs, and how much there is" {
  soak = Problem { stage_id: 1, stage_name: "Soak", fault: :loses_too_much(:water, 1_230_000) }
  expect of_problem(Problem { ..soak, needed: 1.3 })
    == "Soak needs to lose 1.3 g of water to match its measurements, but its food has 1.2 g."
  expect of_problem(Problem { ..soak, needed: 1.2 }).contains("lose a little over 1.2 g of water")
}
