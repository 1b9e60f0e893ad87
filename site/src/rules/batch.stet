// Scales the whole tree to a production batch. It's worked out in whole grams, so the figures on a
// batch sheet add up just as they're printed.
import ./recipe { Line, Role, Stage, goes_into, has_yields, making_order, trial_input, trial_yield }
import ./shares { Amount, apportion, is_fair_share }

// A million tonnes. Stages that keep almost nothing, one inside another, can ask for any amount.
const max_grams = 1_000_000_000_000

pub data TooLarge {}

// `stage_id` is the stage that makes it, or none if it's bought in.
pub data Input { name: Text, role: Role, stage_id: Int?, grams: Amount }

pub type Step {
  pub readonly stage_id: Int,
  pub readonly stage_name: Text,
  pub readonly inputs: List<Input>,
  pub readonly kept: Amount,
  pub readonly discarded: Amount,
}
  // The grams going in equal the grams kept plus those discarded.
  claim @inputs.sum(input => input.grams) == @kept + @discarded

// The steps are in an order that they can be made in.
pub type Batch { pub readonly finished: Amount, pub readonly steps: List<Step> }
  // Nothing goes missing between the stages: all that's bought in is either packed or discarded.
  claim net_purchases(@steps) == @finished

spec fn purchases(inputs: [Input]) -> Int {
  inputs.sum(input => if input.stage_id is none { input.grams } else { 0 })
}

spec fn net_purchases(steps: [Step]) -> Int {
  steps.sum(step => purchases(step.inputs) - step.discarded)
}

pub spec fn purchases_of(steps: [Step], ingredient: Str) -> Int {
  steps.sum(step => step.inputs.sum(it => if it.stage_id is none and it.name == ingredient {
    it.grams
  } else {
    0
  }))
}

pub fn Step.going_in(self) -> Amount {
  claim result == @kept + @discarded

  @inputs.sum(input => input.grams)
}

pub fn Batch.step(self, stage_id: Int) -> read Step {
  claim result.stage_id == stage_id and @steps.has(result)

  @steps.first_where(step => step.stage_id == stage_id) else panic("each stage has a step")
}

pub fn Batch.discarded(self) -> Amount {
  claim @steps.sum(step => purchases(step.inputs)) == @finished + result

  @steps.sum(step => step.discarded)
}

pub fn Batch.bought(self) -> List<Input> {
  claim result.sum(input => input.grams) == @steps.sum(step => purchases(step.inputs))
  claim every name: Text {
    result.sum(input => if input.name == name { input.grams } else { 0 })
      == purchases_of(@steps, name)
  }

  @steps.flat_map(step => step.inputs.filter(input => input.stage_id is none))
}

// How much of one ingredient the batch takes, over all its stages.
pub fn Batch.need(self, ingredient: Str) -> Amount {
  claim result == purchases_of(@steps, ingredient)

  @bought().sum(input => if input.name == ingredient { input.grams } else { 0 })
}

// `product` has to be one that `balance.follow` accepts.
pub fn for_order(product: Stage, finished: Amount) -> Batch fails TooLarge {
  claim if succeeds { result.finished == finished and result.is_of(product) }

  // Making nothing takes nothing, so a delivery's search always finds a batch that fits.
  claim if finished == 0 and has_yields(product) { succeeds and are_empty(result.steps) }

  Batch { finished, steps: steps_for(product, finished) }
}

// The batch that uses up a delivery. Each stage rounds its own grams, so a plain ratio could ask
// for a few more than there are, and this searches instead.
pub fn for_delivery(product: Stage, ingredient: Str, delivered: Amount) -> Batch? fails TooLarge {
  claim if succeeds and result is some(batch) { batch.is_of(product) }
  claim if succeeds and result is some(batch) { purchases_of(batch.steps, ingredient) <= delivered }
  claim if succeeds and result is some(batch) {
    uses_up(product, batch.finished, ingredient, delivered)
  }

  claim if has_yields(product) {
    (succeeds and result is none) == not goes_into(ingredient, product)
  }

  claim if fails { outgrows_the_limit(product, ingredient, delivered) }

  if not product.uses(ingredient) { return none }

  var best: Batch? = none, fits = -1, too_much = max_grams + 1
  while too_much - fits > 1 {
    invariant -1 <= fits < too_much <= max_grams + 1
    invariant (best?.finished else -1) == fits
    invariant if too_much > 0 { cannot_grow(product, too_much - 1, ingredient, delivered) }
    invariant if has_yields(product) { too_much > 0 }

    middle = (fits + too_much) / 2
    batch = some(for_order(product, middle)) catch _ { none }
    if batch is some(found) and found.need(ingredient) <= delivered {
      (best, fits) = (batch, middle)
    } else {
      too_much = middle
    }
  }

  // If the limit on a stage's size ended the search, some of the delivery would be left over.
  if fits == max_grams { fail TooLarge {} }
  if best is not none { _ = for_order(product, fits + 1) }

  best
}

// The delivery is enough for a batch that can't be a gram larger without being refused.
pub spec fn outgrows_the_limit(product: Stage, ingredient: Str, delivered: Int) -> Bool {
  any finished: Amount {
    for_order(product, finished) returns largest
      and purchases_of(largest.steps, ingredient) <= delivered
      and (finished >= max_grams or for_order(product, finished + 1) fails _)
  }
}

// One gram more would take more than was delivered.
pub spec fn uses_up(product: Stage, finished: Amount, ingredient: Str, delivered: Int) -> Bool {
  finished < max_grams
    and for_order(product, finished + 1) returns larger
    and purchases_of(larger.steps, ingredient) > delivered
}

// What the search knows of its upper end: one gram more takes too much, or is too large.
spec fn cannot_grow(product: Stage, finished: Amount, ingredient: Str, delivered: Int) -> Bool {
  if finished < max_grams and for_order(product, finished + 1) returns larger {
    purchases_of(larger.steps, ingredient) > delivered
  } else {
    true
  }
}

spec fn are_empty(steps: [Step]) -> Bool {
  every step in steps {
    every input in step.inputs { input.grams == 0 }
  }
}

fn steps_for(stage: Stage, kept: Amount) -> List<Step> fails TooLarge {
  claim if succeeds { net_purchases(result) == kept }
  claim if succeeds { result.map(step => step.stage_id) == making_order(stage) }
  claim if succeeds { makes(result, stage, kept) }
  claim if kept == 0 and has_yields(stage) { succeeds and are_empty(result) }

  own = step_for(stage, kept)
  var steps = List<Step>()
  for at, line in stage.lines {
    invariant net_purchases(steps) + purchases(own.inputs[..at])
      == own.inputs[..at].sum(input => input.grams)
    invariant steps.map(step => step.stage_id) == stage.lines[..at].flat_map(it => it.made_first())
    invariant every i in 0..at { supplies(steps, stage.lines[i], own.inputs[i].grams) }

    if line.source is :stage(child) {
      earlier = steps_for(child, own.inputs[at].grams)
      proof still_supplies(earlier, steps + earlier, line, own.inputs[at].grams)
      prove every i in 0..at {
        supplies(steps + earlier, stage.lines[i], own.inputs[i].grams)
      } by {
        still_supplies(steps, steps + earlier, stage.lines[i], own.inputs[i].grams)
      }

      steps.append(earlier)
    }
  }

  prove every i, line in stage.lines { supplies(steps + [own], line, own.inputs[i].grams) } by {
    still_supplies(steps, steps + [own], line, own.inputs[i].grams)
  }

  steps + [own]
}

fn step_for(stage: Stage, kept: Amount) -> Step fails TooLarge {
  claim if succeeds { result.kept == kept and keeps_proportions(result, stage) }
  claim if kept == 0 and trial_yield(stage) > 0 { succeeds and are_empty([result]) }

  discarded = kept.mul_div(stage.discarded(), stage.kept(), :half_up) else fail TooLarge {}
  if discarded > max_grams - kept { fail TooLarge {} }

  grams = apportion(kept + discarded, stage.lines.map(line => line.grams.units))
  var inputs = List<Input>()
  for at, line in stage.lines {
    invariant inputs.size == at

    // No gram that was apportioned is lost, which is why the step balances.
    invariant inputs.sum(input => input.grams) == grams[..at].sum()

    inputs.push(Input {
      name: line.name(),
      role: line.role,
      stage_id: line.stage_id(),
      grams: grams[at],
    })
  }

  Step { stage_id: stage.id, stage_name: stage.name, inputs, kept, discarded }
}

// There's one step for each stage, and together they make what's finished.
pub spec fn Batch.is_of(self, product: Stage) -> Bool {
  @steps.map(step => step.stage_id) == making_order(product) and makes(@steps, product, @finished)
}

// One of the steps keeps these grams of the stage, and each stage that goes into it is made in just
// the grams that it takes.
spec fn makes(steps: [Step], stage: Stage, grams: Int) -> Bool {
  any step in steps {
    step.kept == grams
      and keeps_proportions(step, stage)
      and every i, line in stage.lines { supplies(steps, line, step.inputs[i].grams) }
  }
}

spec fn supplies(steps: [Step], line: Line, grams: Int) -> Bool {
  if line.source is :stage(child) { makes(steps, child, grams) } else { true }
}

// Each line's share of what goes in, and what's discarded for the weight that's kept, are within a
// gram of the trial's. A trial that keeps nothing has no such ratio, and `follow` refuses it.
spec fn keeps_proportions(step: Step, stage: Stage) -> Bool {
  (going_in, kept) = (trial_input(stage), trial_yield(stage))
  step.stage_id == stage.id
    and step.stage_name == stage.name
    and (kept <= 0 or is_fair_share(step.discarded, step.kept, going_in - kept, kept))
    and step.inputs.size == stage.lines.size
    and every i, line in stage.lines {
      stands_for(step.inputs[i], line)
        and is_fair_share(
          step.inputs[i].grams,
          step.kept + step.discarded,
          line.grams.units,
          going_in,
        )
    }
}

// A bath stays a bath, whether it's bought in or made beforehand.
spec fn stands_for(input: Input, line: Line) -> Bool {
  input.role == line.role and match line.source {
    :ingredient(name) => input.name == name and input.stage_id is none
    :stage(child) => input.name == child.name and input.stage_id == child.id
  }
}

// Adding other steps to a batch takes nothing from a line that it supplies.
proof fn still_supplies(steps: [Step], more: [Step], line: Line, grams: Int) {
  require every step in steps { more.has(step) }
  claim if supplies(steps, line, grams) { supplies(more, line, grams) }

  if line.source is :stage(child) {
    prove every step in steps {
      every i, inner in child.lines {
        if i < step.inputs.size and supplies(steps, inner, step.inputs[i].grams) {
          supplies(more, inner, step.inputs[i].grams)
        }
      }
    } by {
      still_supplies(steps, more, inner, step.inputs[i].grams)
    }
  }
}
