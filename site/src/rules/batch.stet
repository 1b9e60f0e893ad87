// Scales the whole tree to a production batch. It's worked out in whole grams, so the figures on a
// batch sheet add up just as they're printed.
import ./recipe { Role, Stage }
import ./shares { Amount, apportion, is_fair_share }

// A million tonnes. Stages that keep almost nothing, one inside another, can ask for any amount.
const max_grams = 1_000_000_000_000

pub data TooLarge {}

// `stage_id` is the stage that makes it, or none if it's bought in.
pub data Input { name: Text, role: Role, stage_id: Int?, grams: Amount }

pub type Step {
  pub readonly stage_id: Int,
  pub readonly inputs: List<Input>,
  pub readonly kept: Amount,
  pub readonly discarded: Amount,
}
  // The grams going in equal the grams kept plus those discarded.
  claim @inputs.sum(input => input.grams) == @kept + @discarded

// The steps are in an order that they can be made in.
pub type Batch { pub readonly finished: Amount, pub readonly steps: List<Step> }
  // Nothing goes missing between the stages: all that's bought in is either packed or discarded.
  claim net_purchases(@steps) == @finished

spec fn purchases(inputs: [Input]) -> Int {
  inputs.sum(input => if input.stage_id is none { input.grams } else { 0 })
}

spec fn net_purchases(steps: [Step]) -> Int {
  steps.sum(step => purchases(step.inputs) - step.discarded)
}

pub fn Step.going_in(self) -> Amount { @inputs.sum(input => input.grams) }

pub fn Batch.step(self, stage_id: Int) -> read Step {
  @steps.first_where(step => step.stage_id == stage_id) else panic("each stage has a step")
}

pub fn Batch.discarded(self) -> Amount { @steps.sum(step => step.discarded) }

pub fn Batch.bought(self) -> List<Input> {
  @steps.flat_map(step => step.inputs.filter(input => input.stage_id is none))
}

// How much of one ingredient the batch takes, over all its stages.
pub fn Batch.need(self, ingredient: Str) -> Amount {
  @bought().sum(input => if input.name == ingredient { input.grams } else { 0 })
}

// `product` has to be one that `balance.follow` accepts.
pub fn for_order(product: Stage, finished: Amount) -> Batch fails TooLarge {
  claim if succeeds { result.finished == finished }

  Batch { finished, steps: steps_for(product, finished) }
}

// The batch that uses up a delivery. Each stage rounds its own grams, so a plain ratio could ask
// for a few more than there are, and this searches instead.
pub fn for_delivery(product: Stage, ingredient: Str, delivered: Amount) -> Batch? {
  claim if result is some(batch) { batch.need(ingredient) <= delivered }

  if not product.uses(ingredient) { return none }

  var best: Batch? = none, fits = -1, too_much = max_grams + 1
  while too_much - fits > 1 {
    middle = (fits + too_much) / 2
    batch = some(for_order(product, middle)) catch _ { none }
    if batch is some(found) and found.need(ingredient) <= delivered {
      (best, fits) = (batch, middle)
    } else {
      too_much = middle
    }
  }

  best
}

fn steps_for(stage: Stage, kept: Amount) -> List<Step> fails TooLarge {
  claim if succeeds { net_purchases(result) == kept }

  own = step_for(stage, kept)
  var steps = List<Step>()
  for at, line in stage.lines {
    invariant net_purchases(steps) + purchases(own.inputs[..at])
      == own.inputs[..at].sum(input => input.grams)

    if line.source is :stage(child) { steps.append(steps_for(child, own.inputs[at].grams)) }
  }

  steps + [own]
}

fn step_for(stage: Stage, kept: Amount) -> Step fails TooLarge {
  claim if succeeds { result.kept == kept and keeps_proportions(result, stage) }
  claim if succeeds and stage.kept() > 0 {
    is_fair_share(result.discarded, kept, stage.discarded(), stage.kept())
  }

  discarded = kept.mul_div(stage.discarded(), stage.kept(), :half_up) else fail TooLarge {}
  if discarded > max_grams - kept { fail TooLarge {} }

  grams = apportion(kept + discarded, stage.lines.map(line => line.grams.units))
  var inputs = List<Input>()
  for at, line in stage.lines {
    invariant inputs.sum(input => input.grams) == grams[..at].sum()

    inputs.push(Input {
      name: line.name(),
      role: line.role,
      stage_id: line.stage_id(),
      grams: grams[at],
    })
  }

  Step { stage_id: stage.id, inputs, kept, discarded }
}

// Each line has the share of what goes in that it had in the trial, to within a gram.
spec fn keeps_proportions(step: Step, stage: Stage) -> Bool {
  trial = stage.lines.sum(line => line.grams.units)
  step.inputs.size == stage.lines.size and every i in 0..stage.lines.size {
    (input, line) = (step.inputs[i], stage.lines[i])
    input.stage_id == line.stage_id()
      and is_fair_share(input.grams, step.kept + step.discarded, line.grams.units, trial)
  }
}
