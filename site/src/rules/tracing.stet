// Traces an allergen to each place where it enters the recipe. No weight is looked at, so draining
// can't hide a source.
import ./pantry { Allergen, Ingredient }
import ./recipe { Role, Source, Stage }

// One stage on the way to the pack, and the role that the allergen's carrier has there.
pub data Hop { stage_name: Text, role: Role }

// The route begins at the stage that the ingredient goes into.
pub data Trail { ingredient: Text, route: List<Hop> }

pub fn trails(allergen: Allergen, stage: Stage, shelf: [Ingredient]) -> List<Trail> {
  stage.lines.flat_map(line => {
    so_far = match line.source {
      :stage(child) => trails(allergen, child, shelf)
      :ingredient(name) if pantry.allergens_of(shelf, name).has(allergen) => [
        Trail { ingredient: name, route: [] },
      ]
      :ingredient(_) => []
    }

    hop = Hop { stage_name: stage.name, role: line.role }
    so_far.map(trail => Trail { ..trail, route: trail.route + [hop] })
  })
}

pub fn allergens_in(source: Source, shelf: [Ingredient]) -> List<Allergen> {
  match source {
    :ingredient(name) => pantry.allergens_of(shelf, name)
    :stage(stage) => {
      found = stage.lines.flat_map(line => allergens_in(line.source, shelf))
      Allergen.all.filter(allergen => found.has(allergen))
    }
  }
}
