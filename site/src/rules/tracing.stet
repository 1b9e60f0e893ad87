// Traces an allergen to each place where it enters the recipe. No weight is looked at, so draining
// can't hide a source.
import ./pantry { Allergen, Ingredient, allergens_of, carries }
import ./recipe { Line, Role, Source, Stage, goes_into }

// One stage on the way to the pack, and the role that the allergen's carrier has there.
pub data Hop { stage_name: Text, role: Role }

// The route begins at the stage that the ingredient goes into.
pub data Trail { ingredient: Text, route: List<Hop> }

// Whether an ingredient reaches a stage by just these hops, with these roles.
spec fn travels(name: Str, route: [Hop], stage: Stage) -> Bool {
  any line in stage.lines { enters_by(line, name, route, stage.name) }
}

spec fn enters_by(line: Line, name: Str, route: [Hop], stage_name: Str) -> Bool {
  last = route.last() else return false
  last.stage_name == stage_name and last.role == line.role and match line.source {
    :ingredient(used) => used == name and route.size == 1
    :stage(child) => travels(name, route[..route.size - 1], child)
  }
}

pub fn trails(allergen: Allergen, stage: Stage, pantry: [Ingredient]) -> List<Trail> {
  claim every it: Trail {
    result.has(it)
      == (carries(pantry, it.ingredient, allergen) and travels(it.ingredient, it.route, stage))
  }

  // No source of the allergen is missed.
  claim every name: Text {
    if carries(pantry, name, allergen) and goes_into(name, stage) {
      any trail in result { trail.ingredient == name }
    }
  }

  stage.lines.flat_map(line => trails_by(line, allergen, stage.name, pantry))
}

fn trails_by(line: Line, allergen: Allergen, stage_name: Str, pantry: [Ingredient]) -> List<Trail> {
  claim every it: Trail {
    result.has(it)
      == (carries(pantry, it.ingredient, allergen)
        and enters_by(line, it.ingredient, it.route, stage_name))
  }

  claim every name: Text {
    if carries(pantry, name, allergen) and line.brings(name) {
      any trail in result { trail.ingredient == name }
    }
  }

  so_far = match line.source {
    :stage(child) => trails(allergen, child, pantry)
    :ingredient(name) if allergens_of(pantry, name).has(allergen) => [
      Trail { ingredient: name, route: [] },
    ]
    :ingredient(_) => []
  }

  hop = Hop { stage_name, role: line.role }

  prove every it: Trail {
    if carries(pantry, it.ingredient, allergen)
        and enters_by(line, it.ingredient, it.route, stage_name) {
      earlier = it.route[..it.route.size - 1]
      so_far.has(Trail { ..it, route: earlier }) and it.route == earlier + [hop]
    }
  }

  so_far.map(trail => Trail { ..trail, route: trail.route + [hop] })
}

pub fn allergens_in(source: Source, pantry: [Ingredient]) -> List<Allergen> {
  claim every allergen: Allergen { result.has(allergen) == brings(source, allergen, pantry) }

  match source {
    :ingredient(name) => allergens_of(pantry, name)
    :stage(stage) => {
      found = stage.lines.flat_map(line => allergens_in(line.source, pantry))
      prove every allergen: Allergen {
        found.has(allergen) == any line in stage.lines { brings(line.source, allergen, pantry) }
      }

      prove every allergen: Allergen {
        brings(source, allergen, pantry)
          == any line in stage.lines { brings(line.source, allergen, pantry) }
      }

      Allergen.all.filter(allergen => found.has(allergen))
    }
  }
}

spec fn brings(source: Source, allergen: Allergen, pantry: [Ingredient]) -> Bool {
  match source {
    :ingredient(name) => carries(pantry, name, allergen)
    :stage(stage) => any it in pantry { goes_into(it.name, stage) and it.allergens.has(allergen) }
  }
}
