// The names that the pack prints for the pantry's ingredients, and for the stages.
import ./flattened { Entry, add_up, is_ranked, lists }
import ./food { Portion, mentions }
import ./names { matching_key, tidy_or_none }
import ./pantry { Ingredient, ingredient_named }

// The name to print for each pantry name in `listed`, which has the heaviest first.
pub fn names_for_ingredients(listed: [Entry], pantry: [Ingredient]) -> Map<Text, Text> {
  claim every name: Text { result.has(name) == lists(listed, name) }
  claim are_for_shoppers(result, pantry)

  wanted = listed.map(entry => (entry.name, shoppers_name(ingredient_named(pantry, entry.name))))
  spellings = first_spellings(wanted.map(((_, for_shoppers)) => for_shoppers))
  Map.of(wanted, ((name, for_shoppers)) => (name, spellings[for_shoppers]))
}

// The name to print for each stage that `listed` has been through.
pub fn names_for_stages(listed: [Portion]) -> Map<Text, Text> {
  claim are_for_stages(result, listed)

  first_spellings(heaviest_stages(listed))
}

// Gives each name the spelling of the first that matches it, so that a list combines them.
fn first_spellings(names: [Text]) -> Map<Text, Text> {
  claim every name: Text { result.has(name) == names.has(name) }
  claim has_one_spelling_each(result)

  var spellings = Map<Text, Text>(), by_key = Map<Text, Text>()
  for name in names {
    // Each key has one spelling, which is one of the names so far.
    invariant every key, first in by_key { matching_key(first) == key and spellings.has(first) }
    invariant every given, spelling in spellings { by_key.get(matching_key(given)) == spelling }

    spellings[name] = by_key.get_or_insert(matching_key(name), name)
  }

  spellings
}

// A label name is tidied again here, since one from a file hasn't been.
fn shoppers_name(ingredient: Ingredient) -> Text {
  given = ingredient.label_name else return ingredient.name
  tidy_or_none(given) else ingredient.name
}

fn heaviest_stages(listed: [Portion]) -> List<Text> {
  claim every portion in listed {
    every name in portion.within { result.has(name) }
  }

  var weights = Map<Text, Int>()
  for at, portion in listed {
    invariant every earlier in listed[..at] {
      every name in earlier.within { weights.has(name) }
    }

    for stage in portion.within { weights.get_or_insert(stage, 0) += portion.weight }
  }

  weights.keys().sorted_by(stage => -weights[stage])
}

// The same portions, with their ingredients and their stages under their printed names.
pub fn printed_portions(
  portions: [Portion],
  ingredient_names: Map<Text, Text>,
  stage_names: Map<Text, Text>,
) -> List<Portion> {
  claim identical(result, portions.map(it => as_printed(it, ingredient_names, stage_names)))
  claim every name: Text {
    mentions(result, name)
      == any it in portions { printed_as(it.ingredient, ingredient_names) == name }
  }

  portions.map(it => Portion {
    ..it,
    ingredient: ingredient_names[it.ingredient],
    within: it.within.map(stage => stage_names[stage]),
  })
}

// Combines the entries that are printed under one name, and sorts them again.
pub fn printed_entries(entries: [Entry], names: Map<Text, Text>) -> List<Entry> {
  claim is_ranked(result)
  claim combines(result, entries, names)

  add_up(entries.map(it => Entry { ..it, name: names[it.name] }))
}

// Each is its ingredient's own name for a shopper, or else another's spelling of that. No name is
// spelled in two ways.
pub spec fn are_for_shoppers(names: Map<Text, Text>, pantry: [Ingredient]) -> Bool {
  every name, printed in names {
    matching_key(printed) == matching_key(shoppers_name(ingredient_named(pantry, name)))
      and any other, _ in names { printed == shoppers_name(ingredient_named(pantry, other)) }
      and every _, other in names {
        matching_key(other) != matching_key(printed) or other == printed
      }
  }
}

// Every stage that the portions are in has a printed name.
pub spec fn are_for_stages(names: Map<Text, Text>, listed: [Portion]) -> Bool {
  has_one_spelling_each(names) and every portion in listed {
    every name in portion.within { names.has(name) }
  }
}

// Each is printed as itself, or else as another's spelling of that. No name is spelled in two ways.
spec fn has_one_spelling_each(names: Map<Text, Text>) -> Bool {
  every name, printed in names {
    matching_key(printed) == matching_key(name) and names.has(printed) and every _, other in names {
      matching_key(other) != matching_key(printed) or other == printed
    }
  }
}

pub spec fn printed_as(name: Str, names: Map<Text, Text>) -> Text { names.get(name) else name }

pub spec fn as_printed(
  portion: Portion,
  ingredient_names: Map<Text, Text>,
  stage_names: Map<Text, Text>,
) -> Portion {
  Portion {
    ..portion,
    ingredient: printed_as(portion.ingredient, ingredient_names),
    within: portion.within.map(stage => printed_as(stage, stage_names)),
  }
}

// Each printed name is listed, with the total weight of all that's printed under it.
pub spec fn combines(printed: [Entry], entries: [Entry], names: Map<Text, Text>) -> Bool {
  printed.sum(it => it.weight) == entries.sum(it => it.weight)
    and every name: Text {
      lists(printed, name) == any it in entries { printed_as(it.name, names) == name }
    }
    and every entry in printed {
      entry.weight
        == entries.sum(it => if printed_as(it.name, names) == entry.name { it.weight } else { 0 })
    }
}
