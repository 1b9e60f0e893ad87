// The names that the pack prints for the pantry's ingredients, and for the stages.
import ./flattened { Entry, add_up, is_ranked, lists }
import ./food { Portion, mentions }
import ./names { matching_key, tidy_or_none }
import ./pantry { Ingredient, ingredient_named }

// The name to print for each pantry name in `listed`, which has the heaviest first.
pub fn names_for_ingredients(listed: [Entry], pantry: [Ingredient]) -> Map<Text, Text> {
  claim every name: Text { result.has(name) == lists(listed, name) }
  claim are_for_shoppers(result, pantry)

  var wanted = Map<Text, Text>()
  for entry in listed {
    invariant every name, it in wanted { it == shoppers_name(ingredient_named(pantry, name)) }

    wanted[entry.name] = shoppers_name(ingredient_named(pantry, entry.name))
  }

  with_first_spellings(wanted)
}

// The name to print for each stage that `listed` has been through.
pub fn names_for_stages(listed: [Portion]) -> Map<Text, Text> {
  claim are_for_stages(result, listed)

  with_first_spellings(Map.of(heaviest_stages(listed), stage => (stage, stage)))
}

// `wanted` has what each name would be printed as. Where several of those match, they all take the
// first one's spelling, so that a list combines them.
fn with_first_spellings(wanted: Map<Text, Text>) -> Map<Text, Text> {
  claim every name: Text { result.has(name) == wanted.has(name) }
  claim every name, printed in result {
    matching_key(printed) == matching_key(wanted[name]) and any _, it in wanted { it == printed }
  }

  claim has_one_spelling_each(result)

  var names = Map<Text, Text>(), spellings = Map<Text, Text>()
  for name, as_wanted in wanted {
    // Each key has one spelling, which is one that's wanted.
    invariant every key, first in spellings {
      matching_key(first) == key and any _, it in wanted { it == first }
    }

    invariant every done, printed in names {
      wanted.get(done) is some(it) and spellings.get(matching_key(it)) == printed
    }

    names[name] = spellings.get_or_insert(matching_key(as_wanted), as_wanted)
  }

  names
}

// A label name is tidied again here, since one from a file hasn't been.
fn shoppers_name(ingredient: Ingredient) -> Text {
  given = ingredient.label_name else return ingredient.name
  tidy_or_none(given) else ingredient.name
}

fn heaviest_stages(listed: [Portion]) -> List<Text> {
  claim every portion in listed {
    every name in portion.within { result.has(name) }
  }

  var weights = Map<Text, Int>()
  for at, portion in listed {
    invariant every earlier in listed[..at] {
      every name in earlier.within { weights.has(name) }
    }

    for stage in portion.within { weights.get_or_insert(stage, 0) += portion.weight }
  }

  weights.keys().sorted_by(stage => -weights[stage])
}

// The same portions, with their ingredients and their stages under their printed names.
pub fn printed_portions(
  portions: [Portion],
  ingredient_names: Map<Text, Text>,
  stage_names: Map<Text, Text>,
) -> List<Portion> {
  claim identical(result, portions.map(it => as_printed(it, ingredient_names, stage_names)))
  claim every name: Text {
    mentions(result, name)
      == any it in portions { printed_as(it.ingredient, ingredient_names) == name }
  }

  portions.map(it => Portion {
    ..it,
    ingredient: ingredient_names[it.ingredient],
    within: it.within.map(stage => stage_names[stage]),
  })
}

// Combines the entries that are printed under one name, and sorts them again.
pub fn printed_entries(entries: [Entry], names: Map<Text, Text>) -> List<Entry> {
  claim is_ranked(result)
  claim combines(result, entries, names)

  add_up(entries.map(it => Entry { ..it, name: names[it.name] }))
}

// Each is its ingredient's own name for a shopper, or else another's spelling of that.
pub spec fn are_for_shoppers(names: Map<Text, Text>, pantry: [Ingredient]) -> Bool {
  has_one_spelling_each(names) and every name, printed in names {
    matching_key(printed) == matching_key(shoppers_name(ingredient_named(pantry, name)))
      and any other, _ in names { printed == shoppers_name(ingredient_named(pantry, other)) }
  }
}

// Every stage that the portions are in has a printed name, which is its own or another's spelling
// of that.
pub spec fn are_for_stages(names: Map<Text, Text>, listed: [Portion]) -> Bool {
  has_one_spelling_each(names)
    and every portion in listed {
      every name in portion.within { names.has(name) }
    }
    and every name, printed in names {
      matching_key(printed) == matching_key(name) and names.has(printed)
    }
}

// No name is printed in two spellings.
spec fn has_one_spelling_each(names: Map<Text, Text>) -> Bool {
  every _, printed in names {
    every _, other in names {
      matching_key(other) != matching_key(printed) or other == printed
    }
  }
}

pub spec fn printed_as(name: Str, names: Map<Text, Text>) -> Text { names.get(name) else name }

pub spec fn as_printed(
  portion: Portion,
  ingredient_names: Map<Text, Text>,
  stage_names: Map<Text, Text>,
) -> Portion {
  Portion {
    ..portion,
    ingredient: printed_as(portion.ingredient, ingredient_names),
    within: portion.within.map(stage => printed_as(stage, stage_names)),
  }
}

// Each printed name is listed, with the total weight of all that's printed under it.
pub spec fn combines(printed: [Entry], entries: [Entry], names: Map<Text, Text>) -> Bool {
  printed.sum(it => it.weight) == entries.sum(it => it.weight)
    and every name: Text {
      lists(printed, name) == any it in entries { printed_as(it.name, names) == name }
    }
    and every entry in printed {
      entry.weight
        == entries.sum(it => if printed_as(it.name, names) == entry.name { it.weight } else { 0 })
    }
}
