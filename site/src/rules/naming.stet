// The names that the pack prints for the pantry's ingredients, and for the stages.
import ./book { name_key, tidy_or_none }
import ./flattened { Entry, add_up, is_ranked, lists }
import ./food { Portion, mentions }
import ./pantry { Ingredient, stocked }

// A label name is tidied again here, since one from a file hasn't been.
pub fn shoppers_name(ingredient: Ingredient) -> Text {
  given = ingredient.label_name else return ingredient.name
  tidy_or_none(given) else ingredient.name
}

// Each is its ingredient's own name for a shopper, or else another's spelling of that. No name is
// spelled in two ways.
pub spec fn are_for_shoppers(names: Map<Text, Text>, shelf: [Ingredient]) -> Bool {
  every name, printed in names {
    name_key(printed) == name_key(shoppers_name(stocked(shelf, name)))
      and any other, _ in names { printed == shoppers_name(stocked(shelf, other)) }
      and every _, other in names { name_key(other) != name_key(printed) or other == printed }
  }
}

// The name to print for each pantry name in `listed`. Where several differ only in their capitals
// or their spaces, they're all spelled as the first is, so that a list combines them.
pub fn names_for(listed: [Entry], shelf: [Ingredient]) -> Map<Text, Text> {
  claim every name: Text { result.has(name) == lists(listed, name) }
  claim are_for_shoppers(result, shelf)

  var names = Map<Text, Text>(), spellings = Map<Text, Text>()
  for entry in listed {
    invariant every key, spelling in spellings {
      name_key(spelling) == key
        and any name, _ in names { spelling == shoppers_name(stocked(shelf, name)) }
    }

    invariant every name, printed in names {
      spellings.get(name_key(shoppers_name(stocked(shelf, name)))) == printed
    }

    wanted = shoppers_name(stocked(shelf, entry.name))
    names[entry.name] = spellings.get_or_insert(name_key(wanted), wanted)
  }

  names
}

// Every stage that the portions are in has a printed name, which is its own or another's spelling
// of that. No name is spelled in two ways.
pub spec fn are_for_stages(names: Map<Text, Text>, listed: [Portion]) -> Bool {
  every portion in listed {
    every name in portion.within { names.has(name) }
  }
    and every name, printed in names {
      name_key(printed) == name_key(name)
        and names.has(printed)
        and every _, other in names { name_key(other) != name_key(printed) or other == printed }
    }
}

// The name to print for each stage in `listed`. Where several differ only in their capitals or
// their spaces, they're all spelled as the heaviest is, so that they share a bracket.
pub fn stage_names_for(listed: [Portion]) -> Map<Text, Text> {
  claim are_for_stages(result, listed)

  var names = Map<Text, Text>(), spellings = Map<Text, Text>()
  for stage in heaviest_stages(listed) {
    // Each key has one spelling, which is the name of a stage so far.
    invariant every key, spelling in spellings { name_key(spelling) == key and names.has(spelling) }
    invariant every name, printed in names { spellings.get(name_key(name)) == printed }

    names[stage] = spellings.get_or_insert(name_key(stage), stage)
  }

  names
}

fn heaviest_stages(listed: [Portion]) -> List<Text> {
  claim every portion in listed {
    every name in portion.within { result.has(name) }
  }

  var weights = Map<Text, Int>()
  for at, portion in listed {
    invariant every earlier in listed[..at] {
      every name in earlier.within { weights.has(name) }
    }

    for stage in portion.within { weights.get_or_insert(stage, 0) += portion.weight }
  }

  weights.keys().sorted_by(stage => -weights[stage])
}

pub fn respelled(portions: [Portion], stage_names: Map<Text, Text>) -> List<Portion> {
  claim every name: Text { mentions(result, name) == mentions(portions, name) }
  claim identical(result, portions.map(it => Portion {
    ..it,
    within: path_as(it.within, stage_names),
  }))

  portions.map(it => Portion {
    ..it,
    within: it.within.map(stage => stage_names.get(stage) else panic("{stage} is listed")),
  })
}

pub spec fn path_as(stages: [Text], stage_names: Map<Text, Text>) -> List<Text> {
  stages.map(stage => printed_as(stage, stage_names))
}

pub fn renamed(portions: [Portion], names: Map<Text, Text>) -> List<Portion> {
  claim every name: Text {
    mentions(result, name) == any it in portions { printed_as(it.ingredient, names) == name }
  }

  claim identical(result, portions.map(it => Portion {
    ..it,
    ingredient: printed_as(it.ingredient, names),
  }))

  portions.map(it => Portion {
    ..it,
    ingredient: names.get(it.ingredient) else panic("{it.ingredient} is listed"),
  })
}

// What `renamed` gives for one name, for a claim to ask.
pub spec fn printed_as(name: Str, names: Map<Text, Text>) -> Text { names.get(name) else name }

pub spec fn combines(printed: [Entry], entries: [Entry], names: Map<Text, Text>) -> Bool {
  printed.sum(it => it.weight) == entries.sum(it => it.weight)
    and every name: Text {
      lists(printed, name) == any it in entries { printed_as(it.name, names) == name }
    }
    and every entry in printed {
      entry.weight
        == entries.sum(it => if printed_as(it.name, names) == entry.name { it.weight } else { 0 })
    }
}

// Combines the entries that are printed under one name, and sorts them again.
pub fn flatten_as(entries: [Entry], names: Map<Text, Text>) -> List<Entry> {
  claim is_ranked(result)
  claim combines(result, entries, names)

  add_up(entries.map(it => Entry { ..it, name: names[it.name] }))
}
