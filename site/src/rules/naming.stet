// The names that the pack prints for the pantry's ingredients.
import ./book { name_key, tidy_or_none }
import ./flattened { Entry, flatten, lists }
import ./food { Portion }
import ./pantry { Ingredient, stocked }

// A label name is tidied again here, since one from a file hasn't been.
pub fn shoppers_name(ingredient: Ingredient) -> Text {
  given = ingredient.label_name else return ingredient.name
  tidy_or_none(given) else ingredient.name
}

// The name to print for each pantry name in `listed`. Where several differ only in their capitals
// or their spaces, they're all spelled as the first is, so that a list combines them.
pub fn names_for(listed: [Entry], shelf: [Ingredient]) -> Map<Text, Text> {
  var names = Map<Text, Text>(), spellings = Map<Text, Text>()
  for entry in listed {
    wanted = shoppers_name(stocked(shelf, entry.name))
    names[entry.name] = spellings.get_or_insert(name_key(wanted), wanted)
  }

  names
}

pub fn renamed(portions: [Portion], names: Map<Text, Text>) -> List<Portion> {
  portions.map(it => Portion {
    ..it,
    ingredient: names.get(it.ingredient) else panic("{it.ingredient} is listed"),
  })
}

// What `renamed` gives for one name, for a claim to ask.
pub spec fn printed_as(name: Str, names: Map<Text, Text>) -> Text { names.get(name) else name }

pub spec fn combines(printed: [Entry], entries: [Entry], names: Map<Text, Text>) -> Bool {
  printed.sum(it => it.weight) == entries.sum(it => it.weight)
    and every name: Text {
      lists(printed, name) == any it in entries { printed_as(it.name, names) == name }
    }
    and every entry in printed {
      entry.weight
        == entries.sum(it => if printed_as(it.name, names) == entry.name { it.weight } else { 0 })
    }
}

// Combines the entries that are printed under one name, and sorts them again.
pub fn flatten_as(entries: [Entry], names: Map<Text, Text>) -> List<Entry> {
  portions = renamed(entries.map(it => Portion { ingredient: it.name, weight: it.weight }), names)
  flatten(portions, portions.map(it => it.ingredient))
}
