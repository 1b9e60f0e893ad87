// The flattened ingredient list, which has each ingredient once, heaviest first.
import ./food { Portion, mass, mentions }
import ./shares { Amount }

pub data Entry { name: Text, weight: Amount }

pub spec fn total_of(portions: [Portion], name: Str) -> Int {
  portions.sum(portion => if portion.ingredient == name { portion.weight } else { 0 })
}

spec fn total_under(entries: [Entry], name: Str) -> Int {
  entries.sum(entry => if entry.name == name { entry.weight } else { 0 })
}

pub spec fn lists(entries: [Entry], name: Str) -> Bool {
  any entry in entries { entry.name == name }
}

spec fn has_no_repeats(entries: [Entry]) -> Bool {
  every later in 0..entries.size {
    every earlier in 0..later { entries[earlier].name != entries[later].name }
  }
}

pub spec fn is_ranked(entries: [Entry]) -> Bool {
  has_no_repeats(entries)
    and every i in 1..entries.size { entries[i - 1].weight >= entries[i].weight }
}

// Has an entry for each ingredient of `listed`, which is some of `portions`. The others weigh
// nothing, but they count in a tie, which goes to the ingredient that comes first in `portions`.
pub fn flatten(portions: [Portion], listed: [Portion]) -> List<Entry> {
  proved require every it in listed { mentions(portions, it.ingredient) }
  proved require every it in portions { it.weight == 0 or mentions(listed, it.ingredient) }
  claim is_ranked(result)
  claim every name: Text { lists(result, name) == mentions(listed, name) }
  claim every entry in result { entry.weight == total_of(portions, entry.name) }
  claim every name: Text { total_of(portions, name) == 0 or lists(result, name) }
  claim result.sum(entry => entry.weight) == mass(portions)

  names = Set.of(listed.map(it => it.ingredient))
  totals = add_up(portions.map(it => Entry { name: it.ingredient, weight: it.weight }))

  // What's left out weighs nothing, so the total is still the whole.
  prove totals.sum(entry => entry.weight) == mass(portions)
  prove every entry in totals { entry.weight == total_of(portions, entry.name) }
  prove every entry in totals { names.has(entry.name) or entry.weight == 0 }

  totals.filter(entry => names.has(entry.name))
}

// Combines repeated names, and then sorts them. Equal weights stay in the order that they came in.
pub fn add_up(entries: [Entry]) -> List<Entry> {
  claim is_ranked(result)
  claim every name: Text { lists(result, name) == lists(entries, name) }
  claim every entry in result { entry.weight == total_under(entries, entry.name) }
  claim result.sum(entry => entry.weight) == entries.sum(entry => entry.weight)

  var totals = Map<Text, Amount>()
  for at, entry in entries {
    // Each total is that of the entries so far.
    invariant every name: Text {
      (totals.get(name) else 0) == total_under(entries[..at], name)
    }

    // There's a total for each name so far, and no weight is lost.
    invariant every name: Text { totals.has(name) == lists(entries[..at], name) }
    invariant totals.values().sum() == entries[..at].sum(it => it.weight)

    totals.get_or_insert(entry.name, 0) += entry.weight
  }

  totals.map((name, weight) => Entry { name, weight }).sorted_by(entry => -entry.weight)
}
