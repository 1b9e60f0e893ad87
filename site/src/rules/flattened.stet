// The flattened ingredient list, which has each ingredient once, heaviest first.
import ./food { Portion, holds, mass, mentions }
import ./shares { Amount }

pub data Entry { name: Text, weight: Amount }

pub spec fn total_of(portions: [Portion], name: Str) -> Int {
  portions.sum(portion => if portion.ingredient == name { portion.weight } else { 0 })
}

pub spec fn lists(entries: [Entry], name: Str) -> Bool {
  any entry in entries { entry.name == name }
}

spec fn has_no_repeats(entries: [Entry]) -> Bool {
  every later in 0..entries.size {
    every earlier in 0..later { entries[earlier].name != entries[later].name }
  }
}

pub spec fn is_ranked(entries: [Entry]) -> Bool {
  has_no_repeats(entries)
    and every i in 1..entries.size { entries[i - 1].weight >= entries[i].weight }
}

// Combines repeated ingredients, and then sorts them. One that has all been drained away is left
// out, unless it's in `always_listed`.
pub fn flatten(portions: [Portion], always_listed: [Text]) -> List<Entry> {
  claim is_ranked(result)
  claim every entry in result { entry.weight == total_of(portions, entry.name) }
  claim every portion in portions {
    if portion.is_left() or always_listed.has(portion.ingredient) {
      lists(result, portion.ingredient)
    }
  }

  claim every name: Text { total_of(portions, name) == 0 or lists(result, name) }
  claim every entry in result { holds(portions, entry.name) or always_listed.has(entry.name) }
  claim every entry in result {
    any it in portions {
      it.ingredient == entry.name and (it.is_left() or always_listed.has(it.ingredient))
    }
  }

  claim result.sum(entry => entry.weight) == mass(portions)

  traces = portions.filter(portion => portion.is_trace).map(portion => portion.ingredient)
  combine(portions)
    .filter(entry => entry.weight > 0 or traces.has(entry.name) or always_listed.has(entry.name))
    .sorted_by(entry => -entry.weight)
}

fn combine(portions: [Portion]) -> List<Entry> {
  claim has_no_repeats(result)
  claim every entry in result { entry.weight == total_of(portions, entry.name) }
  claim every portion in portions {
    any entry in result {
      entry.name == portion.ingredient and entry.weight >= portion.weight
    }
  }

  claim every entry in result { mentions(portions, entry.name) }
  claim result.sum(entry => entry.weight) == mass(portions)

  var totals = Map<Text, Amount>()
  for at, portion in portions {
    // Each total is that of the portions so far.
    invariant every name: Text { (totals.get(name) else 0) == total_of(portions[..at], name) }

    totals.get_or_insert(portion.ingredient, 0) += portion.weight
  }

  totals.map((name, weight) => Entry { name, weight })
}
