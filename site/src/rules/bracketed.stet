// The bracketed ingredient list, in which a named stage is followed by its own ingredients.
import ./food { Portion, mass, mentions, weigh }
import ./shares { Amount }

// A stage has parts, and an ingredient has none.
pub data Item { name: Text, weight: Amount, parts: List<Item> }

// A list is written as pieces, so that a page can pick out the ingredients in it.
pub data Piece { text: Text, is_ingredient: Bool = false }

// Whether an ingredient is on the list, at any depth.
pub spec fn shows(items: [Item], name: Str) -> Bool {
  any item in items { item.shows(name) }
}

spec fn Item.shows(self, name: Str) -> Bool {
  if @parts.is_empty() {
    @name == name
  } else {
    any part in @parts { part.shows(name) }
  }
}

// `depth` is how many brackets the item is inside.
spec fn Item.covers(self, portion: Portion, depth: Int) -> Bool {
  if 0 <= depth < portion.within.size {
    @name == portion.within[depth] and not @parts.is_empty()
  } else {
    @name == portion.ingredient and @parts.is_empty()
  }
}

// A stage can share its name with a bought ingredient, and they aren't repeats of each other.
spec fn Item.heading(self) -> (Text, Bool) { (@name, not @parts.is_empty()) }

spec fn is_ranked(items: [Item]) -> Bool {
  every later in 0..items.size {
    every earlier in 0..later {
      (first, second) = (items[earlier], items[later])
      first.weight >= second.weight and first.heading() != second.heading()
    }
  }
}

// The items are ranked and cover every portion, and the same goes for the inside of each bracket.
pub spec fn accounts_for(items: [Item], portions: [Portion], depth: Int) -> Bool {
  is_ranked(items)
    and every portion in portions {
      any item in items { item.covers(portion, depth) }
    }
    and every item in items {
      item.sums_up(portions.filter(portion => item.covers(portion, depth)), depth)
    }
}

spec fn Item.sums_up(self, portions: [Portion], depth: Int) -> Bool {
  portions.size > 0
    and @weight == mass(portions)
    and (@parts.is_empty() or accounts_for(@parts, portions, depth + 1))
}

// Each level is combined and sorted as the flattened list is.
pub fn bracket(listed: [Portion]) -> List<Item> {
  claim accounts_for(result, listed, 0)
  claim every name: Text { shows(result, name) == mentions(listed, name) }

  items_at(0, listed)
}

fn items_at(depth: Int, portions: [Portion]) -> List<Item> {
  claim accounts_for(result, portions, depth)
  claim every name: Text { shows(result, name) == mentions(portions, name) }
  claim result.is_empty() == portions.is_empty()

  groups = portions.group_by(portion => heading_at(depth, portion))
  items = groups.map((heading, group) => item_for(heading, group, depth))

  // Each group becomes one item, so no heading comes twice.
  prove every i in 0..items.size { items[i].heading() == groups.entry_list()[i].key }
  prove every later in 0..items.size {
    every earlier in 0..later { items[earlier].heading() != items[later].heading() }
  }

  // An item covers just the portions of its group.
  prove every portion in portions {
    any item in items { item.covers(portion, depth) }
  }

  prove every i in 0..items.size {
    identical(groups.entry_list()[i].value, portions.filter(it => items[i].covers(it, depth)))
  }

  prove every item in items {
    item.sums_up(portions.filter(it => item.covers(it, depth)), depth)
  }

  prove every portion in portions { shows(items, portion.ingredient) }
  prove every item in items {
    every name: Text {
      if item.shows(name) { mentions(portions, name) }
    }
  }

  items.sorted_by(item => -item.weight)
}

fn item_for(heading: (Text, Bool), group: [Portion], depth: Int) -> Item {
  spec is_grouped = group.size > 0 and every it in group { heading_at(depth, it) == heading }
  claim if group.size > 0 { result.heading() == heading and result.sums_up(group, depth) }
  claim if is_grouped {
    every name: Text { result.shows(name) == mentions(group, name) }
  }

  (name, is_stage) = heading
  Item { name, weight: weigh(group), parts: if is_stage { items_at(depth + 1, group) } else { [] } }
}

// The name that a portion comes under at some depth of brackets, and whether that's a stage's.
fn heading_at(depth: Int, portion: Portion) -> (Text, Bool) {
  if portion.within.get(depth) is some(stage) { (stage, true) } else { (portion.ingredient, false) }
}

// The ingredients in some wording, in the order that they're read.
pub spec fn ingredients_in(pieces: [Piece]) -> [Text] {
  pieces.filter(piece => piece.is_ingredient).map(piece => piece.text)
}

pub spec fn Item.ingredients(self) -> [Text] {
  if @parts.is_empty() { [@name] } else { @parts.flat_map(part => part.ingredients()) }
}

proof fn shows_its_ingredients(item: Item) {
  claim every name: Text { item.ingredients().has(name) == item.shows(name) }

  prove every part in item.parts {
    every name: Text { part.ingredients().has(name) == part.shows(name) }
  } by {
    shows_its_ingredients(part)
  }
}

pub fn write(items: [Item], depth: Int = 0) -> List<Piece> {
  claim ingredients_in(result) == items.flat_map(item => item.ingredients())
  claim every name: Text { ingredients_in(result).has(name) == shows(items, name) }

  prove every item in items {
    every name: Text { item.ingredients().has(name) == item.shows(name) }
  } by {
    shows_its_ingredients(item)
  }

  (open, close) = if depth % 2 == 0 { (" (", ")") } else { (" [", "]") }
  var pieces = List<Piece>()
  for at, item in items {
    invariant ingredients_in(pieces) == items[..at].flat_map(it => it.ingredients())

    if at > 0 { pieces.push(Piece { text: ", " }) }
    pieces.push(Piece { text: item.name, is_ingredient: item.parts.is_empty() })
    if item.parts.is_empty() { continue }

    pieces.push(Piece { text: open })
    pieces.append(write(item.parts, depth: depth + 1))
    pieces.push(Piece { text: close })
  }

  pieces
}

pub fn plain_text(pieces: [Piece]) -> Text { pieces.map(piece => piece.text).join("") }
