// The bracketed ingredient list, in which a named stage is followed by its own ingredients.
import ./food { Portion, weigh }
import ./shares { Amount }

// A stage has parts, and an ingredient has none.
pub data Item { name: Text, weight: Amount, parts: List<Item> }

// A list is written as pieces, so that a page can pick out the ingredients in it.
pub data Piece { text: Text, is_ingredient: Bool = false }

// Each level is combined and sorted as the flattened list is, and leaves out the same ingredients.
pub fn bracket(portions: [Portion], always_listed: [Text]) -> List<Item> {
  items_at(0, portions.filter(it => it.weight > 0 or always_listed.has(it.ingredient)))
}

fn items_at(depth: Int, portions: [Portion]) -> List<Item> {
  groups = portions.group_by(portion => heading_at(depth, portion))
  items = groups.map((heading, group) => {
    (name, is_stage) = heading
    Item {
      name,
      weight: weigh(group),
      parts: if is_stage { items_at(depth + 1, group) } else { [] },
    }
  })

  items.sorted_by(item => -item.weight)
}

// The name that a portion comes under at some depth of brackets, and whether that's a stage's.
fn heading_at(depth: Int, portion: Portion) -> (Text, Bool) {
  if portion.within.get(depth) is some(stage) { (stage, true) } else { (portion.ingredient, false) }
}

pub fn write(items: [Item], depth: Int = 0) -> List<Piece> {
  (open, close) = if depth % 2 == 0 { (" (", ")") } else { (" [", "]") }
  var pieces = List<Piece>()
  for at, item in items {
    if at > 0 { pieces.push(Piece { text: ", " }) }
    pieces.push(Piece { text: item.name, is_ingredient: item.parts.is_empty() })
    if item.parts.is_empty() { continue }

    pieces.push(Piece { text: open })
    pieces.append(write(item.parts, depth: depth + 1))
    pieces.push(Piece { text: close })
  }

  pieces
}

pub fn plain_text(pieces: [Piece]) -> Text { pieces.map(piece => piece.text).join("") }
