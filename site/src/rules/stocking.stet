// Changes to the pantry.
import ./book { Book, name_key }
import ./pantry { Ingredient }
import ./recipe { Stage }

// Adds an ingredient, or replaces the one called `replacing`. The recipe follows a change of name.
pub fn stock(edit book: Book, ingredient: Ingredient, replacing: Str?) {
  if replacing is some(old_name) {
    book.shelf.retain(it => it.name != old_name)
    rename(edit book.product, old_name, ingredient.name)
    if book.plan.ingredient == old_name { book.plan.ingredient = ingredient.name }
  }

  book.shelf.push(ingredient)
  book.shelf.sort_by(it => name_key(it.name))
}

fn rename(edit stage: Stage, from: Str, to: Str) {
  for edit line in stage.lines {
    match edit line.source {
      :ingredient(name) => if name == from { name = to }
      :stage(child) => rename(edit child, from, to)
    }
  }
}

// The stages that have a line of this ingredient.
pub fn users_of(product: Stage, name: Str) -> List<Text> {
  product.stages()
    .filter(stage => stage.lines.any(line => line.source is :ingredient(used) and used == name))
    .map(stage => stage.name)
}
