// All that a developer has entered. It's what the browser saves, and what a downloaded file holds.
import json { Json }
import ./names { added_repeat, forbidden_repeat, is_blank, ordering_key }
import ./pantry { Ingredient, look_up }
import ./plan { Plan }
import ./recipe { Stage }
import ./sample
import ./shares { Percent }

// This is deeper than any real recipe, and shallow enough for its JSON to be read back.
pub const max_levels = 16

pub const starting_name = "New kimchi"

pub data Book {
  // The product's name, which is kept apart from its stages'. `book_file.parse` supplies it for a
  // file that has none.
  name: Text = starting_name,
  product: Stage,
  pantry: List<Ingredient>,
  plan: Plan = Plan {},
  least_salt: Percent = 1.8,
  most_salt: Percent = 2.4,
}

// Saved recipes and downloads call the pantry "shelf".
pub Book is Json { pantry as "shelf" }

pub type Flaw =
  | blank_name
  | repeated_ingredient(name: Text)
  | not_in_pantry(name: Text, stage: Text)
  | bad_stage_ids
  | too_deep
  | backward_target

pub fn Book.sample() -> Book {
  Book { name: "Baechu kimchi", product: sample.kimchi(), pantry: sample.starting_pantry }
}

// Moving one end of the salt target past the other takes that one along.
pub fn Book.aim_from(edit self, least: Percent) {
  (@least_salt, @most_salt) = (least, max(least, @most_salt))
}

pub fn Book.aim_up_to(edit self, most: Percent) {
  (@least_salt, @most_salt) = (min(most, @least_salt), most)
}

// Adds an ingredient, or replaces the one called `replacing`. The recipe follows a change of name.
pub fn Book.save_ingredient(edit self, ingredient: Ingredient, replacing: Str?) {
  if replacing is some(old_name) {
    @pantry.retain(it => it.name != old_name)
    @product.rename_ingredient(old_name, ingredient.name)
    if @plan.ingredient == old_name { @plan.ingredient = ingredient.name }
  }

  @pantry.push(ingredient)
  @pantry.sort_by(it => ordering_key(it.name))
}

// What would stop the page from using this book, if anything. A trial that's impossible isn't a
// flaw, since it may just be half entered.
pub fn Book.flaw(self) -> Flaw? {
  if @least_salt > @most_salt { return :backward_target }
  if is_blank(@name) { return :blank_name }
  if levels(@product) > max_levels { return :too_deep }
  if @pantry.any(it => is_blank(it.name)) { return :blank_name }
  if forbidden_repeat(@pantry_names()) is some(name) { return :repeated_ingredient(name) }

  var ids = Set<Int>()
  for stage in @product.stages() {
    if is_blank(stage.name) { return :blank_name }
    if u32.of(stage.id) is none or not ids.add(stage.id) { return :bad_stage_ids }
    for line in stage.lines {
      if line.source is :ingredient(name) and look_up(@pantry, name) is none {
        return :not_in_pantry(name, stage.name)
      }
    }
  }

  none
}

// The same, for an edit of `earlier`, whose new names are held to a stricter rule.
pub fn Book.flaw_since(self, earlier: Book) -> Flaw? {
  if @flaw() is some(flaw) { return flaw }

  :repeated_ingredient(try added_repeat(earlier.pantry_names(), @pantry_names()))
}

fn Book.pantry_names(self) -> List<Text> { @pantry.map(it => it.name) }

fn levels(stage: Stage) -> Int { 1 + (stage.children().map(levels).max() else 0) }
