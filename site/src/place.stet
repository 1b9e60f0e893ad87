// Where in the page the person is.
import browser
import ./rules/nesting
import ./rules/pantry { Allergen }
import ./store

pub table Screen | title: Str {
  overview       | "Overview"
  recipe         | "Recipe"
  batch          | "Batch sheet"
  label          | "Label"
  pantry         | "Pantry"
}

pub var screen = Screen.overview
var chosen_allergen: Allergen? = none
var chosen_stage: Int? = none

// If the chosen stage has been removed, the editor shows the product.
pub live stage = nesting.find(store.current.product, @chosen_stage else store.current.product.id)
  else store.current.product

// An allergen isn't traced while the recipe has none of it.
pub live traced: Allergen? = match store.outcome {
  :found(findings) => findings.label.allergens.first_where(it => it == @chosen_allergen)
  :stuck(_) => none
}

pub fn show(wanted: Screen) { @screen = wanted }

pub fn trace(allergen: Allergen?) {
  (@chosen_allergen, @screen) = (allergen, :overview)
  if allergen is not none { Window.scroll_to("map") }
}

pub fn open_stage(id: Int) {
  (@chosen_stage, @screen) = (id, :recipe)
  Window.scroll_into_view("stage-name")
}

// Opens a stage that has just been made, ready for its name to be typed.
pub fn name_stage(id: Int) {
  open_stage(id)
  type_over("stage-name")
}

// Gives a field the focus with its text selected, so that typing replaces what it starts with.
pub action type_over(field_id: Text) {
  restart if running

  Window.focus(field_id)
  await next_draw()
  if document.query_selector("input:focus") is some(field) { field.select() }
}
