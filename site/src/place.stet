// Where in the page the person is.
import ./rules/pantry { Allergen }
import ./store

pub table Screen | title: Str {
  overview       | "Overview"
  batch          | "Batch sheet"
  label          | "Label"
}

pub var screen = Screen.overview
var chosen_allergen: Allergen? = none

// An allergen isn't traced while the recipe has none of it.
pub live traced: Allergen? = match store.outcome {
  :found(findings) => findings.label.allergens.first_where(it => it == @chosen_allergen)
  :stuck(_) => none
}

pub fn show(wanted: Screen) { @screen = wanted }

pub fn trace(allergen: Allergen?) { (@chosen_allergen, @screen) = (allergen, :overview) }
