// Spells names at random, in ways that the page should take to be the same name.
import random
import ./fixtures { small_pantry }
import ./model
import ./pantry { Ingredient }

// The same name, often with other capitals, and with spaces put in or left out anywhere.
pub fn respelled(name: Str, edit rng: random.Rng) -> Text {
  if rng.below(3) == 0 { return name }

  var spelling = ""
  for letter in name.replace(" ", "").chars {
    spelling.add(if rng.below(4) == 0 { "{letter}".upper_ascii() } else { "{letter}" })
    spelling.add(model.spaces.get(rng.below(4 * model.spaces.size)) else "")
  }

  spelling
}

// These clash with each other, with the pantry's names and with a stage's, in several spellings.
const label_names: List<Text> = [
  "sauce", "Sauce", "salt", "WATER", "soy sauce", "stage 0", " ", "고춧가루",
]

// The small pantry, with label names for most of its ingredients.
pub fn labeled_from(seed: u32) -> List<Ingredient> {
  var rng = random.new(Int(seed) + 1)
  small_pantry.map(it => Ingredient {
    ..it,
    label_name: label_names.get(rng.below(11)).map(name => respelled(name, edit rng)),
  })
}
