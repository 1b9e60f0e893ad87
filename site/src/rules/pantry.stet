// The ingredients that the plant buys in.
import json { Json }
import ./shares { Percent }

// The first nineteen are those that a Korean label declares. The rest are asked for abroad.
pub table Allergen | label: Str {
  egg              | "egg"
  milk             | "milk"
  buckwheat        | "buckwheat"
  peanut           | "peanut"
  soy              | "soy"
  wheat            | "wheat"
  mackerel         | "mackerel"
  crab             | "crab"
  shrimp           | "shrimp"
  pork             | "pork"
  peach            | "peach"
  tomato           | "tomato"
  sulfites         | "sulfites"
  walnut           | "walnut"
  chicken          | "chicken"
  beef             | "beef"
  squid            | "squid"
  shellfish        | "shellfish"
  pine_nut         | "pine nut"
  fish             | "fish"
  sesame           | "sesame"
  tree_nuts        | "tree nuts"
  barley           | "barley"
  celery           | "celery"
  mustard          | "mustard"
  lupin            | "lupin"
}

// Whatever isn't water or salt counts as solids.
pub data Ingredient {
  name: Text,
  // What the pack calls it, in place of the name that the plant knows it by.
  label_name: Text? = none,
  water: Percent,
  salt: Percent,
  allergens: List<Allergen> = [],
} where water + salt <= 100

pub Ingredient is Json

pub fn look_up(pantry: [Ingredient], name: Str) -> Ingredient? {
  pantry.first_where(ingredient => ingredient.name == name)
}

// For a name that a recipe uses, which a Book always has in its pantry.
pub fn ingredient_named(pantry: [Ingredient], name: Str) -> Ingredient {
  look_up(pantry, name) else panic("{name} isn't in the pantry")
}

pub spec fn carries(pantry: [Ingredient], name: Str, allergen: Allergen) -> Bool {
  any ingredient in pantry {
    ingredient.name == name and ingredient.allergens.has(allergen)
  }
}

pub fn allergens_of(pantry: [Ingredient], name: Str) -> List<Allergen> {
  claim every allergen: Allergen { result.has(allergen) == carries(pantry, name, allergen) }

  pantry.filter(ingredient => ingredient.name == name).flat_map(ingredient => ingredient.allergens)
}

pub fn list_allergens(allergens: [Allergen]) -> Text {
  allergens.map(it => "{it.label}").join(", ")
}
