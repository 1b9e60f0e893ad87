test "each allergen is printed under its own name, however many there are" {
  expect list_allergens(Allergen.all)
    == Allergen.all.map(it => it.name.replace("_", " ")).join(", ")
}
