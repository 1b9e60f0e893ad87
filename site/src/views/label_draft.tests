import test_tabs { css, open_tab }
import ../rules/book { Book }
import ../rules/fixtures { bath, food, nested, shelf }
import ../rules/recipe { Line, Stage }
import ./steps { showing }

const in_brackets =
  "Ingredients: Salted cabbage (Napa cabbage, Sea salt), Seasoning paste (Radish, "
    + "Rice porridge [Water, Glutinous rice flour], Red pepper powder, "
    + "Kelp stock [Water, Dried kelp, Dried anchovy, Dried mussel], Fish sauce [Anchovy, Sea salt], "
    + "Onion, Garlic, Spring onion, Salted shrimp, Sugar, Ginger, Sea salt, Soy sauce)."

// In 10 kg, the salts are 110 g, 61 g and 20 g. Apart, each would follow the 120 g of shrimp.
const in_one_list = "Ingredients: Napa cabbage, Radish, Water, Red pepper powder, Onion, Sea salt, "
  + "Garlic, Spring onion, Anchovy, Salted shrimp, Sugar, Glutinous rice flour, Ginger, Soy sauce, "
  + "Dried kelp, Dried anchovy, Dried mussel."

test "both lists are in weight order, and can be copied with their allergens" with test_tabs {
  tab = open_tab("/")
  tab.click("Label")
  expect tab.texts(css(".ingredients")) == [in_brackets, in_one_list]
  expect tab.texts(css(".ingredients b"))[..5]
    == ["Dried anchovy", "Dried mussel", "Anchovy", "Salted shrimp", "Soy sauce"]

  // The water is 401.6 g from the porridge, whose flour shares in the steam, and 345.9 g of stock.
  expect tab.texts(css(".weights td"))[..9]
    == ["Napa cabbage", "", "68.90%", "Radish", "", "7.91%", "Water", "", "7.48%"]

  tab.click("Copy the flattened list")
  expect tab.copied() == "{in_one_list}\nContains: soy, wheat, shrimp, shellfish, fish."
}

test "each allergen is traced to every source, and on the map" with test_tabs {
  tab = open_tab("/")
  tab.click("Label")
  expect tab.texts(css(".allergen:last-child li > *")) == [
    "Dried anchovy → Kelp stock → Seasoning paste → Baechu kimchi",
    "Drained off at Kelp stock, and still declared.",
    "Anchovy → Fish sauce → Seasoning paste → Baechu kimchi",
  ]

  tab.click("Show shrimp on the map")
  expect tab.texts(css(".node:not(.faded) b"))
    == ["Salted shrimp", "Seasoning paste", "Baechu kimchi"]
}

test "a lone allergen is declared, though it's drained off twice" with test_tabs {
  // The stage is named like an ingredient that has allergens, but that one doesn't go in.
  broth = Stage { id: 2, name: "soy sauce", lines: [food("water", 9), bath("fish sauce", 1)] }
  lines: List<Line> = [food("cabbage", 10), Line { ..nested(broth, 5), role: :bath }]
  tab = showing(Book { product: Stage { id: 1, name: "pickle", lines }, shelf })
  tab.click("Label")
  expect tab.texts(css(".contains")) == ["Contains: fish.", "Contains: fish."]
  expect tab.texts(css(".ingredients b")) == ["fish sauce", "fish sauce"]
  expect tab.texts(css(".trails small")) == ["Drained off at soy sauce, and still declared."]

  tab.click("Copy the bracketed list")
  expect tab.copied() == "Ingredients: cabbage, soy sauce (fish sauce).\nContains: fish."
}

expect [0, 4, 5].map(weight => share_text(weight, 100_000)) == ["trace", "under 0.01%", "0.01%"]
