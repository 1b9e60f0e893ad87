import random
import ./book { Book }
import ./book_file { from_text, to_text }
import ./fixtures { food, small_pantry }
import ./label
import ./pantry { Ingredient }
import ./random_names { respelled }
import ./recipe { Stage }

test "no character that can't be seen makes a new name, wherever it's entered" {
  unseen = (unicode.property_ranges("Default_Ignorable_Code_Point") else panic("it's a property"))
  for ends in unseen.chunks(2) {
    for code in ends[0]..=ends[1] {
      mark = Char(code)
      expect tidy("{mark}Sea {mark} sa{mark}lt{mark}") == "Sea salt"
      expect tidy("천일{mark}염") == "천일염" and tidy("{mark}") == ""
    }
  }
}

test "names are the same whatever their capitals or spaces, but not their accents" {
  expect matching_key(each("SEA SALT", "Seasalt", " sea\u{200b} salt")) == matching_key("Sea salt")
  expect matching_key("Purée") != matching_key("Puree")
}

expect forbidden_repeat(["Sea salt", "Seasalt", "Sea salt\u{200b}"]) is none
expect forbidden_repeat(["Sea salt", "Sugar", "sea  SALT"]) == "sea  SALT"

test "an edit may respell a name, but can't add a spelling" {
  saved: List<Text> = ["Sea salt", "Seasalt", "Sugar"]
  expect added_repeat(saved, saved) is none and added_repeat(saved, saved[1..]) is none
  expect added_repeat(saved, ["Sea salt", "Se asalt", "Sugar"]) is none
  expect added_repeat(saved, ["Sea salt", "Seasalt", "Se asalt"]) == "Sea salt"
  expect added_repeat(saved, saved + ["Su gar"]) == "Sugar"
}

expect is_blank("") and is_blank(" \u{3000}\u{feff}") and not is_blank("\u{200b}")

test "a saved pantry may spell one name in two ways, and its label lists them as one" (seed: u32) {
  var rng = random.new(seed)
  name = small_pantry[rng.below(small_pantry.size)].name
  twin = Ingredient { name: respelled(name, edit rng), water: 0, salt: 0 }
  if twin.name == name { return }

  product = Stage { id: 1, name: "mix", lines: [food(twin.name, 2), food(name, 3)] }
  book = Book { product, pantry: small_pantry + [twin] }
  expect label.draft(product, book.pantry).flattened.map(it => (it.name, it.weight))
    == [(name, 5_000_000)]

  // A file has always been refused if its two names have the same words.
  words = [name, twin.name].map(it => unicode.words(it.lower_ascii()).join(" "))
  expect (from_text(to_text(book)) == book) == (words[0] != words[1])
}
