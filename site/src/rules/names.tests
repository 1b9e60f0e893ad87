test "no character that can't be seen makes a new name, wherever it's entered" {
  unseen = (unicode.property_ranges("Default_Ignorable_Code_Point") else panic("it's a property"))
  for ends in unseen.chunks(2) {
    for code in ends[0]..=ends[1] {
      mark = Char(code)
      expect tidy("{mark}Sea {mark} sa{mark}lt{mark}") == "Sea salt"
      expect tidy("천일{mark}염") == "천일염" and tidy("{mark}") == ""
    }
  }
}

test "names are the same whatever their capitals or spaces, but not their accents" {
  expect matching_key(each("SEA SALT", "Seasalt", " sea\u{200b} salt")) == matching_key("Sea salt")
  expect matching_key("Purée") != matching_key("Puree")
}

expect forbidden_repeat(["Sea salt", "Seasalt", "Sea salt\u{200b}"]) is none
expect forbidden_repeat(["Sea salt", "Sugar", "sea  SALT"]) == "sea  SALT"

test "an edit may respell a name, but can't add a spelling" {
  saved: List<Text> = ["Sea salt", "Seasalt", "Sugar"]
  expect added_repeat(saved, saved) is none and added_repeat(saved, saved[1..]) is none
  expect added_repeat(saved, ["Sea salt", "Se asalt", "Sugar"]) is none
  expect added_repeat(saved, ["Sea salt", "Seasalt", "Se asalt"]) == "Sea salt"
  expect added_repeat(saved, saved + ["Su gar"]) == "Sugar"
}

expect is_blank("") and is_blank(" \u{3000}\u{feff}") and not is_blank("\u{200b}")
