// The rules for names: when two are the same, how they're ordered and how one is tidied.
import unicode

// Two names are the same if this gives the same for both, which is when they differ only in their
// capitals, their spaces or characters that can't be seen. The label, the question before a recipe
// is opened and each edit of the pantry all go by it.
pub fn matching_key(name: Str) -> Text { unicode.name_key(tidy(name).replace(" ", "")) }

// A saved pantry gets a looser rule, which tells "Sea salt" from "Seasalt". The page once took
// both, so people have saves and files that hold both. Making this stricter would stop those from
// opening.
fn saved_key(name: Str) -> Text { unicode.name_key(single_spaced(name)) }

// The first name that repeats one before it, even by the looser rule. No pantry may have one.
pub fn forbidden_repeat(names: [Text]) -> Text? {
  var seen = Set<Text>()
  for name in names {
    if not seen.add(saved_key(name)) { return name }
  }

  none
}

// The name in `earlier` that an edit has repeated. A pantry that was saved with two spellings of a
// name may keep them, or respell one, but no edit may add another. An edit changes at most one
// name.
pub fn added_repeat(earlier: [Text], edited: [Text]) -> Text? {
  key = matching_key(try first_missing(edited, from: earlier))
  is_respelling = first_missing(earlier, from: edited).map(it => matching_key(it)) == key
  if is_respelling { none } else { earlier.first_where(it => matching_key(it) == key) }
}

fn first_missing(names: [Text], from: [Text]) -> Text? {
  present = Set.of(from)
  names.first_where(name => not present.has(name))
}

// Orders names word by word, in the pantry and in a search, so "Fish sauce" is before "Fishcake".
// It doesn't decide whether two names are the same.
pub fn ordering_key(name: Str) -> Text { unicode.name_key(single_spaced(name)) }

// A name as it's entered. A pasted one can hold characters that can't be seen, which would make two
// ingredients of what reads as one.
pub fn tidy(name: Str) -> Text {
  single_spaced(unicode.split_where(name, unicode.is_default_ignorable).join(""))
}

// The same, for a name that may be left blank.
pub fn tidy_or_none(name: Str) -> Text? {
  tidied = tidy(name)
  if is_blank(tidied) { none } else { tidied }
}

// It doesn't tidy the name, since a saved book may have one that's only invisible characters.
pub fn is_blank(name: Str) -> Bool { unicode.trim(name).is_empty() }

fn single_spaced(name: Str) -> Text { unicode.words(name).map(word => "{word}").join(" ") }
