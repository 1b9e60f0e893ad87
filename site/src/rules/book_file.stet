// Reads and writes a book as text, for a download and for what the browser saves.
import json
import ./book { Book, max_levels }

pub type BadFile = damaged | lacks_allergens(ingredients: List<Text>)

// An unknown field is refused, since a misspelled one would otherwise read as its default.
pub fn parse(text: Str) -> Book fails BadFile {
  {
    written = json.parse(text)
    lacking = without_allergens(written.at("shelf"))
    if not lacking.is_empty() { fail BadFile.lacks_allergens(lacking) }

    var book = json.decode_strict<Book>(text)
    if not written.at("name").has_value() { book.name = book.product.name }
    if book.flaw() is none { book } else { fail BadFile.damaged }
  } catch json.Error(_) {
    fail BadFile.damaged
  }
}

// The page has always written each ingredient's "allergens". A file that lacks one has been edited,
// and reading that as none could take an allergen off the label.
fn without_allergens(pantry: json.Node) -> List<Text> {
  pantry.items()
    .list()
    .filter(it => not it.at("allergens").has_value())
    .map(it => it.at("name").text())
}

pub fn from_text(text: Str) -> Book? {
  some(parse(text)) catch _ { none }
}

pub fn to_text(book: Book) -> Text {
  json.encode_deep(book) catch _ { panic("a book has at most {max_levels} levels") }
}
