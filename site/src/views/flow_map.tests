import test_tabs { BrowserTab, css, open_tab }
import ../rules/book { Book, max_levels }
import ../rules/fixtures { food, nested, salted, small_pantry }
import ../rules/nesting
import ../rules/pantry { Ingredient }
import ../rules/plan { Plan }
import ../rules/recipe { Stage }
import ./steps { print_on_a4, showing }

with test_tabs

test "a ribbon is drawn as thick as its weight, in the color of its saltiness" {
  // 150 g go in, so a gram is a pixel.
  tab = showing(Book {
    product: salted(),
    pantry: small_pantry,
    plan: Plan { packs: 1, pack_grams: 60 },
  })

  expect tab.attribute(css("path.tone-fresh"), "d")
    == "M200 9.5 C300 9.5 300 31 400 31 v75 C300 106 300 84.5 200 84.5 Z"
  expect tab.attribute(css("path.tone-salted"), "d")
    == "M400 31 C455 31 455 31 510 31 v60 C455 91 455 91 400 91 Z"
  expect tab.attribute(css("path.tone-spill"), "d") == "M400 91 q73 0 73 96 h-64 q0 -6 -9 -6 Z"
  expect tab.count(css("path.tone-bath")) == 2
}

test "an order that's too large has no map, and says why" {
  plan = Plan { packs: 1_000_000, pack_grams: 1_000_000 }
  tab = showing(Book { product: salted(), pantry: small_pantry, plan })
  expect tab.has_text(css(".alert"), "over a million tonnes") and tab.count(css(".map")) == 0
}

test "a recipe of a hundred stages is scaled to the largest delivery" {
  var large = Book.sample()
  for _ in 0..11 {
    large.product.lines.push(nested(nesting.duplicate(large.product, Book.sample().product), 1000))
  }

  tab = showing(Book { ..large, plan: Plan { basis: :delivery, delivered: 1_000_000 } })
  expect tab.count(css(".map .stage")) == 108
  expect tab.is_visible("Napa cabbage: 1,000,000.000 kg")
}

fn expect_whole_map_on_paper(tab: BrowserTab) {
  print_on_a4(tab)
  card = tab.bounding_box(css(".card:has(.map)"))
  expect not tab.overflows_horizontally(css("html"))
  expect tab.bounding_box(css(".map svg")).width >= 0.9 * card.width
  for part in tab.bounding_boxes(css(".map :is(svg, b, span)")) {
    expect card.x <= part.x and part.x + part.width <= card.x + card.width
    expect card.y <= part.y and part.y + part.height <= card.y + card.height
  }
}

test "the printed map has all of the sample, from the cabbage to the kimchi" {
  tab = open_tab("/")
  expect_whole_map_on_paper(tab)
  names = tab.texts(css(".map b"))
  expect names.size == 32 and names[0] == "Napa cabbage" and names.last() == "Baechu kimchi"
}

test "a map of any depth is printed whole, and no name loses more than it does on a screen" {
  name = each("Stage", "W".repeat(80))
  var product = Stage { id: 1, name, lines: [food(name, 1000)] }
  for id in 2..=each(1, 3, 4, 8, max_levels) {
    product = Stage { id, name, lines: [nested(product, 500), food("salt", 500)] }
  }

  // The longest weight that's shown is nearly a million tonnes, to the right of the last stage.
  product.waste = 999
  plan = Plan { packs: 999_999, pack_grams: 999 }
  tab = showing(Book {
    product,
    pantry: small_pantry + [Ingredient { name, water: 90, salt: 0 }],
    plan,
  })

  on_screen = tab.bounding_boxes(css(".map b"))
  expect not on_screen.is_empty()
  expect_whole_map_on_paper(tab)
  for at, part in tab.bounding_boxes(css(".map b")) {
    expect part.width / part.height >= 0.9 * on_screen[at].width / on_screen[at].height
  }
}
