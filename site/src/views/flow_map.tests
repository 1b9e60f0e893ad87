import test_tabs { css }
import ../rules/book { Book }
import ../rules/fixtures { nested, salted, shelf }
import ../rules/nesting
import ../rules/plan { Plan }
import ./steps { showing }

with test_tabs

test "a ribbon is drawn as thick as its weight, in the color of its saltiness" {
  // 150 g go in, so a gram is a pixel.
  tab = showing(Book { product: salted(), shelf, plan: Plan { packs: 1, pack_grams: 60 } })
  expect tab.attribute(css("path.tone-fresh"), "d")
    == "M200 9.5 C300 9.5 300 31 400 31 v75 C300 106 300 84.5 200 84.5 Z"
  expect tab.attribute(css("path.tone-salted"), "d")
    == "M400 31 C455 31 455 31 510 31 v60 C455 91 455 91 400 91 Z"
  expect tab.attribute(css("path.tone-spill"), "d") == "M400 91 q73 0 73 96 h-64 q0 -6 -9 -6 Z"
  expect tab.count(css("path.tone-bath")) == 2
}

test "an order that's too large has no map, and says why" {
  plan = Plan { packs: 1_000_000, pack_grams: 1_000_000 }
  tab = showing(Book { product: salted(), shelf, plan })
  expect tab.has_text(css(".alert"), "over a million tonnes") and tab.count(css(".map")) == 0
}

test "a recipe of a hundred stages is scaled to the largest delivery" {
  var large = Book.sample()
  for _ in 0..11 {
    large.product.lines.push(nested(nesting.duplicate(large.product, Book.sample().product), 1000))
  }

  tab = showing(Book { ..large, plan: Plan { basis: :delivery, delivered: 1_000_000 } })
  expect tab.count(css(".map .stage")) == 108
  expect tab.is_visible("Napa cabbage: 1,000,000.000 kg")
}
