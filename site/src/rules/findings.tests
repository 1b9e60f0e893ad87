import ./fixtures { salted, small_pantry }

test "the saltiness is that of what's kept, when the last stage drains" {
  // It keeps 20 g of salt in 800 g, where 100 g in 2,000 g went in.
  :found(found) =
    work_out(Book { product: salted(), pantry: small_pantry }) else panic("it's a possible recipe")
  expect found.salt.percent == 2.5
}
