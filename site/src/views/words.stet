// How figures are written.
import ../rules/recipe { Tenths }

type Thousandths = Decimal(3)

// To the gram, and with all three places so that a column lines up.
pub fn kilograms(grams: Int) -> Text { "{Thousandths.units(grams).text().with_commas()} kg" }

// Rounded, for reading at a glance.
pub fn rough_weight(grams: Int) -> Text {
  if grams < 1000 { return "{grams} g" }

  "{Tenths.units((grams + 50) / 100).text().without_trailing_zeros().with_commas()} kg"
}

expect kilograms(1_234_500) == "1,234.500 kg" and kilograms(7) == "0.007 kg"
expect [999, 1000, 1250, 1_000_000].map(rough_weight) == ["999 g", "1 kg", "1.3 kg", "1,000 kg"]
