// How much to make: enough for an order, or as much as a delivery allows.
import json { Json }
import ./batch { Batch }
import ./recipe { Stage, Tenths }

pub type Basis = order | delivery
pub type Packs = Int where 1 <= it <= 1_000_000, "Enter from 1 to 1,000,000 packs."
pub type PackGrams = Int where 1 <= it <= 1_000_000, "Enter from 1 to 1,000,000 grams."
pub type Kilograms = Tenths where 0.1 <= it <= 1_000_000, "Enter from 0.1 to 1,000,000 kg."

pub data Plan {
  basis: Basis = :order,
  packs: Packs = 2000,
  pack_grams: PackGrams = 500,
  ingredient: Text = "Napa cabbage",
  delivered: Kilograms = 1500,
}

pub Plan is Json

pub type Snag = too_large | not_in_recipe

pub fn Plan.delivered_grams(self) -> Int { @delivered.units * 100 }

pub fn Plan.scale(self, product: Stage) -> Batch fails Snag {
  match @basis {
    :order => batch.for_order(product, @packs * @pack_grams) catch _ { fail Snag.too_large }
    :delivery =>
      batch.for_delivery(product, @ingredient, @delivered_grams()) else fail Snag.not_in_recipe
  }
}
