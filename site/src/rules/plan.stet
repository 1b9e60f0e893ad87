// How much to make: enough for an order, or as much as a delivery allows.
import json { Json }
import ./batch { Batch, outgrows_the_limit, purchases_of, uses_up }
import ./recipe { Stage, Tenths, goes_into, has_yields }

pub type Basis = order | delivery
pub type Packs = Int where 1 <= it <= 1_000_000
pub type PackGrams = Int where 1 <= it <= 1_000_000
pub type Kilograms = Tenths where 0.1 <= it <= 1_000_000

pub data Plan {
  basis: Basis = :order,
  packs: Packs = 2000,
  pack_grams: PackGrams = 500,
  ingredient: Text = "Napa cabbage",
  delivered: Kilograms = 1500,
}

pub Plan is Json

pub type Snag = too_large | not_in_recipe

pub fn Plan.delivered_grams(self) -> Int { @delivered.units * 100 }

pub fn Plan.scale(self, product: Stage) -> Batch fails Snag {
  // A kilogram is 1,000 grams, and a delivery is entered in tenths of one.
  spec in_store = @delivered.units * 1000 / 10
  claim if succeeds { result.is_of(product) }
  claim if succeeds and @basis == :order { result.finished == @packs * @pack_grams }
  claim if @basis == :order and fails {
    fails :too_large and batch.for_order(product, @packs * @pack_grams) fails _
  }

  // The delivery is enough for the batch, and wouldn't be for one gram more.
  claim if succeeds and @basis == :delivery {
    purchases_of(result.steps, @ingredient) <= in_store
      and uses_up(product, result.finished, @ingredient, in_store)
  }

  claim if @basis == :delivery and has_yields(product) {
    (fails :not_in_recipe) == not goes_into(@ingredient, product)
  }

  claim if @basis == :delivery and fails :too_large {
    outgrows_the_limit(product, @ingredient, in_store)
  }

  match @basis {
    :order => batch.for_order(product, @packs * @pack_grams) catch _ { fail Snag.too_large }
    :delivery => {
      made = batch.for_delivery(product, @ingredient, @delivered_grams()) catch _ {
        fail Snag.too_large
      }

      made else fail Snag.not_in_recipe
    }
  }
}
