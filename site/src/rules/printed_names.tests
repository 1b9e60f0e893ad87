import random
import ./book { Book }
import ./bracketed { places }
import ./findings
import ./fixtures { small_pantry }
import ./label
import ./model
import ./nesting
import ./random_names { labeled_from, respelled }
import ./random_recipes { product_from }

test "with label names, both lists have the model's names, weights and allergens" (seed: u32) {
  (product, labeled) = (product_from(seed), labeled_from(seed))
  cells = model.one_gram(:stage(product)).filter(it => it.grams > 0.0 or model.is_carrier(it.name))
  drafted = label.draft(product, labeled)
  whole = F64(drafted.flattened.sum(it => it.weight))

  expect drafted.flattened.is_sorted_by(it => -it.weight)
  expect drafted.flattened.map(it => model.letters_of(it.name)).sorted()
    == Set.of(cells.map(it => model.reads_as(it, labeled))).keys().sorted()
  for entry in drafted.flattened {
    its = cells.filter(it => model.reads_as(it, labeled) == model.letters_of(entry.name))
    expect (F64(entry.weight) / whole - model.total(its, _ => true)).abs() < 0.000_001
    expect Set.of(drafted.allergens_under(entry.name, labeled))
      == Set.of(its.flat_map(it => ingredient_named(small_pantry, it.name).allergens))
  }

  listed = places(drafted.bracketed, "")
  expect listed.map(it => model.letters_of(it.0)).sorted()
    == Set.of(cells.map(it => model.letters_of(it.brackets) + model.reads_as(it, labeled)))
      .keys()
      .sorted()
  for (place, weight) in listed {
    share = model.total(
      cells,
      it => model.letters_of(it.brackets) + model.reads_as(it, labeled) == model.letters_of(place),
    )
    expect (F64(weight) / whole - share).abs() < 0.000_001
  }
}

test "however its stages are spelled, a label has the same brackets, in the heaviest spelling" (
  seed: u32,
) {
  plain = product_from(seed)
  var product = copy plain, rng = random.new(seed)
  for stage in plain.stages() {
    name = respelled(stage.name, edit rng)
    nesting.change_stage(edit product, stage.id, it => it.name = name)
  }

  listed = places(label.draft(product, small_pantry).bracketed, "")
  expect listed.map(it => (model.letters_of(it.0), it.1))
    == places(label.draft(plain, small_pantry).bracketed, "")
      .map(it => (model.letters_of(it.0), it.1))

  var shares = Map<Text, F64>()
  for cell in model.one_gram(:stage(product)) {
    for name in cell.brackets.split('/') { shares.get_or_insert(name, 0.0) += cell.grams }
  }

  headings = listed.flat_map(it => it.0.split('/').list().reversed()[1..].map(name => "{name}"))
  for heading in headings {
    share = shares.get(heading) else panic("no stage is called {heading}")
    for name, other in shares {
      if model.letters_of(name) == model.letters_of(heading) {
        expect share > other - 0.000_001 and (name == heading or not headings.has(name))
      }
    }
  }
}

test "label names change no batch, saltiness or declared allergen" (seed: u32) {
  product = product_from(seed)
  (:found(plain), :found(named)) = (
    findings.work_out(Book { product, pantry: small_pantry }),
    findings.work_out(Book { product, pantry: labeled_from(seed) }),
  ) else panic("every stage is a possible one")
  expect named.batch == plain.batch and named.salt == plain.salt
  expect named.label.allergens == plain.label.allergens
}
