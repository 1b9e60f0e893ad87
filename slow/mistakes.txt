Mistakes for plant_mistakes.py. Each has a title, a file, the right code and the wrong code, and
then the commands that each have to catch it.

Each bar of a stage's balance has its own scale
site/src/views/trial.stet
- percent_of(parts[Int(matter)], whole)
+ percent_of(parts[Int(matter)], min(whole, @total))
stet test site/src/views/editor.tests

Choosing "Gains" leaves a loss as it was
site/src/views/exchanges.stet
- record(value, @amount)
+ @chosen = value
stet test site/src/views/editor.tests

An order that's too large is blamed on an ingredient
site/src/rules/plan.stet
- fail Snag.too_large
+ fail Snag.not_in_recipe
stet test site/src/views/flow_map.tests
stet prove site/src/rules/plan.stet

The map colors 3% salt as if it were less
site/src/views/flow_map.stet
- 3..=9 => :salty
+ 3..=9 => :salted
stet test site/src/views/overview.tests

The salt in the liquid is shown as the salt in the whole
site/src/views/salt.stet
- {salt.percent_of_liquid}
+ {salt.percent}
stet test site/src/views/overview.tests

The target's band is as wide as its upper end
site/src/views/salt.stet
- @most.units - @least.units
+ @most.units
stet test site/src/views/overview.tests

The target's band starts at its upper end
site/src/views/salt.stet
- percent_of(@least.units,
+ percent_of(@most.units,
stet test site/src/views/overview.tests

A drained allergen is dropped two brackets deep
site/src/rules/bracketed.stet
- always_listed.has(it.ingredient)))
+ (always_listed.has(it.ingredient) and it.within.size < 2)))
stet test site/src/rules/label.tests
stet prove site/src/rules/bracketed.stet

Inner brackets go from lightest to heaviest
site/src/rules/bracketed.stet
- item => -item.weight
+ item => if depth < 2 { -item.weight } else { item.weight }
stet test site/src/rules/label.tests
stet prove site/src/rules/bracketed.stet

A delivery loses its tenths of a kilogram
site/src/rules/plan.stet
- { @delivered.units * 100 }
+ { @delivered.units / 10 * 1000 }
stet test site/src/rules/plan.tests
stet prove site/src/rules/plan.stet

A batch treats every nested stage as food
site/src/rules/batch.stet
- role: line.role,
+ role: if line.stage_id() is none { line.role } else { :food },
stet test site/src/rules/batch.tests
stet prove site/src/rules/batch.stet

A trail treats every nested stage as food
site/src/rules/tracing.stet
- role: line.role }
+ role: if line.stage_id() is none { line.role } else { :food } }
stet test site/src/rules/tracing.tests
stet prove site/src/rules/tracing.stet

A batch names each line after the stage that it goes into
site/src/rules/batch.stet
- name: line.name(),
+ name: stage.name,
stet test site/src/rules/batch.tests
stet prove site/src/rules/batch.stet

The label goes by what went in
site/src/rules/label.stet
- left = follow(product, shelf).kept
+ left = follow(product, shelf).going_in
stet test site/src/rules
stet prove site/src/rules/label.stet

The flattened list leaves out the water and the salt
site/src/rules/label.stet
- flatten(portions, carriers)
+ flatten(left.solids, carriers)
stet test site/src/rules/label.tests
stet prove site/src/rules/label.stet

Milk is printed as egg
site/src/rules/pantry.stet
- | "milk"
+ | "egg"
stet test site/src/rules/pantry.tests

Only five allergens are printed
site/src/rules/pantry.stet
- allergens.map(
+ allergens[..min(5, allergens.size)].map(
stet test site/src/rules/pantry.tests

A lone allergen has no warning
site/src/views/label_draft.stet
- if allergens.is_empty() { "" }
+ if allergens.size <= 1 { "" }
stet test site/src/views/label_draft.tests

A stage is in bold if it's named like an allergen's carrier
site/src/views/label_draft.stet
- if piece.is_ingredient and not
+ if not
stet test site/src/views/label_draft.tests

A trail names its last draining, and not its first
site/src/views/trails.stet
- first_where
+ last_where
stet test site/src/views/label_draft.tests

The editor doesn't mark a bath's allergens
site/src/views/lines.stet
- store.current.shelf))
+ store.current.shelf).filter(_ => line.role == :food))
stet test site/src/views/editor.tests

A change of name doesn't reach the baths
site/src/rules/stocking.stet
- if name == from {
+ if name == from and line.role == :food {
stet test site/src/rules/stocking.tests

The pantry isn't kept in order
site/src/rules/stocking.stet
- name_key(it.name))
+ name_key(it.name).size)
stet test site/src/rules/stocking.tests
