Mistakes for plant_mistakes.py. Each has a title, a file, the right code and the wrong code, and
then the commands that each have to catch it.

Each bar of a stage's balance has its own scale
site/src/views/trial.stet
- percent_of(parts[Int(matter)], whole)
+ percent_of(parts[Int(matter)], min(whole, @total))
stet test site/src/views/editor.tests

Choosing "Gains" leaves a loss as it was
site/src/views/exchanges.stet
- record(value, @amount)
+ @chosen = value
stet test site/src/views/editor.tests

An order that's too large is blamed on an ingredient
site/src/rules/plan.stet
- { fail Snag.too_large }
+ { fail Snag.not_in_recipe }
stet test site/src/views/flow_map.tests
stet prove site/src/rules/plan.stet

The map colors 3% salt as if it were less
site/src/views/flow_map.stet
- 3..=9 => :salty
+ 3..=9 => :salted
stet test site/src/views/overview.tests

The salt in the liquid is shown as the salt in the whole
site/src/views/salt.stet
- {salt.percent_of_liquid}
+ {salt.percent}
stet test site/src/views/overview.tests

The target's band is as wide as its upper end
site/src/views/salt.stet
- @most.units - @least.units
+ @most.units
stet test site/src/views/overview.tests

The target's band starts at its upper end
site/src/views/salt.stet
- percent_of(@least.units,
+ percent_of(@most.units,
stet test site/src/views/overview.tests

A drained allergen is dropped two brackets deep
site/src/rules/label.stet
- listed = portions.filter(it => it.is_left() or carriers.has(it.ingredient))
+ listed = portions.filter(it => it.is_left() or (carriers.has(it.ingredient) and it.within.size < 2))
stet test site/src/rules/label.tests
stet prove site/src/rules/label.stet

Inner brackets go from lightest to heaviest
site/src/rules/bracketed.stet
- item => -item.weight
+ item => if depth < 2 { -item.weight } else { item.weight }
stet test site/src/rules/label.tests
stet prove site/src/rules/bracketed.stet

A delivery loses its tenths of a kilogram
site/src/rules/plan.stet
- { @delivered.units * 100 }
+ { @delivered.units / 10 * 1000 }
stet test site/src/rules/plan.tests
stet prove site/src/rules/plan.stet

A batch treats every nested stage as food
site/src/rules/batch.stet
- role: line.role,
+ role: if line.stage_id() is none { line.role } else { :food },
stet test site/src/rules/batch.tests
stet prove site/src/rules/batch.stet

A trail treats every nested stage as food
site/src/rules/tracing.stet
- role: line.role }
+ role: if line.stage_id() is none { line.role } else { :food } }
stet test site/src/rules/tracing.tests
stet prove site/src/rules/tracing.stet

A batch names each line after the stage that it goes into
site/src/rules/batch.stet
- name: line.name(),
+ name: stage.name,
stet test site/src/rules/batch.tests
stet prove site/src/rules/batch.stet

The label goes by what went in
site/src/rules/label.stet
- left = follow(product, pantry).kept
+ left = follow(product, pantry).going_in
stet test site/src/rules
stet prove site/src/rules/label.stet

The flattened list leaves out the water and the salt
site/src/rules/label.stet
- flatten(portions, listed)
+ flatten(left.solids, listed)
stet test site/src/rules/label.tests
stet prove site/src/rules/label.stet

Milk is printed as egg
site/src/rules/pantry.stet
- | "milk"
+ | "egg"
stet test site/src/rules/pantry.tests

Only five allergens are printed
site/src/rules/pantry.stet
- allergens.map(
+ allergens[..min(5, allergens.size)].map(
stet test site/src/rules/pantry.tests

A lone allergen has no warning
site/src/views/label_draft.stet
- if @allergens.is_empty() { "" }
+ if @allergens.size <= 1 { "" }
stet test site/src/views/label_draft.tests

A stage is in bold if it's named like an allergen's carrier
site/src/views/label_draft.stet
- if piece.is_ingredient and not
+ if not
stet test site/src/views/label_draft.tests

A trail names its last draining, and not its first
site/src/views/trails.stet
- first_where
+ last_where
stet test site/src/views/label_draft.tests

The editor doesn't mark a bath's allergens
site/src/views/lines.stet
- store.current.pantry))
+ store.current.pantry).filter(_ => line.role == :food))
stet test site/src/views/editor.tests

A change of name doesn't reach the baths
site/src/rules/recipe.stet
- if name == from {
+ if name == from and line.role == :food {
stet test site/src/rules/book.tests

The pantry isn't kept in order
site/src/rules/book.stet
- ordering_key(it.name))
+ ordering_key(it.name).size)
stet test site/src/rules/book.tests

The CSV has its stages backward
site/src/rules/sheet.stet
- product.stages()
+ product.stages().reversed()
stet test site/src/rules/sheet.tests

The CSV gives every stage the last one's weights
site/src/rules/sheet.stet
- made.step(stage.id)
+ made.step(product.id)
stet test site/src/rules/sheet.tests

The CSV leaves out a line that rounds to nothing
site/src/rules/sheet.stet
- for input in step.inputs {
+ for input in step.inputs.filter(it => it.grams > 0) {
stet test site/src/rules/sheet.tests

The stores leave out what's under a kilogram
site/src/views/batch_sheet.stet
- sheet.pull_list(made)
+ sheet.pull_list(made).filter(it => it.weight >= 1000)
stet test site/src/views/batch_sheet.tests

The saltiness counts the last stage's bath
site/src/rules/findings.stet
- book.pantry).kept)
+ book.pantry).going_in)
stet test site/src/rules/findings.tests

A delivery can be of anything in the pantry
site/src/views/plan_bar.stet
- or store.current.product.uses(name)
+ or true
stet test site/src/views/plan_bar.tests

A limit is rounded up
site/src/views/words.stet
- micrograms / micrograms_per_tenth
+ micrograms.ceil_div(micrograms_per_tenth)
stet test site/src/views/words.stet

A bath's limit is in the wrong unit
site/src/views/words.stet
- {limit(held)} that its bath
+ {trial_grams(held)} that its bath
stet test site/src/views/words.stet

A file's stage ids can be of any size
site/src/rules/book.stet
- u32.of(stage.id) is none or not
+ not
stet test site/src/rules/book_file.tests

A bath can take the place of the stage that it's in
site/src/rules/nesting.stet
- it.role == :food
+ it.stage_id() is not none
stet test site/src/rules/nesting.tests

Adding a stage after an empty one panics
site/src/rules/nesting.stet
- else starting_grams
+ else panic("it keeps something")
stet test site/src/rules/nesting.tests

A file may lack the allergens of an ingredient
site/src/rules/book_file.stet
- if not lacking.is_empty() {
+ if lacking.size > 1 {
stet test site/src/rules/book_file.tests

A product that has a name takes its last stage's when it's opened
site/src/rules/book_file.stet
- if not written.at("name").has_value() {
+ if not written.at("title").has_value() {
stet test site/src/rules/book_file.tests

A bath that rounds to nothing isn't warned of
site/src/rules/sheet.stet
- input => input.grams == 0
+ input => input.grams == 0 and input.role == :food
stet test site/src/rules/sheet.tests
stet prove site/src/rules/sheet.stet

Discarding one unreadable save discards them all
site/src/store.stet
- if Storage.get(:local, key) != text {
+ if Storage.get(:local, key) is none and text.is_empty() {
stet test site/src/store.tests --only spares

A line's grams are said to start from 0
site/src/views/lines.stet
- numbers.takes_weight
+ numbers.takes_weight_or_zero
stet test site/src/views/numbers.tests --only refuses

A reading leaves out the salt in the trimmings
site/src/rules/measuring.stet
- untrimmed(stage) / hundredths_in_whole * reading.units
+ stage.kept() * 10 * reading.units
stet test site/src/rules/measuring.tests
stet prove site/src/rules/measuring.stet

Salt moves although the stage already shows its reading
site/src/rules/measuring.stet
- if water < 0 or solids < 0 {
+ if water < 0 or solids < 0 or salt > 0 {
stet test site/src/rules/measuring.tests

The water is rounded by itself, and doesn't make up the weight
site/src/rules/measuring.stet
- nearest_tenth(@water + @salt) - nearest_tenth(@salt)
+ nearest_tenth(@water)
stet test site/src/rules/measuring.tests

A switch may spoil a later stage
site/src/rules/switching.stet
- if later != earlier[at] and
+ if later.id == id and
stet test site/src/rules/switching.tests

A correction takes the heavier weight on a tie
site/src/rules/correction.stet
- if @excess(weight).is_nearer_zero_than(@excess(ideal))
+ if not @excess(ideal).is_nearer_zero_than(@excess(weight))
stet test site/src/rules/correction.tests

A correction changes that line of every stage
site/src/rules/correction.stet
- stage.id == spot.stage_id and at == spot.at
+ at == spot.at
stet test site/src/rules/correction.tests
stet prove site/src/rules/correction.stet

A weight is called measured on the batch sheet, though it has no reading
site/src/views/batch_sheet.stet
- stage.reading() is not none
+ stage.measured is not none
stet test site/src/views/batch_sheet.tests

Two spellings of one label name are listed apart
site/src/rules/printed_names.stet
- get_or_insert(matching_key(as_wanted), as_wanted)
+ get_or_insert(as_wanted, as_wanted)
stet test site/src/rules/label.tests
stet prove site/src/rules/printed_names.stet

A drained allergen's label name is left off the flattened list
site/src/rules/printed_names.stet
- name: names[it.name] }))
+ name: names[it.name] })).filter(it => it.weight > 0 or names.has(it.name))
stet test site/src/rules/printed_names.tests --only both
stet prove site/src/rules/printed_names.stet

A file's blank label name is printed
site/src/rules/printed_names.stet
- tidy_or_none(given) else ingredient.name
+ tidy_or_none(given) else given
stet test site/src/rules/label.tests

A shared label name has only its heaviest ingredient's allergens
site/src/rules/label.stet
- sharing.flat_map(
+ sharing.first_items(1).flat_map(
stet test site/src/rules/label.tests
stet prove site/src/rules/label.stet

Editing an ingredient clears its label name
site/src/views/ingredient_form.stet
- original?.label_name else ""
+ ""
stet test site/src/views/label_draft.tests --only outlasts

Only an ingredient that loses all its allergens is warned of
site/src/rules/lost_allergens.stet
- if not allergens.is_empty() {
+ if not allergens.is_empty() and allergens == ours.allergens {
stet test site/src/rules/lost_allergens.tests
stet prove site/src/rules/lost_allergens.stet

A recipe is opened although another tab has added an allergen since the question
site/src/views/masthead.stet
- if losses == allergens_lost(
+ if losses.size <= 99 or losses == allergens_lost(
stet test site/src/views/masthead.tests --only again

A saved pantry with two spellings of a name no longer opens
site/src/rules/names.stet
- seen.add(saved_key(
+ seen.add(matching_key(
stet test site/src/rules/names.tests --only saved

The note leaves out what shares a listed ingredient's name
site/src/rules/label.stet
- filter(name => not listed.has(name))
+ filter(name => not listed.has(name) and not listed.values().has(name))
stet test site/src/rules/label.tests --only note
stet prove site/src/rules/label.stet

A shared bracket is spelled as the lightest stage has it
site/src/rules/printed_names.stet
- stage => -weights[stage]
+ stage => weights[stage]
stet test site/src/rules/printed_names.tests --only spelled
