# Recipes Within Kimchi Recipes

A page for developing a factory's kimchi. It follows a nested recipe through salting, draining and
mixing, to a batch sheet, an estimate of its saltiness and two ingredient lists. It has no server.
It's written in Stet, whose pages are experimental, and has only been tried in Chromium.

    stet run --watch    # serves it, and needs Node 22.15 or later
    stet test           # runs the tests, some of which need Chromium
    stet prove          # proves the claims
    stet release        # writes the site to site/dist

## Using it

It opens on a sample, whose figures are plausible but made up.

- **Overview** scales the tree to an order or a delivery, and draws it. Pick an allergen to light up
  its route, or click a stage to edit it. On paper, the map shrinks to the width of the sheet.
- **Recipe** names the product, and records each stage as a trial of any size. A line is *food*,
  which stays in, or a *bath*, such as brine, which is taken out again. Then say how much water, salt
  and solids the food gains or loses, and how much is trimmed off. Or switch the stage to *measured*,
  and enter what the scale and the salt meter say. *Correct salt*, on a line of bought food, finds
  the grams that bring the finished saltiness to an aim.
- **Batch sheet** has what to weigh out at each stage, to print or to download as CSV. Each step gives
  the salt to expect in what it keeps, and says "measured" if that's a reading. The CSV has no salt.
- **Label** drafts the bracketed and flattened lists, and gives each allergen's sources. If the
  recipe uses an ingredient that isn't listed, such as an additive in a brine, a note names it and
  its stages, for you to check whether it must be declared. The note is printed, but isn't copied.
- **Pantry** has each bought ingredient's water, salt and allergens, and its label name if it has one.
  All of a row can be read in full, in a window from 360 px wide.

The browser keeps one recipe, and saves each change. That includes an entry that's still being typed
when the page is closed, except in the pantry's dialog, which waits for Save. Tabs share the recipe,
and one that has missed another's save shows it before it takes an edit. Use Download and Open to
keep other recipes.

### Opening a recipe

A file or the sample replaces the pantry too, and the question says so. It names each ingredient
that's in both pantries and would lose an allergen, with the allergens that it would lose. Replace
takes the file as it is, and Undo brings the old pantry back.

- Ingredients are matched by their pantry names, whatever their capitals or spaces. **A renamed
  ingredient isn't recognized,** so there's no warning of its allergens.
- If another tab changes what would be lost while the question is open, it's asked again.
- The untouched sample is replaced without a question.

### Label names

An ingredient's label name is what a shopper reads. Both lists and "What's left in the pack" print it
in place of the pantry name, and blank means none. All else keeps the pantry name, including the
allergens' routes. A label name changes no batch quantity, saltiness or declared allergen.

The ticket didn't say what happens when two ingredients would be printed under one name, as when two
grades of salt are both "Salt". The brief has repeats combined before they're sorted, so:

- **They're listed as one, with their weights added,** on the flattened list and within each bracket.
  That goes for a label name that's another ingredient's pantry name too.
- Names that differ only in their capitals or spaces are one name, spelled as the heaviest has it.
- The name is in bold, wherever it's printed, if any of them has an allergen. Its row in "What's left
  in the pack" has the allergens of them all.
- An ingredient that wouldn't be listed, such as rinse water or one that's only in the pantry, has no
  effect on another that shares its name. The note still names it if the recipe uses it.

### Measured stages

A measured stage takes the weight that its trial keeps after trimming, and a salt reading if there is
one. Its solids and trimming stay as entered, and trimmings are as salty as what's kept.

- The salt that moves is whatever gives the reading, and none if the stage would show that reading
  anyway. Without a reading, it's as entered. The water is whatever then gives the weight.
- The salt is shown to the nearest 0.1 g, and the water makes up the weight. The saltiness and the
  lists use both unrounded, and they're worked out again after any edit.
- If the food can't lose that much, or the bath can't give it, the stage is impossible.
- Switching to measured starts from the weight that the stage keeps. Switching back writes in the
  changes as they're shown. A switch is refused if its figures can't be worked out, don't fit their
  fields, or would make a possible stage impossible.

### Correcting the salt

The aim starts at the middle of the target, rounded up. Of the line's weights from 0.1 to 1,000,000 g
that leave every stage possible, the page offers the one whose unrounded saltiness is nearest the
aim, and the lighter on a tie. Accepting it is one edit, which isn't made again by itself.

- Nothing is offered if the page already shows the aim, or if that best weight wouldn't show it. In
  the second case, it gives the nearest saltiness that the line can reach.
- It's refused if any stage is impossible, if the line's own stage is measured, or if a stage that it
  goes on to has a salt reading.

## The rules it keeps

Each rule here is proved, apart from what's marked as only tested. Three limits apply to them all:

- The proofs cover what the page works out, in site/src/rules. Taking your entries, and showing,
  copying or printing the answers, are only tested. The last rule alone is proved of the controls.
- They cover the recipes that the page accepts. That it accepts every possible one is only tested.
- They say nothing of a calculation that panics or never ends.

### Stages

- **At every stage, the grams going in equal the grams kept plus those discarded,** both in a trial
  and in a batch. No trial keeps more water, salt or solids than went into it. All that a batch buys
  in is either finished or discarded.
- **A measured stage's trial keeps exactly its weight, and its salt rounds to its reading.** The gains
  and losses that are worked out for it are only tested.
- **A correction that's offered changes its line's grams and nothing else.** Each offer is checked as
  it's made, to leave every stage possible and to show the aim. That it's the nearest weight, and that
  one is offered whenever it should be, are only tested.

### The label

The lists go by how much of each ingredient is left in the pack. **Working that out is only tested,**
so the proofs show that the lists agree with those weights, and not that the weights are right.

- **The flattened list combines repeated ingredients before it sorts them.** Each name comes once,
  heaviest first, with the total weight of all that's printed under it.
- **The bracketed list has the same ingredients, combined and sorted within each bracket.** Which
  bracket an ingredient goes in is only tested.
- **All that's left in the pack is listed.** Nothing else is, except a drained ingredient that has an
  allergen.
- **Every ingredient that the recipe uses is either listed or named in the note,** and never both.
  Drawing the note, and the stages that it gives, are only tested.
- **Food is listed however diluted it is, and a rinse adds only ingredients that have allergens.**
  That's proved for food that's never in a bath and meets no loss or salt reading on its way, and for
  a rinse in a stage with no gain or reading. All other cases, such as salted cabbage and the salt
  from its brine, are only tested.
- **Each ingredient is printed under its label name, or its pantry name if it has none.** It's proved
  that each has one printed name, which both lists use. That it's the right name is only tested.
- **Names that differ only in capitals, spaces or characters that can't be seen are one name.** It's
  proved that the ingredients whose names the page matches are listed as one, and that such stages
  share a bracket where they're side by side. The matching is only tested, and so are the choice of
  the heaviest spelling and the pantry's refusal of a second such name. Known limits, below, has two
  characters that are missed.
- **A list's wording has all of its ingredients, in order.** Its commas, brackets and stages' names
  are only tested.
- **An allergen stays listed even when its liquid is drained.** If an ingredient goes in anywhere, all
  the allergens that the pantry gives it are declared, and no others are. An ingredient with an
  allergen is on both lists, whatever its weight, its label name or the measurements. A printed name
  has the allergens of just the listed ingredients that share it. The bold type and the words of the
  "Contains" line are only tested.
- **An allergen is traced along every route that it takes, and no other.** A route names each stage
  on the way, and records whether it's food or a bath there.

### Batches

- **Scaling keeps each stage's proportions, to within a gram** on each line and on what's discarded.
  Those grams can add up from stage to stage, so an ingredient's total can be further out.
- **A batch has one step for each stage,** after those that go into it, and each makes just what the
  next one takes. A line keeps its name, and a bath stays a bath.
- **An order makes exactly its packs.**
- **A batch never needs more of an ingredient than was delivered,** and one gram more of the product
  would need more than that.
- **A batch is refused only if it's too large, or if the recipe doesn't use what was delivered.** That
  "too large" means over a million tonnes through one stage is only tested, for orders and deliveries.
- **The list for the stores has each ingredient that the batch needs once,** with its total over all
  the stages.
- **The warning about a small batch names every line that rounds to nothing,** with its stage, and no
  other line.

### Saves

- **The allergens found for the question are just those that the new pantry would take off,** among
  the ingredients that both pantries have. Matching the names, and that the question is asked and
  has them all, are only tested.
- **An unreadable save is discarded only after you confirm.** That the right one goes, and that
  nothing else loses one, are only tested.

### Other checks

**Checked at run time,** on each edit and each recipe that's loaded: that the pantry has all that the
recipe uses, that no two stages share an id, and how deep they nest. The batch sheet and the map rely
on those ids to find each stage's step. Sums are checked for overflow as they're made.

**Also only tested:** the saltiness, the CSV, the map, editing, saving, switching a stage and opening
files, older ones too. Tests also check that no edit to the stages renames the product, that label
names change no batch or saltiness, and that a label without any is as it was before them.

**How it's tested:** both lists' weights, with label names and without, the brackets, the saltiness,
measured changes, corrections and a batch's purchases are compared with a slow model on random
recipes. Recipes at the ends of their ranges are tried for panics. Page tests read back figures that
were worked out by hand. The printed map, batch sheet and label are measured at the width of A4, but
their page breaks aren't tested. The Pantry's cells are measured there too, and on screens from 360 to
1,400 px.

To check the checks, run `slow/plant_mistakes.py`, which takes a few minutes. It plants each mistake
of slow/mistakes.txt in a copy of the project, and fails if a test or a proof lets one past.

## Where the brief was silent

- **The lists go by the weight that's left in the pack.** Many markets go by the weight that went
  in, so check a draft against your own rules. An ingredient that's all drained away, such as rinse
  water, isn't listed unless it has an allergen.
- Equal weights can come in either order, and the two lists may not choose the same one.
- Named stages that have one name, at one level of the bracketed list, share a bracket. On the label,
  their names match as ingredients' do, and have one spelling throughout: the one with the most left
  in the pack, adding up the stages that are spelled alike. Everywhere else, each keeps its own name.
- A gain is shared among the bath's ingredients, and a loss among the food's, by how much of that
  water, salt or solids each one brought. Steam counts as discarded.
- While a stage is impossible, as when it loses more salt than it has, there's no batch or label.
- A batch is weighed in whole grams at each stage, so it can differ from a plain ratio. In a very small
  one, a line can round to nothing: one pack of the sample takes no kelp or mussel. The Overview and
  the batch sheet then name each such line in a warning, on paper too. The CSV has it as 0.
- A trial is followed in micrograms. A loss of exactly all that nested stages bring can be a microgram
  too much, and then be refused until it's lowered by 0.1 g. That goes for a change that measurements
  need, and for the weights that a correction counts as possible. A correction compares saltinesses
  as exact fractions.
- A stage that's impossible can still be switched, if its figures can be worked out and fit. Only a
  reading needs the stages that go into its food to be possible.
- Clearing a reading brings back the salt that was entered. Half a tenth of a gram of salt is shown
  as a whole tenth, whether it's gained or lost.
- A correction's refusal comes before "already shows the aim", and names the first reading on the
  line's way. The aim isn't saved, and Enter doesn't accept an offer.
- An order or a delivery that would put over a million tonnes through a stage is refused.
- The product has a name of its own, which can't be blank, and which no edit to the stages changes.
  It heads the labels, the batch sheet and the map's card, and names the downloads. A recipe that was
  saved without one takes its last stage's name, and an empty recipe starts as "New kimchi".
- A name loses any invisible characters as it's entered. A file's names are kept as they are, but its
  label names are tidied as they're printed, so one that can't be seen counts as none.
- The pantry refuses a name that differs from another only in its capitals or spaces. A saved recipe
  or a file that has both "Sea salt" and "Seasalt" still opens and takes edits. They're one name on
  its label, and two ingredients everywhere else.
- A file is refused if any ingredient of its pantry has no "allergens" field. The message names it,
  and the open recipe stays as it was. An empty list means none.
- A saved recipe that can't be read gets a notice, which offers its exact text as a download. That
  stays through edits and reloads, until you discard it and confirm. If there are several, each has
  its own notice.
- A browser that's killed can lose its last minute of saves.
- A number field that refuses an entry, or a blank, says its range and its decimal places. Only a salt
  reading may be blank.
- The recipe is a tree. To use a stock in two places, add a copy, which is then edited by itself.
- The allergens are Korea's nineteen, and seven more for export. **That list hasn't been checked
  against Korea's current rules.**
- Stages nest up to 16 deep.

## Known limits

These are what remains of REVIEWS.md, which has their inputs.

- Two characters that can't be seen, U+FFFC and U+2800, survive in a pasted name. They can make two
  entries of what reads as one name, or a label name that's printed as a gap.
- A file's pantry names aren't tidied. Two that differ only by an invisible character are one name on
  the label, but look like a repeat in the Pantry and on the batch sheet.
- A comma in a name reads as two ingredients on the lists.
- Print and Download CSV can ignore a click that comes straight after typing a number of packs, if
  that brings up or clears the warning about a small batch. It takes a second click.
- A small batch can be well out of proportion with no warning, which comes only when a line is 0 g.
  The label and the saltiness are still the trial's.
- On paper, a long step can be parted from its salt figure.
- The map shortens long names, so two grades of one ingredient can look the same there.
- The allergens haven't been checked against Korea's current rules.

## Stet's parts

It uses the look, data_table, tree_view, undo, uploads, icons, tabs, dialog, toasts, menus, tooltips,
shortcuts and combobox. These might have fitted, and were left out.

- **MultiSelect,** for allergens. A checklist shows the ones that you might forget, and has no
  half-typed entry to lose.
- **data_table's grid,** for a stage's lines. They're few, so their fields are always open.
- **sortable.** The lists are ordered by weight, and tree_view already moves the stages.
- **zoomable,** for the map. It starts from the whole picture, whose labels a phone couldn't show,
  so the map scrolls sideways instead.
- **panes.** The editor scrolls as a page, and its tree needs no more room.
