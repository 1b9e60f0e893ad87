# Recipes Within Kimchi Recipes

This page is for developing a factory's kimchi. You record each stage of a nested recipe, such as
salting, draining or mixing. The page scales it to a batch sheet, estimates its saltiness and drafts
two ingredient lists, with each allergen traced to its source.

It runs in the browser, with no server. It's written in Stet, whose pages are experimental, and has
only been tried in Chromium.

## Getting started

Run `stet run --watch`, which needs Node 22.15 or later, and open the address that it prints. To
publish the page, run `stet release`, which writes the site to site/dist.

The page opens on a sample, whose figures are plausible but made up. Suppose that you have an order
for 400 packs, and today's cabbage is less salty than usual.

1. On the **Overview**, enter 400 for Packs. That makes 200.000 kg of kimchi from 203.627 kg of Napa
   cabbage. The finished saltiness is 2.16%, which is on target.
2. Click Salted cabbage on the map, which opens it on the **Recipe** screen. Turn on Measured, and
   enter 6800 for the weight kept and 1.30 for the salt reading. The saltiness falls to 1.97%.
3. Choose Seasoning paste under Stages, and click Correct salt beside Sea salt. The page offers
   35.9 g in place of 20 g. Click Accept, and the saltiness is 2.10%.
4. Open the **Batch sheet**. It draws 209.018 kg of Napa cabbage and 27.453 kg of Sea salt from the
   stores. Step 3, Salted cabbage, reads "342.789 kg in = 142.132 kg kept + 200.657 kg discarded".
5. Open the **Label**. The bracketed list begins "Salted cabbage (Napa cabbage, Sea salt), Seasoning
   paste (Radish, …". The flattened list begins "Napa cabbage, Radish, Water, Red pepper powder",
   and the cabbage is 69.09% of the pack. Both end "Contains: soy, wheat, shrimp, shellfish, fish."

For a recipe of your own, enter your suppliers' figures in the **Pantry**, and then choose New and
"An empty recipe, with this pantry".

## What is proved, and what is only tested

The proofs cover each stage's balance, a batch's scaling, the lists and the allergens. Each subject
below ends with just what's proved about it. **Every other rule is only tested,** and that includes
the saltiness, the map, the CSV, editing and saving.

The proofs have three limits.

- They cover what the page works out, in site/src/rules. Taking your entries, and showing, copying
  or printing the answers, are only tested. The one exception is discarding a save.
- They cover the recipes that the page accepts. That it accepts every possible one is only tested.
- They say nothing of a calculation that panics or never ends.

Each edit and each loaded recipe is checked as the page runs. The pantry must have all that the
recipe uses, and the stages must have different ids and not be nested too deeply. Sums are checked
for overflow as they're made.

The tests compare the lists, the saltiness, measured changes, corrections and purchases with a slow
model on random recipes, and try extreme recipes for panics. Page tests read back figures that were
worked out by hand. They also measure the printed map, batch sheet, label and Pantry at the width of
A4, but don't test page breaks.

    stet prove              # proves the claims
    stet test               # runs the tests, some of which need Chromium
    slow/plant_mistakes.py  # checks that they catch each mistake in slow/mistakes.txt

## The rules

### Stages

A recipe is a tree of stages, up to 16 deep. To use a stock in two places, add a copy, which is then
edited by itself.

Each stage records a trial of any size. A line is *food*, which stays in, or a *bath*, such as
brine, which is taken out again. You say how much water, salt and solids the food gains or loses,
and how much is trimmed off. A gain is shared among the bath's ingredients, and a loss among the
food's, by how much of that matter each one brought. Steam counts as discarded.

While a stage is impossible, as when it loses more salt than it has, there's no batch or label. A
trial is followed in micrograms, so a loss of exactly all that nested stages bring can be a
microgram too much. It's then refused until it's lowered by 0.1 g. That also goes for a change that
measurements need, and for the weights that a correction counts as possible.

A number field that refuses an entry, or a blank, says its range and its decimal places. Only a salt
reading may be blank.

It's proved that:

- **At every stage, the grams going in equal the grams kept plus those discarded,** both in a trial
  and in a batch.
- No trial keeps more water, salt or solids than went into it.

### Measured stages

A measured stage takes the weight that its trial keeps after trimming, and a salt reading if there
is one. Its solids and trimming stay as entered, and trimmings are as salty as what's kept.

The salt that moves is whatever gives the reading, and none if the stage would show that reading
anyway. With no reading, or once it's cleared, the salt is as entered. The water is whatever then
gives the weight. If the food can't lose that much, or the bath can't give it, the stage is
impossible.

The salt is shown to the nearest 0.1 g, with half a tenth as a whole one, whether it's gained or
lost. The water is shown as what makes up the weight. The saltiness and the lists use both
unrounded, and they're worked out again after any edit.

Switching to measured starts from the weight that the stage keeps, and switching back writes in the
changes as they're shown. A switch is refused if its figures can't be worked out, don't fit their
fields, or would make a possible stage impossible. Otherwise, even an impossible stage can be
switched. Only a reading needs the stages that go into its food to be possible.

It's proved that a measured stage's trial keeps exactly its weight, and that its salt rounds to its
reading.

### Correcting the salt

*Correct salt*, on a line of bought food, finds the grams that bring the finished saltiness to an
aim. The aim starts at the middle of the target, rounded up, and isn't saved. The page considers the
weights from 0.1 to 1,000,000 g that leave every stage possible. It offers the one whose saltiness,
as an exact fraction, is nearest the aim, and the lighter on a tie. Accepting it is one edit, which
isn't made again by itself. Enter doesn't accept it.

A correction is refused if any stage is impossible, if the line's own stage is measured, or if a
stage that it goes on to has a salt reading. The refusal names the first such reading. Otherwise,
nothing is offered if the page already shows the aim. If the best weight wouldn't show the aim, the
page only gives the nearest saltiness that the line can reach.

It's proved that an offer changes its line's grams and nothing else. Each offer is also checked as
it's made, to leave every stage possible and to show the aim.

### Batches

The Overview scales the tree to an order or a delivery, and draws it as a map. On paper, the map
shrinks to the width of the sheet. The Batch sheet has what to weigh out at each stage, to print or
to download as CSV. Each step gives the salt to expect in what it keeps, and says "measured" if
that's a reading. The CSV has no salt.

A batch is weighed in whole grams at each stage, so it can differ from a plain ratio. In a very
small one, a line can round to nothing, as the kelp and the mussel do in one pack of the sample.
Both screens then warn of it, on paper too, and the CSV has it as 0. A batch that would put over a
million tonnes through a stage is refused as too large.

It's proved that:

- A batch has one step for each stage, after those that go into it, and each makes just what the
  next one takes. A line keeps its name, and a bath stays a bath.
- Scaling keeps each stage's proportions, to within a gram on each line and on what's discarded.
  Those grams can add up from stage to stage, so an ingredient's total can be further out.
- All that a batch buys in is either finished or discarded.
- An order makes exactly its packs.
- A batch never needs more of an ingredient than was delivered, and one gram more of the product
  would need more than that.
- A batch is refused only if it's too large, or if the recipe doesn't use what was delivered. The
  limit's size is only tested.
- The list for the stores has each ingredient that the batch needs once, with its total.
- The warning about a small batch names every line that rounds to nothing, with its stage, and no
  other line.

### The ingredient lists

**The lists go by the weight that's left in the pack.** Many markets go by the weight that went in,
so check a draft against your own rules. Equal weights can come in either order, and the two lists
may not choose the same one.

If the recipe uses an ingredient that isn't listed, such as an additive in a brine, a note gives its
pantry name and its stages. Check whether it must be declared. The note is printed, but isn't
copied.

Working out the weights is only tested, so the proofs show that the lists agree with them, and not
that they're right. It's proved that:

- **The flattened list combines repeated ingredients before it sorts them.** Each name comes once,
  heaviest first, with the total weight of all that's printed under it.
- The bracketed list has the same ingredients, combined and sorted within each bracket. Named stages
  that have one name, at one level, share a bracket. Which bracket an ingredient goes in is only
  tested.
- All that's left in the pack is listed. Nothing else is, unless it has an allergen.
- Food is listed however diluted it is, and a rinse adds only ingredients that have allergens.
  That's proved for food that's never in a bath and meets no loss or salt reading, and for a rinse
  in a stage with no gain or reading. Other cases, such as salted cabbage and its brine, are only
  tested.
- Every ingredient that the recipe uses is either listed or in the note, and never both. The stages
  that the note gives are only tested.
- A list's wording has all of its ingredients, in order. Its commas, brackets and stages' names are
  only tested.

### Allergens

The allergens are Korea's nineteen, and seven more for export. **That list hasn't been checked
against Korea's current rules.**

A name that has allergens is in bold throughout the lists, and "What's left in the pack" gives them
all. The Label screen gives each allergen's sources, and picking one on the Overview lights up its
route.

It's proved that:

- **An allergen stays listed even when its liquid is drained.** If an ingredient goes in anywhere,
  all the allergens that the pantry gives it are declared, and no others are. The words of the
  "Contains" line are only tested.
- An ingredient with an allergen is on both lists, whatever its weight, its label name or the
  measurements.
- A printed name has the allergens of just the listed ingredients that share it.
- An allergen is traced along every route that it takes, and no other. A route names each stage on
  the way, and records whether it's food or a bath there.

### Names

The product has a name of its own, which can't be blank, and which no edit to the stages changes. It
heads the labels, the batch sheet and the map's card, and names the downloads. An empty recipe
starts as "New kimchi", and one that was saved without a name takes its last stage's.

The Pantry has each bought ingredient's name, water, salt, allergens and *label name*, all of which
can be read in full in a window from 360 px wide. A label name is what a shopper reads, and blank
means none. Both lists and "What's left in the pack" print it in place of the pantry name. All else
keeps the pantry name, including the allergens' routes. A label name changes no batch quantity,
saltiness or declared allergen.

A name loses any invisible characters as it's entered. A file's names are kept as they are, but its
label names are tidied as they're printed, so one that can't be seen counts as none.

**Two names match if they differ only in capitals, spaces or characters that can't be seen.**

- Listed ingredients whose printed names match are listed as one, spelled as the heaviest has it.
  That goes for a label name that's another's pantry name too. An ingredient that isn't listed has
  no effect on one that shares its name.
- On the label, stages whose names match have one spelling throughout. It's the one with the most
  left in the pack, adding up the stages that are spelled alike. Elsewhere, each keeps its own name.
- The pantry refuses a name that matches another, and a stage's search offers the one that it has. A
  saved recipe or a file that has both "Sea salt" and "Seasalt" still opens and takes edits. They're
  one name on its label, and two ingredients everywhere else.

It's proved that each listed ingredient has one printed name, which both lists use, and that names
which the page matches are printed in one spelling. The matching itself is only tested, and so is
choosing the right name and the heaviest spelling.

### Saving and opening

The browser keeps one recipe, and saves each change. That includes an entry that's still being typed
when the page is closed, except in the pantry's dialog, which waits for Save. Tabs share the recipe,
and one that has missed another's save shows it before it takes an edit. Use Download and Open to
keep other recipes.

A file or the sample replaces the pantry too, and the page asks first, unless it's showing the
untouched sample. The question names each ingredient that would lose an allergen, with what it would
lose. It goes by matching pantry names, so **a renamed ingredient isn't recognized,** and there's no
warning of its allergens. It's asked again if another tab changes what would be lost while it's
open. Replace takes the file as it is, and Undo brings the old pantry back.

A file is refused if any ingredient of its pantry has no "allergens" field. The message names it,
and the open recipe stays as it was. An empty list means none.

Each saved recipe that can't be read gets a notice, which offers its exact text as a download. That
stays through edits and reloads, until you discard it.

It's proved that:

- The allergens found for the question are just those that the new pantry would take off, among the
  ingredients that both pantries have. That the question is asked, and has them all, is only tested.
- An unreadable save is discarded only after you confirm. That the right one goes, and that nothing
  else loses one, are only tested.

## Known limits

- Two characters that can't be seen, U+FFFC and U+2800, survive in a pasted name. They can make two
  entries of what reads as one name, or a label name that's printed as a gap.
- Two of a file's pantry names that differ only by an invisible character look like a repeat in the
  Pantry and on the batch sheet.
- A comma in a name, as in "Shrimp, Salt", reads as two ingredients on the lists.
- Print and Download CSV can ignore a click that comes straight after typing a number of packs, if
  that brings up or clears the warning about a small batch. It takes a second click.
- A small batch can be well out of proportion with no warning, if no line rounds to nothing. Four
  packs of the sample take 1 g of Dried mussel, where the exact weight is 0.62 g. The label and the
  saltiness are still the trial's.
- On paper, a step with dozens of lines can be parted from its salt figure.
- The map shortens long names, so two grades of one ingredient can look the same there.
- At 360 px, "What's left in the pack" can need scrolling sideways when an ingredient has many
  allergens.
- A browser that's killed can lose its last minute of saves.

## Stet's parts

The page uses the look, data_table, tree_view, undo, uploads, icons, tabs, dialog, toasts, menus,
tooltips, shortcuts and combobox. These others were left out.

- The allergens are a checklist and not a MultiSelect, since a checklist shows the ones that you
  might forget, and has no half-typed entry to lose.
- A stage's lines don't use data_table's grid. They're few, so their fields are always open.
- Nothing uses sortable, since the lists are ordered by weight, and tree_view moves the stages.
- The map scrolls sideways and doesn't use zoomable. That starts from the whole picture, whose
  labels a phone couldn't show.
- The editor doesn't use panes, since it scrolls as a page, and its tree needs no more room.