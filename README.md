# Recipes Within Kimchi Recipes

A page for developing a factory's kimchi. It follows a nested recipe through salting, draining and
mixing, to a batch sheet, an estimate of its saltiness and two ingredient lists. It has no server.
It's written in Stet, whose pages are experimental, and has only been tried in Chromium.

    stet run --watch    # serves it, and needs Node 22.15 or later
    stet test           # runs the tests, some of which need Chromium
    stet prove          # proves the claims
    stet release        # writes the site to site/dist

## Using it

It opens on a sample, whose figures are plausible but made up.

- **Overview** scales the tree to an order or a delivery, and draws it. Pick an allergen to light up
  its route, or click a stage to edit it.
- **Recipe** records each stage as a trial of any size. A line is *food*, which stays in, or a
  *bath*, such as brine, which is taken out again. Then say how much water, salt and solids the food
  gains or loses, and how much is trimmed off.
- **Batch sheet** has what to weigh out at each stage, to print or to download as CSV.
- **Label** drafts the bracketed and flattened lists, and gives each allergen's sources.
- **Pantry** has each bought ingredient's water, salt and allergens.

The browser keeps one recipe, and saves each change. Use Download and Open to keep others.

## The rules it keeps

These are proved of the code in site/src/rules, for any recipe that it accepts.

- **At every stage, the grams going in equal the grams kept plus those discarded,** both in a trial
  and in a scaled batch. No trial keeps more water, salt or solids than went into it. Over a whole
  batch, all that's bought in is either finished or discarded.
- **The flattened list combines repeated ingredients before it sorts them.** No name comes twice,
  nothing comes before something heavier, and each weight is the sum of that ingredient's portions.
  How much of each ingredient is left in those portions is only tested.
- **An allergen stays listed even when its liquid is drained.** If an ingredient goes in anywhere,
  its allergens are among those declared, and if it has any, it's on the flattened list.
- **Scaling keeps a stage's proportions.** Each line's share of what goes in, and what's discarded
  for the weight that's kept, are within a gram of the trial's.
- **A batch never needs more of an ingredient than was delivered.** Adding up what it needs, and
  that the delivery is used up, are only tested.

The rest is only tested: that possible recipes are accepted, the saltiness, the bracketed list, the
allergens' trails, the map, editing, saving, and all that the page shows. The list's weights, the
saltiness and a batch's purchases are compared with a slow model on random recipes. Page tests read
back figures that were worked out by hand. Printing hasn't been tested.

## Where the brief was silent

- **The lists go by the weight that's left in the pack.** Many markets go by the weight that went
  in, so check a draft against your own rules. An ingredient that's all drained away, such as rinse
  water, isn't listed unless it has an allergen.
- A gain is shared among the bath's ingredients, and a loss among the food's, by how much of that
  water, salt or solids each one brought. Steam counts as discarded.
- While a stage is impossible, as when it loses more salt than it has, there's no batch or label.
- A batch is weighed in whole grams at each stage, so it can differ slightly from a plain ratio.
- The recipe is a tree. To use a stock in two places, add a copy, which is then edited by itself.
- The allergens are Korea's nineteen, and seven more for export. Stages nest up to 16 deep.

## Stet's parts

It uses the look, data_table, tree_view, undo, uploads, icons, tabs, dialog, toasts, menus, tooltips,
shortcuts and combobox. These might have fitted, and were left out.

- **MultiSelect,** for allergens. A checklist shows the ones that you might forget, and has no
  half-typed entry to lose.
- **data_table's grid,** for a stage's lines. They're few, so their fields are always open.
- **sortable.** The lists are ordered by weight, and tree_view already moves the stages.
- **zoomable,** for the map. It starts from the whole picture, whose labels a phone couldn't show,
  so the map scrolls sideways instead.
- **panes.** The editor scrolls as a page, and its tree needs no more room.
