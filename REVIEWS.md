# Reviews

## 2027-01-08, of 0a8c5f5

I used the built page in Chromium, with real clicks and keys. I tried odd and Korean names, Korean
input, numbers in four languages, half-typed entries, double clicks, dragging, Undo, two tabs, blocked
storage, damaged files, replacing a recipe and getting it back, 16 levels, a stage of 312 lines,
widths from 360 to 1,920 px, and printing to A4.

I also compared 200 random recipes with a model of my own, on saltiness, shares, allergens, batch
sums and 39 corrections. They agreed but for rounding, which once swapped two ingredients that were
each under 0.00001% of the pack. No proved rule failed, and I saw no panic or lost work.

### Bugs, worst first

Each starts from the sample.

1. **Names that differ by one space aren't combined, so both lists are in the wrong order.**
   - Input: give Red pepper powder the label name "고춧가루", and Korean pear (standing in for a second
     grade of pepper) "고춧 가루". Add 400 g of Korean pear to Seasoning paste.
   - Right: one entry of 7.06%, second on the flattened list and first in the paste's bracket, as
     when the space is left out. README.md says that names which "differ only in their capitals or
     spaces are one name", and Korean names are often written both with a space and without.
   - Seen: "Napa cabbage, Radish, Water, 고춧 가루, 고춧가루, …", at 3.53% each, and both in the
     bracket too. "Sea salt" and "Seasalt" also stay apart. The pantry takes "천일 염" beside "천일염",
     though README.md says that it refuses such a name.
2. **The Pantry's table hides some of an ingredient's allergens.**
   - Input: edit Soy sauce, and tick shrimp, shellfish and fish as well. Look at the Pantry in a window
     820 px wide, as on a tablet.
   - Right: "soy, wheat, shrimp, shellfish, fish". README.md says that the Pantry has each
     ingredient's allergens, and it's where they're checked against a supplier's sheet.
   - Seen: the text is cut off after "soy, wheat,", with no ellipsis or tooltip. At 900 px it ends
     after "shrimp,", and at 1,024 px inside "shellfish". A sixth allergen is cut at 1,300 px. The
     label, the dialog, the phone's cards and the printed Pantry have them all.
3. **Two characters that can't be seen survive in a name.** This takes a paste, so it's rare.
   - Input: give Sea salt the label name "Salt", and Sugar "Salt" followed by U+FFFC, which stands for
     a picture in copied text. Separately, give Salted shrimp the label name U+2800, a blank.
   - Right: one "Salt" of 2.42%, ahead of Onion, and Salted shrimp under its pantry name. README.md
     says that "a name loses any invisible characters as it's entered", and that blank means none.
   - Seen: two entries that both read "Salt", at 1.92% and 0.50%. Salted shrimp is an empty gap
     between two commas on both lists, though "Contains" still has shrimp.

### For the owner to decide

- **A small batch can be well out of proportion with no warning,** which comes only when a line is
  0 g. Four packs take 1 g of Dried mussel for an exact 0.62 g. Nine packs take 4 g of Dried anchovy,
  and ten take 3 g. The label and the saltiness are still the trial's.
- **A file's pantry names aren't tidied.** One that uses both "Sea salt" and "Sea salt" with a
  zero-width space after it opens without a word. The flattened list has it twice, and both come
  after Garlic, which together they outweigh.
- **A comma in a name reads as two ingredients.** With the label names "Shrimp, Salt" for Salted
  shrimp and "Salt" for Sea salt, the flattened list seems to have Salt twice.
- **A long step can be parted from its salt figure on paper.** With 57 lines in Seasoning paste, its
  "Salt in what's kept" is printed alone at the top of a column, just above the next step.
- **The allergens still need checking against Korea's current rules.** I had no way to do that.

## 2027-01-08, of bcedaa9

The code is as it was for the review above, so its bugs stand. I used the built page in Chromium, and
looked elsewhere: 990 random clicks and entries, comparing the editor's fields with what was saved,
and then undoing and redoing them all. I also tried Undo inside dialogs, typing ahead on a slowed
machine, touch, a phone on its side, 22 ways to write a number, files in other encodings or with
repeated fields, formulas and quotes in the CSV, the largest order and delivery, a pantry of 3,000,
500 stages, and the printed pages as PDFs.

I found two small bugs. I saw no wrong weight, panic or lost edit.

### Bugs, worst first

Each starts from the sample.

1. **Stages whose names differ only in capitals get separate brackets, in the wrong order.**
   - Input: in Seasoning paste, add 300 g of a copy of Kelp stock, and rename the copy "Kelp Stock".
   - Right: one bracket for all 650 g, ahead of Rice porridge, as there is before the renaming.
     README.md says that stages which have one name share a bracket, and that on the label, "names
     that differ only in capitals" are one name.
   - Seen: "Rice porridge […], Red pepper powder, Kelp stock […], Kelp Stock […]", with the same four
     ingredients in both brackets. The flattened list is right.
2. **Print and Download CSV can ignore the click that follows a new order.**
   - Input: on the Batch sheet, in a window 1,300 px wide, enter 1 for Packs, which brings up the
     warning about a small batch. Type 2000 over it, and go straight to click Print or Download CSV.
   - Right: the sheet for 2,000 packs is printed or downloaded, as when no warning comes or goes.
   - Seen: the sheet changes, the button jumps 90 px as it's pressed, and nothing is printed or
     downloaded. It takes a second click. Download CSV does the same on going from 2000 packs to 2.

### For the owner to decide

- **Opening a recipe replaces the pantry too, so a newly recorded allergen can drop off the label.**
  Download the sample, tick peanut for Red pepper powder, and open the download. "Contains" no longer
  has peanut. The question that's asked first speaks only of the recipe. So if you keep several
  recipes as files, a supplier's new allergen has to be entered in each one, and nothing says so.
- **An additive in a brine can be left off the label, though the cabbage takes up that brine's salt.**
  Add Potassium sorbate, with no water or salt, as a bath of 100 g in Brined cabbage. The batch draws
  10.181 kg of it, but neither list has it, and there's no warning. That follows README.md's rule for
  gains, since the stage loses solids. It's listed only once the stage gains some.
- **Two grades of one ingredient can look the same on the map and in the Pantry.** "Red pepper powder
  Yeongyang grade 1" and "… grade 2" both read "Red pepper powde…" on the map, and "Red pepper powder
  Ye…" in the Pantry at 1,024 px. Neither has a tooltip. The ticket says that pantry names often have
  a supplier or a grade in them.
