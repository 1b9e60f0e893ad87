# Reviews

## 2027-01-08, of 0a8c5f5

I used the built page in Chromium, with real clicks and keys. I tried odd and Korean names, Korean
input, numbers in four languages, half-typed entries, double clicks, dragging, Undo, two tabs, blocked
storage, damaged files, replacing a recipe and getting it back, 16 levels, a stage of 312 lines,
widths from 360 to 1,920 px, and printing to A4.

I also compared 200 random recipes with a model of my own, on saltiness, shares, allergens, batch
sums and 39 corrections. They agreed but for rounding, which once swapped two ingredients that were
each under 0.00001% of the pack. No proved rule failed, and I saw no panic or lost work.

### Bugs, worst first

Each starts from the sample.

1. **Names that differ by one space aren't combined, so both lists are in the wrong order.**
   - Input: give Red pepper powder the label name "고춧가루", and Korean pear (standing in for a second
     grade of pepper) "고춧 가루". Add 400 g of Korean pear to Seasoning paste.
   - Right: one entry of 7.06%, second on the flattened list and first in the paste's bracket, as
     when the space is left out. README.md says that names which "differ only in their capitals or
     spaces are one name", and Korean names are often written both with a space and without.
   - Seen: "Napa cabbage, Radish, Water, 고춧 가루, 고춧가루, …", at 3.53% each, and both in the
     bracket too. "Sea salt" and "Seasalt" also stay apart. The pantry takes "천일 염" beside "천일염",
     though README.md says that it refuses such a name.
2. **The Pantry's table hides some of an ingredient's allergens.**
   - Input: edit Soy sauce, and tick shrimp, shellfish and fish as well. Look at the Pantry in a window
     820 px wide, as on a tablet.
   - Right: "soy, wheat, shrimp, shellfish, fish". README.md says that the Pantry has each
     ingredient's allergens, and it's where they're checked against a supplier's sheet.
   - Seen: the text is cut off after "soy, wheat,", with no ellipsis or tooltip. At 900 px it ends
     after "shrimp,", and at 1,024 px inside "shellfish". A sixth allergen is cut at 1,300 px. The
     label, the dialog, the phone's cards and the printed Pantry have them all.
3. **Two characters that can't be seen survive in a name.** This takes a paste, so it's rare.
   - Input: give Sea salt the label name "Salt", and Sugar "Salt" followed by U+FFFC, which stands for
     a picture in copied text. Separately, give Salted shrimp the label name U+2800, a blank.
   - Right: one "Salt" of 2.42%, ahead of Onion, and Salted shrimp under its pantry name. README.md
     says that "a name loses any invisible characters as it's entered", and that blank means none.
   - Seen: two entries that both read "Salt", at 1.92% and 0.50%. Salted shrimp is an empty gap
     between two commas on both lists, though "Contains" still has shrimp.

### For the owner to decide

- **A small batch can be well out of proportion with no warning,** which comes only when a line is
  0 g. Four packs take 1 g of Dried mussel for an exact 0.62 g. Nine packs take 4 g of Dried anchovy,
  and ten take 3 g. The label and the saltiness are still the trial's.
- **A file's pantry names aren't tidied.** One that uses both "Sea salt" and "Sea salt" with a
  zero-width space after it opens without a word. The flattened list has it twice, and both come
  after Garlic, which together they outweigh.
- **A comma in a name reads as two ingredients.** With the label names "Shrimp, Salt" for Salted
  shrimp and "Salt" for Sea salt, the flattened list seems to have Salt twice.
- **A long step can be parted from its salt figure on paper.** With 57 lines in Seasoning paste, its
  "Salt in what's kept" is printed alone at the top of a column, just above the next step.
- **The allergens still need checking against Korea's current rules.** I had no way to do that.
