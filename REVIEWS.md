# Reviews

## 2027-01-07, at 307a9ab
Three small bugs, none of them in `--every-line`.

### What was tried
- 2,625 generated books, against a separate model in exact fractions. They mixed products, carriers,
  `--more` and `--every-line`, in batches down to one step. 724 had raised lines, and 441 were too
  small. The weights, marks, levels, first limit, room, strongest and exit code all agreed.
- About 100 odd ranges, names, amounts, encodings and options, with batches up to 9e12 g.
- A book given twice, cut short, empty, through a link and through a pipe, the report piped back in,
  a full disk for the output, and a fractions.py in the working folder.
- Large books with uneven amounts and 200 limits. 100 lines on 300 nested bases took 4 s, a chain of
  1,000 bases 3 s, and one of 3,000 took 20 s.

### Bugs
**1. Some quotation marks keep a substance from its limit, and the blend passes.**

    scale 0.01 g
    limit 0.5% Base "Mousse"
    material Fougere
      contains 20% Base «Mousse»
    blend Trial
      1 g Fougere

Run it with `--make Trial --batch 10`.
- Right: FAIL and exit 1, at 20% against 0.5%, as with `“Mousse”`. README.md says that the kind of
  quotation mark doesn't matter in a name.
- Got: PASS and exit 0. The two spellings do show, on the "Declared, but" and "Limited, but" lines.
  It's the same with `„Mousse“`, `″Mousse″` and `'Mousse'`, and with `d´Inde` or `d‛Inde` for `d'Inde`.

**2. The room for more of a base goes by a limit that doesn't apply.**

    scale 0.01 g
    limit 1.5% Citrus base
    material Lemon
      contains nothing restricted
    blend Citrus base
      1 g Lemon

Run it with `--make "Citrus base" --batch 10 --more "Citrus base"`.
- Right: any amount. The beaker is all Citrus base before and after, and NOTES.md says that a limit on
  the blend being made counts only with `--for` or `--strength`. By its rule 5, one step more than the
  room has to fail, but `--batch 10.16` passes.
- Got: `Room for more Citrus base: 0.15 g on top of the batch. Any more breaks the limit for Citrus base.`

**3. An invisible direction mark in a name stops the run.**

In the first book, write `contains 20% Base “Mousse”` and then U+200E, which pasted text may have.
- Right: FAIL and exit 1, as without the mark. README.md says that invisible characters don't matter
  in a name, and neither it nor NOTES.md has an exception.
- Got: exit 2, with the file and line and `the line has a control character`. It's the same with U+200F,
  U+202A, U+202C and U+2066. Nothing passes wrongly, so the owner may prefer to keep this as a rule.

### Gaps for the owner to decide
README.md or NOTES.md allows each of these, but each could hurt. All were tried, and all but the last
get PASS and exit 0. The commands use example/*.txt.

- **Should a second `--for` be refused?** `--make "Chypre base" --batch 30 --strength 8 --in Jojoba
  --for "Lip balm" --for "Body oil"` passes, and the report never mentions Lip balm, for which it fails.
- **Should a pass that's due only to rounding say so?** `--make "Chypre base" --strength 12 --in Jojoba`
  passes at `--batch 1`, where the oakmoss is `too little to weigh` and has no row among the levels.
  At `--batch 1000` it uses 145% of that limit.
- **Should missing data under a bottle that lists itself fail a blend?** Say that Oakmoss has `contains`
  lines for oakmoss, for banned atranol and for a Solvent with no data. A mixture with
  `contains 20% oakmoss` passes. The report says that the bottle wasn't traced, as an earlier ticket
  asked, but not that a ban or missing data lies under it. Rules 3 and 4 in NOTES.md have no exception.
- **Should a footnote mark be part of a name?** A blend with 10% of a material that has
  `contains 80% eugenol*` passes `limit 0.5% eugenol`. So it does with `eugenol.`, `eugenol,`,
  `max eugenol` or `Eugenol (CAS 97-53-0)`. Only the "Declared, but" and "Limited, but" lines show it.
- **Should `--every-line` lower several lines if one can't give all the steps?** This is the open
  question in NOTES.md. A formula of 100, 100, 1 and 1 g is refused at `--batch 0.04`, though there's a
  step for each line.

## 2027-01-07, second review, at bb7b3eb
Two small bugs, both about names. The code is as it was for the first review, so its findings stand.

### What was tried
- The program's answers, given back to it, on 600 generated books in 2,943 runs. Shuffling a book's
  blocks changed no weight, level or verdict. All 495 runs at the printed strongest passed, and each of
  those sheets had the same levels when it was typed in as a formula. All 258 rooms passed when poured
  in, and failed with one step more. All 237 of "any amount" passed with 100,000 steps.
- Names with each of Unicode's dashes, spaces, format characters, case pairs and wide, raised or lowered
  forms, and with accents typed apart: about 6,400 pairs. Apart from bug 1 and the direction marks of
  the first review, only symbols and rare signs made another name, such as ⊝ and the braille blank.
- Ranges as safety data sheets have them (`1%-<5%`, `>=1 - <5%`, `5% ± 1%`, `0,5%`, `5 ppm`), which are
  all refused. Byte-order marks, file names that aren't UTF-8, and options with empty or stray values.
- Closed standard streams, an empty or misleading environment, a link to the program, a missing
  main.foreign, 24 runs at once, and killing the program or its Python during a run. None gave a wrong
  report, or exit 0 without one. A killed Python exits with 101, which README.md doesn't list.
- 20,000 lines in one material or one formula, 1,000 products and a circle of 50,000 blends each took
  under a second. With 100 lines, about 200 limits and layers of uneven bases that share each other,
  150 bases took 1 s, 400 took 3 s, 600 took 14 s (even without `--strength`) and 800 took 39 s.

### Bugs
**1. A Turkish name in capitals misses its limit, and the blend passes.**

    scale 0.01 g
    limit 0.01% metil öjenol
    material Rose
      contains 2% METİL ÖJENOL
    blend Trial
      1 g Rose

Run it with `--make Trial --batch 10`.
- Right: FAIL and exit 1, at 2% against 0.01%, as with `METIL ÖJENOL`. README.md says that case doesn't
  matter in a name, with no exception, and İ is the capital of i in Turkish.
- Got: PASS and exit 0. The two spellings do show, on the "Declared, but" and "Limited, but" lines.
  It's the same with `GÜL YAĞI` for `gül yağı`, and `GERANİOL` doesn't match `geraniol`. An owner with
  no Turkish supplier may prefer to keep this as a rule.

**2. A name with no limit is spelled as a later, deeper line has it.** No figure is affected.

    scale 0.01 g
    limit 0.5% eugenol
    material Mix
      contains 5% Limonene
      contains 5% Sub
    material Sub
      contains 1% LIMONENE
    blend Trial
      1 g Mix

Run it with `--make Trial --batch 10`.
- Right: `Declared, but with no limit: Limonene; Sub.` NOTES.md says that such a name is spelled as the
  first supplier's line that's reached has it. That's Mix's, both in the book and on the way from Trial.
- Got: `Declared, but with no limit: LIMONENE; Sub.`

### Gaps for the owner to decide
All were tried. The first two give PASS and exit 0, with no warning. The others err on the safe side.

- **Should the report say when a supplier's name is traced through one of your own blends?** Say that
  `blend Oakmoss` is your dilution, of `1 g Oakmoss absolute` and `9 g DPG`, and that the absolute has
  `contains 1% atranol`. A bought mixture with `contains 5% oakmoss` is taken to have that dilution in
  it. Its atranol shows as 0.005%, and passes `limit 0.01% atranol`, where neat oakmoss would give 0.05%.
  README.md allows this. If Oakmoss has a limit too, no "Declared, but" line names it.
- **Should a blank line or a comment end a block?** If you comment out just a `material` line, its
  `contains` lines go to the material above. Here Market amber then counts as having data, and a blend
  of it passes:

      material Market amber

      # material Jojoba
        contains nothing restricted

- **What should happen when a supplier lists a natural and also the total of what's in it?** Say that
  your Clove bud has 80% eugenol. A mixture with `contains 10% Clove bud` and `contains 8% eugenol` then
  shows 16% eugenol, and fails a limit of 10% that it really keeps.
- **Should the bottoms of a material's ranges be allowed to add up to more than 100%?** They can on such
  a sheet, as with `contains 60% Clove bud` and `contains 50% eugenol`. That exits with 2, even if the
  blend doesn't reach the material. Neither README.md nor NOTES.md gives this rule.
