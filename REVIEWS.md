# Reviews

## 2027-01-07, at 307a9ab
Three small bugs, none of them in `--every-line`.

### What was tried
- 2,625 generated books, against a separate model in exact fractions. They mixed products, carriers,
  `--more` and `--every-line`, in batches down to one step. 724 had raised lines, and 441 were too
  small. The weights, marks, levels, first limit, room, strongest and exit code all agreed.
- About 100 odd ranges, names, amounts, encodings and options, with batches up to 9e12 g.
- A book given twice, cut short, empty, through a link and through a pipe, the report piped back in,
  a full disk for the output, and a fractions.py in the working folder.
- Large books with uneven amounts and 200 limits. 100 lines on 300 nested bases took 4 s, a chain of
  1,000 bases 3 s, and one of 3,000 took 20 s.

### Bugs
**1. Some quotation marks keep a substance from its limit, and the blend passes.**

    scale 0.01 g
    limit 0.5% Base "Mousse"
    material Fougere
      contains 20% Base «Mousse»
    blend Trial
      1 g Fougere

Run it with `--make Trial --batch 10`.
- Right: FAIL and exit 1, at 20% against 0.5%, as with `“Mousse”`. README.md says that the kind of
  quotation mark doesn't matter in a name.
- Got: PASS and exit 0. The two spellings do show, on the "Declared, but" and "Limited, but" lines.
  It's the same with `„Mousse“`, `″Mousse″` and `'Mousse'`, and with `d´Inde` or `d‛Inde` for `d'Inde`.

**2. The room for more of a base goes by a limit that doesn't apply.**

    scale 0.01 g
    limit 1.5% Citrus base
    material Lemon
      contains nothing restricted
    blend Citrus base
      1 g Lemon

Run it with `--make "Citrus base" --batch 10 --more "Citrus base"`.
- Right: any amount. The beaker is all Citrus base before and after, and NOTES.md says that a limit on
  the blend being made counts only with `--for` or `--strength`. By its rule 5, one step more than the
  room has to fail, but `--batch 10.16` passes.
- Got: `Room for more Citrus base: 0.15 g on top of the batch. Any more breaks the limit for Citrus base.`

**3. An invisible direction mark in a name stops the run.**

In the first book, write `contains 20% Base “Mousse”` and then U+200E, which pasted text may have.
- Right: FAIL and exit 1, as without the mark. README.md says that invisible characters don't matter
  in a name, and neither it nor NOTES.md has an exception.
- Got: exit 2, with the file and line and `the line has a control character`. It's the same with U+200F,
  U+202A, U+202C and U+2066. Nothing passes wrongly, so the owner may prefer to keep this as a rule.

### Gaps for the owner to decide
README.md or NOTES.md allows each of these, but each could hurt. All were tried, and all but the last
get PASS and exit 0. The commands use example/*.txt.

- **Should a second `--for` be refused?** `--make "Chypre base" --batch 30 --strength 8 --in Jojoba
  --for "Lip balm" --for "Body oil"` passes, and the report never mentions Lip balm, for which it fails.
- **Should a pass that's due only to rounding say so?** `--make "Chypre base" --strength 12 --in Jojoba`
  passes at `--batch 1`, where the oakmoss is `too little to weigh` and has no row among the levels.
  At `--batch 1000` it uses 145% of that limit.
- **Should missing data under a bottle that lists itself fail a blend?** Say that Oakmoss has `contains`
  lines for oakmoss, for banned atranol and for a Solvent with no data. A mixture with
  `contains 20% oakmoss` passes. The report says that the bottle wasn't traced, as an earlier ticket
  asked, but not that a ban or missing data lies under it. Rules 3 and 4 in NOTES.md have no exception.
- **Should a footnote mark be part of a name?** A blend with 10% of a material that has
  `contains 80% eugenol*` passes `limit 0.5% eugenol`. So it does with `eugenol.`, `eugenol,`,
  `max eugenol` or `Eugenol (CAS 97-53-0)`. Only the "Declared, but" and "Limited, but" lines show it.
- **Should `--every-line` lower several lines if one can't give all the steps?** This is the open
  question in NOTES.md. A formula of 100, 100, 1 and 1 g is refused at `--batch 0.04`, though there's a
  step for each line.
