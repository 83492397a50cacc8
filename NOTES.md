# Notes

## Open questions
In each of these a blend gets PASS today, and the spec doesn't say whether it should.

- **Should a bottle that lists itself be traced when a supplier names it?** Say that Oakmoss has
  `contains 100% oakmoss` and `contains <1% atranol`, and a mixture has `contains 20% oakmoss`. Today
  the mixture has no atranol, though it would without the first line. Missing data under the bottle is
  passed over too. Tracing it would also give rose oil the impurities of your bottle of geraniol. The
  book could have a line that says which is meant.
- **Should a limit on a base apply when that base is the blend being made?** Today it doesn't, and
  the report doesn't mention that limit, so that you can mix a base that's limited to 1%. A formula
  with just that base in it fails. The base could fail too, or the report could say that it's limited.
- **Should "Declared, but with no limit" also list materials?** Today it leaves out a name that the
  book describes, unless that's a bottle that lists itself. So if you stock `Methyleugenol`, and your
  limit on `methyl eugenol` matches some other line, nothing in the report shows the two spellings.
  Listing them would also name each carrier in a supplier's mixture.

## Rules that must always hold
1. The weights on my sheet add up to exactly the batch weight, and my scale can show each of them.
2. A blend passes only if the weights on the sheet, and not the formula's ideal ones, keep every
   limit with every supplier's range at its top.
3. A substance is counted in full, however deep it lies and by however many routes it arrives.
4. A blend with a material that has no composition data never passes, however little there is of it.
5. If I add the room that's printed, or less, the blend still passes. One step of the scale more
   and it doesn't.
6. No other limit is closer to being broken than the one that's said to bind first.
7. A range counts at its top, toward the substance that I named, or the book is refused.
8. A second percentage on a line never silently becomes part of a substance's name.
9. Where a name's words break never keeps a substance from its limit, except between two digits.

## Other rules
- A limit is a percentage of the weight of the blend on the sheet. To check a diluted product, put
  its carrier in the formula.
- The limit that binds first is the one with the largest part of its allowance used. The room for an
  oil also names the limit that stops that oil, which may be another.
- More oil is poured on top, so the batch grows.
- A base is weighed as one ingredient, and is taken to match its formula exactly. If a base was
  rounded when it was mixed, write its formula with the weights that went in.
- A substance with no limit doesn't stop a blend, since suppliers list many. The report names each
  one, so that a misspelling can be seen.
- A line that can't be read stops the run, wherever it is. An unknown ingredient, a missing density
  or a circle of blends stops it only if the blend or the chosen oil reaches it.
- Lines end with LF or CR LF. Any other line break in the middle of a line, such as a lone CR, is a
  mistake, even in a comment, since it would hide what follows it.
- One mistake is reported at a time. A name with a stray % is looked for once every line has been
  read, in the limits and then in the materials.
- A name on a `contains` line can't begin with any kind of dash, even after a whole range, as in
  `contains 72-88% - eugenol`. A range needs the keyboard's hyphen and %, so `72–88%` is a mistake.
- A digit of any script is a digit, and so is a raised one. An invisible character, such as a soft
  hyphen or a zero-width space, isn't a break, even between two digits.
- Rounding takes every weight down to a step of the scale, and gives the steps left over to the lines
  that lost the most, or the earlier of a tie. It isn't steered to get under a limit.
- If an option is given twice, as in `--make A --make B`, only the last counts.
- A name that's in a formula twice gets two lines on the sheet.
- A base that's measured in ml needs a density of its own, since volumes don't always add.
- A limit on a base counts where that base is an ingredient, and not when it's the blend being made.
