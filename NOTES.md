# Notes

## Open questions
None.

## Rules that must always hold
These hold with the carrier on the sheet too, and with `--every-line`. A limit is one that applies: a
`limit` line, or an `allows` line of the product that I chose.

1. The weights on my sheet add up to exactly the batch weight, and my scale can show each of them.
2. A blend passes only if the weights on the sheet, and not the formula's ideal ones, keep every
   limit with every supplier's range at its top.
3. A substance is counted in full, however deep it lies and by however many routes it arrives.
4. A blend with a material that has no composition data never passes, however little there is of it.
5. If I add the room that's printed, or less, the blend still passes. One step of the scale more
   and it doesn't.
6. No other limit is closer to being broken than the one that's said to bind first.
7. A range counts at its top, toward the substance that I named, or the book is refused.
8. A second percentage on a line never silently becomes part of a substance's name.
9. Where a name's words break never keeps a substance from its limit, except between two digits.
10. Every name on a supplier's line that my blend reaches either has a limit or is named in the report
    as having none.
11. If a bottle's other lines or the blend's own limit are left out of the check, the report says so.
12. If I run the same command at the strongest that's printed, it passes. At each higher tenth, the
    sheet fails, the unrounded weights break a limit, or `--every-line` can't make a sheet.
13. Choosing a product never loosens a `limit` line, and another product's figures never affect my
    verdict.
14. With `--every-line`, I never get a sheet with a line that weighs nothing.
15. A line that isn't marked `raised` or `lowered` weighs exactly what it does without `--every-line`.
16. Commenting out a block's first line never gives its other lines to another material, blend or
    product.
17. No value that I give on the command line is silently dropped.
18. Names that differ only in footnote marks at their end, in the kind of quotation mark or how many
    are in a run, or between I, i, İ and ı are one name, wherever names meet.

## Other rules
- A limit is a percentage of the weight of the whole sheet, with its carrier if it has one.
- A product may have no `allows` lines. Just the `limit` lines then apply to it.
- A block ends at the next `scale`, `limit`, `material`, `blend` or `product` line, at a comment whose
  first word is one of the last three, or with its file.
- A comment's `#` signs may have spaces between them, and its first word runs to the next space. So
  `# # blend Old` ends a block, and `# blend: old` doesn't.
- The limit that binds first is the one with the largest part of its allowance used. The room for an
  oil also names the limit that stops that oil, which may be another.
- More oil is poured on top, so the batch grows.
- A base is weighed as one ingredient, and is taken to match its formula exactly. If a base was
  rounded when it was mixed, write its formula with the weights that went in.
- A substance with no limit doesn't stop a blend, since suppliers list many. The report names each
  one that the blend or the chosen oil reaches, even if the book describes it, so that a misspelling or
  a synonym can be seen. What's traced is spelled as its `material` or `blend` line has it, and the
  rest as the first supplier's line that's reached has it.
- A bottle that lists itself isn't traced when another material's supplier names it. If it has another
  `contains` line, the report names it, even if that line has no limit or the bottle is an ingredient too.
- A line that can't be read stops the run, wherever it is. An unknown ingredient, a missing density
  or a circle of blends stops it only if the blend or the chosen oil reaches it.
- Lines end with LF or CR LF. Any other line break in the middle of a line, such as a lone CR, is a
  mistake, even in a comment, since it would hide what follows it.
- One mistake is reported at a time. A name with a stray % is looked for once every line has been
  read, in the limits that apply, then in the products and then in the materials.
- A name on a `contains` line can't begin with any kind of dash, even after a whole range, as in
  `contains 72-88% - eugenol`. A range needs the keyboard's hyphen and %, so `72–88%` is a mistake.
- A digit of any script is a digit, and so is a raised one. An invisible character, such as a soft
  hyphen or a zero-width space, isn't a break, even between two digits.
- Spaces and dashes don't split a run of quotation marks. A combining acute or grave that begins a word
  is on no letter, so it's such a mark. A footnote mark inside a closing quote isn't at the name's end.
- Rounding takes every weight down to a step of the scale, and gives the steps left over to the lines
  that lost the most, or the earlier of a tie. It isn't steered to get under a limit, or to give the
  blend's lines exactly their strength between them.
- `--every-line` isn't steered either: the heaviest line gives the steps even if that fails the blend.
  If it can't spare them, no other line is lowered, even where the batch has a step for every line.
- `--strength` is read as `--batch` is, by its value, so `5.0000000` is 5 and `1e1` is 10. It takes no %.
- `--every-line` takes no value, so giving it twice is the same as giving it once.
- A name that's in a formula twice gets two lines on the sheet.
- A base that's measured in ml needs a density of its own, since volumes don't always add.
- A limit on a base counts where that base is an ingredient. When it's the blend being made, the limit
  counts only with `--for` or `--strength`. Otherwise the report gives it, pass or fail.
- With `--for` and no strength, the sheet is 100% blend, so any lower limit on the blend fails it.
- A carrier or an added oil doesn't count toward the blend's own limit just because the formula has it
  too. The carrier may be the blend itself, and then all of it counts.
