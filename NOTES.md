# Notes

## Open questions
None.

## Rules that must always hold
A limit is one that applies: a `limit` line, or an `allows` line of the product that I chose. The sheet
is the one that's printed, with any carrier and any line that `--every-line` changed.

1. The weights on my sheet add up to exactly the batch weight, and my scale can show each of them.
2. A blend passes only if the weights on the sheet, and not the formula's ideal ones, keep every
   limit with every supplier's range at its top.
3. A substance is counted in full, however deep it lies and by however many routes it arrives. The
   exception is a bottle that lists itself: where another material's supplier names it, its other lines
   aren't traced.
4. A blend with a material that has no composition data never passes, however little there is of it.
   This has the same exception, for a material that's on such a bottle's other lines.
5. If I add the room that's printed, or less, the blend still passes. One step of the scale more and it
   doesn't. The exception is the room for more of the blend that's being made. That goes by the blend's
   own limit even without `--for` or `--strength`, so a larger batch may still pass.
6. No other limit is closer to being broken than the one that's said to bind first.
7. A range counts at its top, toward the substance that I named, or the book is refused. A second
   percentage on a line never silently becomes part of a name.
8. Names are one name, wherever they meet, if they differ only in where their words break (except
   between two digits), in footnote marks at their end, in the kind of quotation mark or how many are in
   a run, or between I, i, İ and ı.
9. The report says what wasn't checked: each name with no limit on a supplier's line that my blend
   reaches, each bottle whose other lines were left out, and the blend's own limit if it was left out.
10. If I run the same command at the strongest that's printed, it passes. At each higher tenth, the
    sheet fails, the unrounded weights break a limit, or `--every-line` can't make a sheet.
11. Choosing a product never loosens a `limit` line, and another product's figures never affect my
    verdict.
12. With `--every-line`, I never get a sheet with a line that weighs nothing, and each line whose weight
    the option changed is marked `raised` or `lowered`.
13. Commenting out a block's first line never gives its other lines to another material, blend or
    product.
14. No value that I give on the command line is silently dropped.

## Other rules
### Reading the book
- Lines end with LF or CR LF. Any other line break in the middle of a line, such as a lone CR, is a
  mistake, even in a comment, since it would hide what follows it.
- A block ends at the next `scale`, `limit`, `material`, `blend` or `product` line, or with its file.
- A comment's `#` signs may have spaces between them, and its first word runs to the next space. So
  `# # blend Old` ends a block, and `# blend: old` doesn't.
- A product may have no `allows` lines. Just the `limit` lines then apply to it.
- A name on a `contains` line can't begin with any kind of dash, even after a whole range, as in
  `contains 72-88% - eugenol`. A range needs the keyboard's hyphen and %, so `72–88%` is a mistake.
- A line that can't be read stops the run, wherever it is. An unknown ingredient, a missing density
  or a circle of blends stops it only if the blend or the chosen oil reaches it.
- One mistake is reported at a time. A name with a stray % is looked for once every line has been
  read, in the limits that apply, then in the products and then in the materials.

### Names
- A digit of any script is a digit, and so is a raised one. An invisible character, such as a soft
  hyphen or a zero-width space, isn't a break, even between two digits.
- Spaces and dashes don't split a run of quotation marks. A combining acute or grave that begins a word
  is on no letter, so it's such a mark. A footnote mark inside a closing quote isn't at the name's end.

### Weighing
- Rounding takes every weight down to a step of the scale, and gives the steps left over to the lines
  that lost the most, or the earlier of a tie. Neither it nor `--every-line` is steered to get under a
  limit, or to give the blend's lines exactly their strength between them.
- A name that's in a formula twice gets two lines on the sheet.
- A base is taken to match its formula exactly. If a base was rounded when it was mixed, write its
  formula with the weights that went in.
- `--strength` is read as `--batch` is, by its value, so `5.0000000` is 5 and `1e1` is 10. It takes no %.

### The blend's own limit
- With `--for` and no strength, the sheet is 100% blend, so any lower limit on the blend fails it.
- A carrier or an added oil doesn't count toward the blend's own limit just because the formula has it
  too. The carrier may be the blend itself, and then all of it counts.

### The report
- A substance with no limit doesn't stop a blend, since suppliers list many. If its name is traced, the
  report spells it as its `material` or `blend` line does. Otherwise it may be spelled as any supplier's
  line that's reached has it, and not always the first.
- A bottle that wasn't traced is named even if its other lines have no limit, or if the bottle is an
  ingredient too.
- The limit that stops the chosen oil may not be the one that binds first.
