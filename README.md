# blend

`blend` is a command for a perfumer who mixes oils from bases that are themselves mixtures. You give it
a *book* of your materials, formulas and limits, and name a blend and a batch. It prints the weights to
put on your scale, traces restricted substances through every base, and says whether those weights keep
your limits. It can also find how much more of an oil you can add, and the strongest that you can make
a blend in a carrier.

## A first sheet
A book is plain text, in one file or several. These lines are from the one in example/, whose figures
are made up:

```
scale 0.01 g
limit 0.5% eugenol

material Clove bud
  density 1.05 g/ml
  contains 72-88% eugenol
  contains <0.1% methyl eugenol

material Jojoba
  density 0.865 g/ml
  contains nothing restricted

blend Spice base
  1 ml Clove bud
  9 ml Jojoba
```

Build the program with `stet build`, which needs Python 3.11 or later and a C compiler. That writes
tmp/main, and the folder tmp/main.foreign, which has to stay beside it. This command then weighs 30 g of
the example's blend Evening, and asks how much more rose it could take:

    tmp/main example/shop.txt example/limits.txt --make Evening --batch 30 --more "Rose otto"

```
Evening: 30.00 g, weighed to 0.01 g

  Ingredient     Weigh  Scale reads
  Chypre base   2.48 g       2.48 g
  Spice base    0.62 g       3.10 g
  Rose otto     0.06 g       3.16 g
  Jojoba       26.84 g      30.00 g

  Restricted          Level  Limit   Used
  eugenol           0.4305%   0.5%  86.1%
  methyl eugenol    0.0085%  0.01%  84.7%
  geraniol          0.0879%     2%   4.4%
  citral            0.0459%   0.6%   7.7%
  Oakmoss absolute  0.0996%   0.1%  99.6%

Declared, but with no limit: limonene.

Binds first: Oakmoss absolute, which comes from
  Chypre base  0.0996%

Room for more Rose otto: 0.02 g on top of the batch. Any more breaks the limit for methyl eugenol.

PASS: every limit is kept.
```

Each level is a percentage of the whole batch's weight. It goes by the weights that are printed, with
every supplier's range at its top, and is rounded up. The limit that binds first is the one with the
largest part of its allowance used. The room is how much of the oil you can pour on top, so that the
batch grows. A blend fails if it breaks a limit, or if it has a material with no composition data.

## The command
The command takes the book's files, in any order, and these options. The first two are required.

| Option | Meaning |
|-|-|
| `--make NAME` | This is the blend to weigh. |
| `--batch GRAMS` | This is how much to make. It has to be a whole number of the scale's steps. |
| `--more OIL` | The report gives the room for more of this material or blend. |
| `--for PRODUCT` | That product's limits apply as well. |
| `--strength PERCENT --in CARRIER` | The blend is diluted to that strength in the carrier. |
| `--every-line` | A line that would round to nothing gets one step of the scale. |

It's a mistake to give an option that takes a value more than once, even with the same value.
`--every-line` takes none, so it can be given twice.

The command exits with 0 if the blend passes, 1 if it doesn't, 2 for a mistake in the book or the
command, 3 if the output was lost, and 101 if its Python is killed.

### What wasn't checked
The paragraph after the levels says what wasn't checked. It doesn't change the verdict, and a line
with nothing to say is left out.

| Line | What it has |
|-|-|
| `Declared, but with no limit: …` | Every name without a limit on a `contains` line that the sheet or the chosen oil reaches, even one that the book describes. |
| `Limited, but nowhere else in the book: …` | The limits that match no material, blend or `contains` line. |
| `Declared, but not traced through your bottle: …` | The bottles that list themselves and something else, and that such a line of another material names. |
| `Citrus base is limited to 1.5% of a blend that uses it.` | The limit on the blend that's being made. Without `--for` or `--strength` it doesn't apply, so that you can mix your bases. The room for more of that blend still goes by it. |
| `Not checked for: …` | The book's products, if there's no `--for`. |

### Products and strengths
example/products.txt has this product:

    product Body oil
      allows 0.3% eugenol
      allows 1% geraniol

This command makes it with 8% of a blend:

    tmp/main example/*.txt --make "Chypre base" --batch 30 --for "Body oil" --strength 8 --in Jojoba

```
Chypre base at 8% in Jojoba, for Body oil: 30.00 g, weighed to 0.01 g

  Ingredient          Weigh  Scale reads
  Bergamot           1.73 g       1.73 g
  Spice base         0.58 g       2.31 g
  Oakmoss absolute   0.03 g       2.34 g
  Rose otto          0.06 g       2.40 g
  Jojoba            27.60 g      30.00 g

  Restricted          Level  Limit    Used
  eugenol           0.2052%   0.3%   68.4%
  methyl eugenol    0.0043%  0.01%   42.3%
  geraniol          0.0440%     1%    4.4%
  citral            0.0424%   0.6%    7.1%
  Oakmoss absolute  0.1000%   0.1%  100.0%

Declared, but with no limit: limonene.

Binds first: Oakmoss absolute, which comes from
  Oakmoss absolute  0.1000%

Strongest for this batch: 8.3%.

PASS: every limit is kept.
```

- `--for` applies that product's `allows` lines as well as the `limit` lines. Where both have a name,
  the lower figure applies, with the `limit` line's spelling and position. The whole report goes by the
  limits that apply, and it's a mistake if none does.
- `--strength 8 --in Jojoba` makes the batch 8% blend by weight, and the rest a carrier, which is any
  material or blend. Each needs the other. A strength is above 0 and below 100, with up to six places.
  The carrier has the sheet's last line, and is rounded with the rest. `--more` pours on top of it all.
- With `--for` or `--strength`, a limit on the blend itself applies. The printed weights of the blend's
  lines count toward it, and so does any of the blend that's in the carrier or the added oil.
- With `--strength`, the report gives the strongest for this batch. That's the highest of 0.1%, 0.2% …
  99.9% at which the same command would pass, and the unrounded weights would keep every limit too, or
  else `none`. **A weaker one may still fail,** through rounding or the carrier's own substances.

### Small trial batches
In a small batch a line may round to nothing, and is then marked `too little to weigh`. To have a little
too much of it instead, add `--every-line`, which goes with any of the other options:

    tmp/main example/shop.txt example/limits.txt --make Evening --batch 1 --every-line

The report then has this sheet:

```
  Ingredient    Weigh  Scale reads
  Chypre base  0.08 g       0.08 g
  Spice base   0.02 g       0.10 g
  Rose otto    0.01 g       0.11 g  raised
  Jojoba       0.89 g       1.00 g  lowered
```

- The sheet is first rounded as usual. Then each line that came to nothing gets one step of the scale,
  and is marked `raised`. Those steps all come off the line that was heaviest after rounding, or the
  earlier of a tie, which is marked `lowered`. Either may be the carrier's. No other line changes.
- A base is weighed as one line, so nothing inside it is raised.
- The whole report goes by these weights, so **a raised line can fail a blend** that passes without the
  option. The sheet above does, with too much methyl eugenol from the rose.
- If the heaviest line can't give all the steps and keep one, the batch is too small, even if other
  lines could spare them. That's a mistake, so the command exits with 2 and prints no sheet.
- The strongest is that of the same command, with `--every-line`. A strength for which the batch is too
  small doesn't count.

## The book
The book's files are UTF-8 text, with the lines below. A `material`, `blend` or `product` line starts a
*block*, and the lines after it describe that thing. NOTES.md has a few rarer rules.

| Line | Meaning |
|-|-|
| `scale 0.01 g` | The scale's resolution. The book has one. |
| `limit 0.5% eugenol` | The most that a sheet may have, by weight, of a substance, a material or a base. |
| `product Body oil` | Starts a product, which takes only `allows` lines. It may share a material's or a blend's name. |
| `allows 0.3% eugenol` | A limit that applies only with `--for` that product. |
| `material Clove bud` | Starts something that you buy. With no `contains` line it has no composition data, and a blend that has any of it fails. |
| `contains 72-88% eugenol` | The supplier's range, by weight. `72% - 88%`, `5%` and `<0.1%` work too. |
| `contains nothing restricted` | The supplier declares that there's nothing to list. |
| `blend Spice base` | Starts a formula. |
| `2 g Clove bud`, `9 ml Jojoba` | An ingredient, which is a material or another blend. The amounts are proportions, and are scaled to the batch. |
| `density 1.05 g/ml` | Needed by a material or a blend that's measured in ml. |
| `# a comment` | Needs a line of its own. |

A line that can't be read, or that the rules below refuse, stops the run even if the blend doesn't
reach it. The command then exits with 2, prints nothing on standard output, and gives the file and line
on standard error.

### Comments and blocks
- A comment whose first word, after its `#` signs and any spaces, is `material`, `blend` or `product`,
  in lower case, ends the block above it. A `contains`, `density`, `allows` or ingredient line that it
  cuts off is a mistake, so comment out the whole block. Blank lines and other comments end nothing.
- **If you delete a block's first line, that can't be noticed.** Its other lines join the block above,
  and a blend may then pass that shouldn't.

### Names
These rules go for every name in the book, and for `--make`, `--for`, `--in` and `--more`. The report
still spells a name as the book has it.

- Case doesn't matter in a name, and nor do spaces and dashes of any kind, so `methyleugenol` is
  `Methyl eugenol`. The exception is between two digits, where any run of them is one break:
  `Base 1-2` is `base 1 2`, and isn't `Base 12`.
- Any run of `*`, `†`, `‡`, `.`, `,`, `;` and `:` at the end of a name doesn't count, with or without
  spaces, so `eugenol*` is `eugenol`. Elsewhere they do, so `Base 1.5` isn't `Base 15`. A name of only
  those marks, spaces and dashes is a mistake.
- Every quotation mark, apostrophe and prime is the same mark, single or double, and so is an acute or
  a grave accent that's typed by itself. A run of them is one mark. So `Base «Mousse»` is
  `Base 'Mousse'` and `d´Inde` is `d'Inde`, but `Base Mousse` is another name.
- I, i, İ and ı are one letter, so `GÜL YAĞI` is `gül yağı`. Other accents still count.
- Invisible characters don't matter in a name, and nor does whether a character is wide, raised or
  lowered. So a name that's pasted with a soft hyphen in it matches the one that you typed, and
  `Δ³–carene` is `Δ3-carene`. The exception is a direction mark, such as U+200E. A line that has one is
  refused, unless it's a comment.
- **Any other difference in spelling makes another name.** `eugenol methyl ether` doesn't count toward
  a limit on `methyl eugenol`, nor `α-ionone` toward `alpha-ionone`, and a Cyrillic е isn't an e. A stray
  word or a raised digit makes another name too, so `max eugenol` and `eugenol¹` aren't `eugenol`. Read
  the report's lines that begin "Declared, but" and "Limited, but", which show such names.

### Numbers and ranges
- A percentage can have nine decimal places, and any other number six.
- On a `contains` line, a hyphen straight after the first percentage always begins the top of a
  range, with or without spaces. So `72% - 88%` and `72%-88%` mean exactly what `72-88%` means. If no
  top with its % follows, or the bottom is above the top, the line is a mistake.
- A material whose ranges' bottoms add up to more than 100% is refused.
- A name on a `contains`, `limit` or `allows` line may have a % in it only if the book describes a
  material or a blend of that name, such as `Oakmoss 10% in DPG`. That may be earlier or later, in any
  file. So `contains 72% to 88% eugenol`, `contains 5% citral, 80% eugenol` and
  `limit 0.5% - 1% eugenol` are mistakes, the last even if you stock a `1% eugenol`. That goes for
  the signs ％, ﹪ and ٪ too.
- **Other stray words can't be told from the name, so they become part of it.**
  `contains 72% to 88 eugenol` and `contains 80% eugenol by GC` count nothing toward eugenol, and
  `limit 0.5% - 1 eugenol` doesn't limit it. The blend can still pass, so read the "Declared, but" and
  "Limited, but" lines.

### What's traced
- If a `contains` line names a material or a blend, that's traced too. The exception is a bottle of
  one substance that lists itself, as in `material Geraniol` with `contains 97-99% geraniol`. Other
  suppliers' geraniol is then just the substance, without that bottle's impurities or missing data,
  and the report says so if the bottle has other lines. To have a natural such as oakmoss traced in
  other suppliers' mixtures, don't have it list itself.
- **A supplier's name is traced through your own blend of that name.** So if you call your dilution
  Oakmoss, what's in a supplier's oakmoss is understated, with no warning.
- If a supplier lists both a natural that you describe and the total of a substance in it, both count.

## What's proved
The compiler proves the rules below for every input. They're about the runs that make a sheet, and don't
say that a good book gets one. They start from the book as it was read, and end at the figures that go
into the report. **Reading the book, matching its names, Python's sums and printing the figures are
only tested.** `stet prove --list-claims` lists the claims.

A limit below is one that applies. All the rules share these exceptions:
- Where a supplier names a bottle that lists itself, the bottle's other lines aren't traced. So neither
  a restricted substance nor missing data under them fails the blend.
- Where such a bottle is an ingredient, only the percentage that it lists counts toward a limit on its
  name.
- Without `--for` or `--strength`, the sheet doesn't count toward a limit on the blend that's being
  made. Any of that blend in the chosen oil still counts, for the room.

These hold for every book:
- The limits that apply are the `limit` lines and the `allows` lines of the product on the command line,
  at the lower figure where both have a name. No `limit` line is lost or loosened, and no other
  product's figures come into it.
- The sheet is for the blend and the batch on the command line, and the book's scale. It has each
  line of that blend's formula, in order, and then the carrier on the command line, if there is one.
- Its weights add up to exactly the batch, and the scale can show each.
- Each weight is less than one step from its exact share, unless `--every-line` marked it `raised` or
  `lowered`. The share goes by the formula and any strength, with ml turned into grams by density.
- With `--every-line`, no line weighs nothing. Each that rounded to nothing has one step and is marked
  `raised`. The heaviest line after rounding, or the earlier of a tie, gives all those steps and is
  marked `lowered`. Every other line is unmarked, and weighs what it does without the option.
- Python is given all that's in the sheet's lines and the chosen oil, at any depth and by every route.
  Each base has its formula's weights, each supplier's range is at its top, and each name counts toward
  its own limit.
- With `--for` or `--strength`, the whole weight of the blend's lines counts toward a limit on the blend.
- A blend never passes if it has a material with no composition data, at any depth, in a base, in
  the carrier or under a supplier's mixture. No other blend is failed for missing data.
- Every name on a supplier's line that the blend, the carrier or the chosen oil reaches, at any depth,
  has a limit or is listed as not checked. That list also has each bottle whose other lines weren't
  traced, a limit on the blend itself if it was left out, and each product if none was chosen.
- No sheet is made if a name on a `limit`, `allows` or `contains` line has a % in it, unless the book
  describes a material or a blend of that name. That `limit 0.5% - 1% eugenol` is refused even if you
  stock a `1% eugenol` is only tested.
- The verdict begins with PASS if the blend passes, and otherwise with FAIL.
- Once its options are accepted, the command exits with 0 only if the blend passes and its report was
  written. That a bad or repeated option is refused is only tested.

These hold if Python's sums are right:
- A blend that has all its data passes exactly when the sheet's weights keep every limit.
- The strongest is the highest tenth at which the same batch has a sheet that passes, and its unrounded
  weights keep every limit too. It's `none` only if there's no such tenth. With `--every-line`, it goes
  by the sheets that the option makes.
- Of the limits on things that are in the blend, none has more of its allowance used than the one
  that binds first.
- Adding the room for the chosen oil, or any smaller number of the scale's steps, keeps every limit.
  One more step breaks the limit that's named. Room is given unless the blend fails or the oil lacks
  data.
- Percentages are rounded up, by less than one in their last place. For a limit above 0, the figure
  for "Used" is over 100% exactly when that limit is broken.

## What's only tested
- Reading the book's files is only tested. That includes finding the top in a range's text, telling a
  range from a name, matching names however they were typed, and giving a mistake's line.
- So is whether a run is refused: that a good book isn't, and that a circle of blends, a run with no
  limit, and a bad `--strength` or `--in` are.
- The Python (src/expansion.py) adds up the routes in exact fractions. The shape of its answer is
  checked on every call, but its values are only tested. It runs in a sandbox, without your files or the
  network.
- The printed text is only tested. That covers its sections, the place of each figure, name and mark,
  the order of the limits, the "comes from" rows, and the lists of names that lack data and of limits
  that matched nothing.
- In the paragraph on what wasn't checked, only tests show the wording, which line each name is on, how
  it's spelled, and that there's nothing twice and nothing that doesn't belong.
- Only tests show that a second run at the strongest that's printed passes, since that also needs the
  figure to be printed right and Python to answer as it did before.
- They also cover which lines get the steps that rounding leaves over, and the exit codes 1, 2 and 3.

There are four kinds of test:
- **Examples** run the whole command. They're in src/command/, which has a file for each subject.
- **A plain model** (src/model.tests) works out every table and list in the report without Python, and
  the program has to agree with it on generated books. Those have every kind of line, are made with and
  without each of `--for`, `--strength` and `--every-line`, and are tried right at their limits and a
  hair over.
- **Generated lines** test the reader. A range has to count at its top or be refused, a name with a %
  has to be described, and a line has to stay in its block or be refused, whatever is commented out.
  Names that are typed in different ways have to match just when the rules above say so.
- **Scripts** in test/ run the built program on the example book, on one of 3,000 materials, on blends
  nested 50,000 deep, and on a search for the strongest that has to try every tenth.

To run all the proofs and tests, use `stet prove --thorough` and then `stet test --thorough --scripts`.
