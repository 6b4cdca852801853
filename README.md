# lasts

`lasts` is a terminal command for shoemakers. You give it the length of a foot, and it prints that
foot's shoe size on each of your sizing scales. It also converts a size from one scale to another.
All the arithmetic is in exact fractions, so nothing is ever rounded. A foot that's exactly midway
between two sizes is shown as a tie, and a width is only named where one of your tables gives it.

The arithmetic, and the choice of a size and a width, are proved. Reading your file and your command,
and printing the answer, are only tested. The last section of this page says just what that covers.

This page uses a few words of the trade:

- A **last** is the foot-shaped form that a shoe is built around. It's longer than the foot, by an
  allowance that's called the **toe room**.
- A **scale** is one way of numbering lasts, such as the UK's. You copy yours into a file.
- The **girth** is the distance around the ball of the foot.
- A **width** is a maker's label for a girth, such as `F` or `medium`.
- A **fitting** is a width that has one girth in each size, and grows evenly from size to size.

## Sizing a foot

Build the program with `stet release -o out/lasts`. It reads its scales from `scales.txt` in the
folder where you run it, and this folder has one to start from. Give it the foot's length and, if you
want a width, its girth.

    $ out/lasts foot 26.5cm --girth 242mm
    Foot length: 265 mm (10 55/127 in)
    Girth: 242 mm (9 67/127 in)

    Scale       Size          Exact size  Width
    UK          8 1/2         8 38/127    none: this scale has no width table
    US-men      9 1/2         9 38/127    none: this scale has no width table
    US-women    10 1/2        10 38/127   none: this scale has no width table
    EU          41 1/2 (tie)  41 3/4      none: this scale has no width table
    EU          42 (tie)      41 3/4      none: this scale has no width table
    Mondopoint  265           265         none: this scale has no width table
    Example     42            42          medium

The table has these columns after the scale's name:

- **Size** is the nearest size that the scale offers. This foot is exactly midway between two EU
  sizes, so each has a row.
- **Exact size** is the size that would be made for this very foot, if every fraction of a size were
  on offer. It shows how near the choice was.
- **Width** is the label for this girth in that size, or else the reason why there's none.

A measurement ends with `mm`, `cm` or `in`, and has to be above 0. You can write a number as `8.5`,
`17/2`, `"8 1/2"` or `8½`.

## Sizing a pair

Give `foot` two lengths, the left and then the right, each with its own unit. The pair is sized for
the longer foot, and one `--girth` serves for both. The table warns you if a size is more than 5 mm
from either foot.

    $ out/lasts foot 259mm 26.5cm
    Left foot: 259 mm (10 25/127 in)
    Right foot: 265 mm (10 55/127 in)
    Sized for: the right foot

    Scale       Size                                          Exact size  Width
    UK          8 1/2 (7.7 mm too big for the left foot)      8 38/127    none: this scale has no width table
    US-men      9 1/2 (7.7 mm too big for the left foot)      9 38/127    none: this scale has no width table
    US-women    10 1/2 (7.7 mm too big for the left foot)     10 38/127   none: this scale has no width table
    EU          41 1/2 (tie)                                  41 3/4      none: this scale has no width table
    EU          42 (tie, 7 2/3 mm too big for the left foot)  41 3/4      none: this scale has no width table
    Mondopoint  265 (6 mm too big for the left foot)          265         none: this scale has no width table
    Example     42 (6 mm too big for the left foot)           42          none: no girth was given

## Converting a size

`convert SIZE FROM [TO]` finds the foot that a size is made for, and then sizes that foot, so each
scale adds its own toe room. The size has to be on offer. If you leave out `TO`, you get all the other
scales. You can give `--girth` here too.

    $ out/lasts convert "8 1/2" UK Example
    From: UK 8 1/2
    Foot length: 266.7 mm (10 1/2 in)

    Scale    Size  Exact size  Width
    Example  42    42 51/200   none: no girth was given

## Writing your scales

The `scales.txt` here has the usual formulas, and one made-up width table, so check them against your
own charts. You can edit it, or name another file with `--scales FILE`. A scale looks like this:

    $ cat samples/workshop.txt
    [Workshop]
    unit = in                             # mm, cm or in
    start = size 0 at 8 1/3               # any one size, and the length of its last
    step = 1/3                            # how much the last grows for each whole size
    toe room = 15 mm                      # how much longer the last is than the foot
    sizes = 3 to 12 by 1/2; 13 to 15      # the sizes on offer
    widths 8 = E: 9 to 9 1/8; F: 9 1/4 to 9 3/8
    widths 8 1/2 to 9 = E: 232 to 236 mm; extra wide: 250 mm

    $ out/lasts foot 268mm --girth 234mm --scales samples/workshop.txt
    Foot length: 268 mm (10 70/127 in)
    Girth: 234 mm (9 27/127 in)

    Scale     Size   Exact size  Width
    Workshop  8 1/2  8 54/127    E

The first five keys are each needed once, and the step has to be above 0. A length is in the scale's
unit unless it has its own. A range in `sizes` goes up by 1 unless it has a `by`, and it has to land on
its last size. The ranges may overlap, and be in any order.

A scale may have any number of `widths` rows. A row is for one size or a range of them, and its cells,
which are between semicolons, give each label's girths. A range includes both its ends, and a unit at
just one end is for both. If a size's rows give two labels for your girth, you're told both labels in
place of a width.

### Graded fittings

Some makers give one girth for each fitting at one size, and say how much it grows per size. For
those, write a `fittings` line and a `girth step` line. A scale has both or neither, each once.

    $ cat samples/graded.txt
    [UK]
    unit = in
    start = size 0 at 8 1/3
    step = 1/3
    toe room = 2/3
    sizes = 1 to 13 by 1/2
    fittings 8 = E: 9; F: 9 1/4; G: 9 1/2    # one size, and each fitting's one girth in it
    girth step = 1/4                         # how much every girth grows for each whole size

    [EU]
    unit = cm
    start = size 0 at 0
    step = 2/3
    toe room = 1 1/3
    sizes = 36 to 48
    fittings 42 = 6: 23.5; 7: 24; 8: 24.5
    girth step = 5 mm

So in UK 8 1/2, F has a girth of 9 3/8 in. You get the fitting nearest to your girth in the size
shown, or both of two that are equally near, as in `E or F (tie)`.

To convert a width along with its size, give `--width` in place of `--girth`. The program takes the
girth that this label has in the size, and answers as if you had given that girth.

    $ out/lasts convert "8 1/2" UK EU --width F --scales samples/graded.txt
    From: UK 8 1/2, width F
    Foot length: 266.7 mm (10 1/2 in)
    Girth: 238.125 mm (9 3/8 in)

    Scale  Size  Exact size  Width
    EU     42    42 1/200    7

### Slips in a pasted chart

A `widths` or `fittings` line is refused, with its number and how to write it, if it has one of these
slips:

- **Mixed units that are far apart,** as `E: 229; F: 235; G: 241 mm` has on a scale in inches. If one
  cell has no unit, and another names a unit other than the scale's, the line's largest girth may be
  twice its smallest at most, counting both ends of every range. Other lines have no such limit, so
  write the unit in every cell.
- **A size or a girth with a slash, and no whole number before its fraction,** such as `91/4`, `7/8`
  or `1/2`. Write `9 1/4`, `0 1/2`, `½` or `0.5`, and `widths 7 to 8` for two sizes. Labels, other lines
  and the command's arguments may have any fraction.
- **A full-width `：`, `；` or `＝` in a label,** as in `F：9¼； G: 9½`. Retype it as `:`, `;` or `=`.

These slips leave a valid file, so they still can't be noticed, and may give you a wrong size or width
with no warning. Check for them yourself:

- A range whose ends are in different units, with just one written. `9 to 240 mm` starts at 9 mm.
- A whole line in the wrong unit, such as `E: 229; F: 235` on a scale in inches, or a wrong unit in a
  line where every cell has its own.
- A lost space in any other line. `step = 62/3` is 20 2/3, and not 6 2/3.
- Lost punctuation that leaves a valid label. `E230 F: 240` and `F 9¼,G: 9½` are each one width.
- A wrong digit, or a decimal point that's lost.

## The finer rules

### The ends of a scale, and its gaps

The distances here are measured from the foot that a size is made for.

A scale's smallest and largest size each reach outward by half the distance to their nearest
neighbor on offer, and by 5 mm at most. A scale's only size reaches 5 mm each way. A foot that's
just at the end of that reach gets the size, and one that's past it is too short or too long.

A foot in a wide gap between sizes still gets the nearest. But if a size is more than 5 mm from the
foot, its cell says by how much and which way, as in `24 (43 1/3 mm too small)` or
`40 (tie, 53 1/3 mm too big)`.

### The shorter foot of a pair

A pair's table is the one that its longer foot gets alone, and if the feet are exactly as long, it's
sized for `both feet`. The shorter foot can show in just two ways:

- If a size is more than 5 mm from it, the cell says so and names the foot. A warning that names no
  foot comes first, and is for the one that the pair is sized for.
- If it's more than 5 mm below a scale's smallest size, the pair gets no size there, as in
  `too short: sizes start at 36 (the left foot)`. If it's below by 5 mm or less, the pair keeps its
  size, even where that foot would be too short alone.

### Fittings and rows

The size of a `fittings` line needn't be on offer, and the fittings may be in any order. Labels and
lengths are written as in a `widths` row, but with no ranges. No two fittings may have the same label
or girth. The girth step has to be above 0, and so does each girth, both as it's written and in every
size on offer.

A girth that's between two fittings, and more than 5 mm from both, falls in a gap. The narrowest and
the widest reach outward by half the distance to their neighbor, and by 5 mm at most, and an only
fitting reaches 5 mm each way. A girth just at the end of that reach gets the fitting.

On a scale with fittings, `widths` rows are the maker's exceptions. A size that any row covers goes by
its rows alone, even where they name no width, and every other size goes by the fittings.

If a size goes by its rows, the label of `--width` has to have just one girth in them, since a range
doesn't say which foot you mean. `--width` can't be used with `--girth`, or with `foot`.

### Names, labels and numbers

A scale's name ignores case, and counts `I`, `i`, `İ` and `ı` as one letter. So `KADIN` finds `[Kadın]`,
and a file can't have both. A name is printed as the file has it.

A label may be `E`, `4E`, `7`, `F 1/2` or `extra wide`, and its case counts. It can't have `=` in it, or
a number between two other words, since that's how a row looks when it has lost some of its
punctuation. So write `Width 6½`, and not `Width 6 1/2`.

The fraction signs are ½ ⅓ ⅔ ¼ ¾ ⅙ ⅚ ⅛ ⅜ ⅝ and ⅞. In a command, `-½` is a number, just as `-1/2` is, and
not an option.

### Exit codes

The exit code is 0 for any answer, even a tie, a missing width or a foot that's off a scale. It's 1
for a problem with the file, 2 for a wrong argument, and 3 if the output couldn't be written.

## What's proved, and what's tested

A rule that's proved has been checked by the compiler for every input, with fractions of any size, and
holds whenever the program gives an answer. The proofs start from numbers that have been read, and
stop at the size, the warning or the width that's chosen. A job that's only tested has been tried on
examples and on generated inputs.

This is proved of the arithmetic:

- Sums, differences, products, quotients and comparisons are exact, and every fraction is in lowest
  terms.
- An amount in mm, cm or inches becomes millimeters exactly, and comes back unchanged.

This is proved of sizes:

- A range in `sizes` is accepted just when counting up by its interval lands on its last size, and
  it offers just the sizes that are counted on the way.
- The foot that a size is made for follows from the scale's start, step and toe room. A foot's exact
  size is the one that's made for that very foot.
- The size that's chosen for a foot is on offer, and is nearer to it than any other on offer. A tie
  is two different sizes that are equally near, and nearer than all the rest.
- A foot is off the scale just when it's past the smallest or largest size, and out of that size's
  reach. One that's more than 5 mm outside is never given a size.
- The choice is the same however the sizes on offer are split into ranges, ordered or repeated.
- A size has a warning just when it's more than 5 mm from the foot, and the warning has the exact
  distance and the right direction.
- A pair gets the size or the tie that its longer foot gets alone, except that it gets no size on a
  scale that either foot is more than 5 mm outside. Swapping the feet doesn't change the sizes.

This is proved of widths:

- A size goes by the fittings just when its scale has them and no `widths` row covers the size.
- Rows name a width just when they give one label, and no other, for the size and the girth. They
  never give a tie.
- A fitting that's chosen is within 5 mm of the girth in that size, and every other is further. A tie
  is two fittings, narrower first, that are within 5 mm, equally near, and nearer than all the rest.
- A girth gets no fitting just when it's in a gap, or out of the reach of the narrowest or the widest.
- When a size gets no width, the reason is the true one: no table, no row for the size, no girth, a
  girth that's below, above or between the size's widths, or several labels, with none left out.
- The check for mixed units finds girths far apart just when one of them is more than twice another.

This is proved of conversions:

- Without `--width`, `convert` takes a size just when it's on offer and its last is longer than the
  toe room.
- A conversion uses the very foot that the size is made for. If the other scale has a size for that
  same foot, it's the one that's chosen.
- With `--width`, it uses exactly the girth that the label has in that size: its only girth in the
  size's rows or, if there's no row, its fitting's.

This is proved of a file that's accepted:

- Nothing is skipped. Each line that isn't blank or a comment gives a heading or a key. Each heading
  gives a scale, and each part between semicolons gives a width, a fitting or a range of sizes. This
  is proved by counting them, and says nothing of their values.
- Every key is a known one, and only `widths` comes more than once in a scale. `fittings` and
  `girth step` come together.

These jobs are only tested:

- Reading the arguments and the file: numbers, units, labels and comments, which scale a line belongs
  to, accepting a valid file, and the line that's blamed for a mistake. Over 11,000 slips in a sample
  file, and generated damage, are compared with a second reader in `src/tests/model_reader.tests`.
- Refusing a file in which a fitting's girth isn't above 0 in some size on offer. The check itself is
  proved, but not that the reader runs it.
- Refusing two fittings with one label, matching the label of `--width` however it's typed, and
  listing a size's labels when `--width` names one that it doesn't have.
- Noticing that a row of widths has lost some of its punctuation, and refusing the slips in a pasted
  chart. For mixed units only the comparison is proved, and not which lines and girths it's given.
- That a fraction sign in a command gets the same answer as a slash, and which names count as one.
- Finding the scales that a command names, and putting each size, warning and width in its place in
  the table. So it's only tested that each foot of a pair gets its warning, and that swapping the feet
  keeps the widths. Both commands are compared with a model on generated scales, with pairs both ways
  round, and `--width` is compared with `--girth`.
- All that's printed, and the exit codes. A test also runs the examples on this page.

A few rules are checked as the program runs: a step or any other divisor is above 0, a range goes from
low to high, a scale has a size, and a `fittings` line has a fitting. The reader refuses a file that
would break one of these.
