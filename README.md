# lasts

Gives a foot's shoe size on each of your sizing scales, and converts sizes between them. All the
arithmetic is in exact fractions. A foot that's exactly midway between two sizes is shown as a tie,
and a width is only named where one of your tables gives it.

Build it with `stet release -o out/lasts`, and run it in a folder that has a `scales.txt`, as this
one does. Or name another file with `--scales FILE`.

    $ out/lasts foot 26.5cm --girth 242mm
    Foot length: 265 mm (10 55/127 in)
    Girth: 242 mm (9 67/127 in)

    Scale       Size          Exact size  Width
    UK          8 1/2         8 38/127    none: this scale has no width table
    US-men      9 1/2         9 38/127    none: this scale has no width table
    US-women    10 1/2        10 38/127   none: this scale has no width table
    EU          41 1/2 (tie)  41 3/4      none: this scale has no width table
    EU          42 (tie)      41 3/4      none: this scale has no width table
    Mondopoint  265           265         none: this scale has no width table
    Example     42            42          medium

    $ out/lasts convert "8 1/2" UK Example
    From: UK 8 1/2
    Foot length: 266.7 mm (10 1/2 in)

    Scale    Size  Exact size  Width
    Example  42    42 51/200   none: no girth was given

`convert SIZE FROM [TO]` finds the foot that the size is made for, and sizes that foot. Without `TO`
it uses all the other scales, and it takes `--girth` too.

`convert 8 UK EU --width F` takes the girth that F has in UK 8, and answers as if you had given that
with `--girth`. Case counts in the label. If the size goes by `widths` rows, the label has to have
just one girth in them, since a range doesn't say which foot you mean. `--width` can't be used with
`--girth`, or with `foot`.

A scale's smallest and largest size each reach outward by half the distance to their nearest
neighbor on offer, and by 5 mm at most. A scale's only size reaches 5 mm each way. A foot that's
just at the end of that reach gets the size, and one that's past it is too short or too long. These
distances are measured from the foot that a size is made for.

A foot in a wide gap between sizes still gets the nearest. But if a size is more than 5 mm from the
foot, its cell says by how much and which way, as in `24 (43 1/3 mm too small)` or
`40 (tie, 53 1/3 mm too big)`.

A number can be written as `8.5`, `17/2`, `"8 1/2"` or `8½`, and a measurement ends with `mm`, `cm`
or `in`. The fraction signs are ½ ⅓ ⅔ ¼ ¾ ⅙ ⅚ ⅛ ⅜ ⅝ and ⅞. `-½` is a number, just as `-1/2` is, and not
an option. The exit code is 1 for a problem with the file, 2 for a wrong argument, and 3 if the output
couldn't be written.

## Sizing a pair

Give `foot` two lengths, the left and then the right, each with its own unit. There's one `--girth`,
for the pair.

    $ out/lasts foot 263mm 26.5cm
    Left foot: 263 mm (10 45/127 in)
    Right foot: 265 mm (10 55/127 in)
    Sized for: the right foot

If they're exactly as long, the last line says `both feet`. The table that follows is the one that
the longer foot gets alone, except that the shorter can show in two ways:

- If a size is more than 5 mm from it, the cell says so, as in `42 (6 mm too big for the left foot)`.
  A warning that names no foot comes first, and is for the one that the pair is sized for.
- If it's more than 5 mm below a scale's smallest size, the pair gets no size there, as in
  `too short: sizes start at 36 (the left foot)`.

## The file of scales

The `scales.txt` here has the usual formulas, and one made-up width table. Check them against your
own charts. A scale looks like this:

    [Workshop]
    unit = in                             # mm, cm or in
    start = size 0 at 8 1/3               # any one size, and the length of its last
    step = 1/3                            # how much the last grows for each whole size
    toe room = 15 mm                      # how much longer the last is than the foot
    sizes = 3 to 12 by 1/2; 13 to 15      # the sizes on offer. Without "by", they go up by 1
    widths 8 = E: 9 to 9 1/8; F: 9 1/4 to 9 3/8
    widths 8 1/2 to 9 = E: 232 to 236 mm; extra wide: 250 mm

The first five keys are each needed once, and there may be any number of `widths` rows. A row is for
one size or a range of them, and gives each label's girths. A range includes both its ends. A length
is in the scale's unit unless it has its own. A unit at just one end of a range is for both ends.

A scale's name ignores case, and counts `I`, `i`, `İ` and `ı` as one letter. So `KADIN` finds `[Kadın]`,
and a file can't have both. A name is printed as the file has it.

A label may be `E`, `4E`, `7`, `F 1/2` or `extra wide`. It can't have `=` in it, or a number between
two other words, since that's how a row looks when it has lost some of its punctuation. So write
`Width 6½`, and not `Width 6 1/2`.

### Graded fittings

If a maker gives one girth for each fitting at one size, and how much it grows per size, write these
two lines. A scale has both or neither, each once.

    fittings 8 = E: 9; F: 9 1/4; G: 9 1/2    # one size, and each fitting's one girth in it
    girth step = 1/4                         # how much every girth grows for each whole size

So F is 9 3/8 in size 8 1/2. The size needn't be on offer, and the fittings may be in any order.
Labels and lengths are written as in a `widths` row, but with no ranges. No two fittings may have the
same label or girth. The girth step has to be above 0, and so does each girth, both as it's written
and in every size on offer.

You get the fitting that's nearest to your girth in the size shown, or both of two that are equally
near, as in `E or F (tie)`. A girth that's between two fittings, and more than 5 mm from both, falls
in a gap. The narrowest and the widest reach outward by half the distance to their neighbor, and by
5 mm at most, and an only fitting reaches 5 mm each way. A girth just at the end of that reach gets
the fitting.

`widths` rows are the maker's exceptions. A size that any row covers goes by its rows alone, even
where they name no width, and every other size goes by the fittings.

### Slips in a pasted chart

A `widths` or `fittings` line is refused, with its number and how to write it, if it has:

- **Mixed units that are far apart,** as `E: 229; F: 235; G: 241 mm` has on a scale in inches. If one
  cell has no unit, and another names a unit other than the scale's, the line's largest girth may be
  twice its smallest at most, counting both ends of every range. Other lines have no such limit, so
  write the unit in every cell.
- **A size or a girth with a slash, and no whole number before its fraction,** such as `91/4`, `7/8`
  or `1/2`. Write `9 1/4`, `0 1/2`, `½` or `0.5`, and `widths 7 to 8` for two sizes. Labels, other lines
  and the command's arguments may have any fraction.
- **A full-width `：`, `；` or `＝` in a label,** as in `F：9¼； G: 9½`. Retype it as `:`, `;` or `=`.

These slips leave a valid file, so they still can't be noticed, and may give you a wrong size or width
with no warning. Check for them yourself:

- A range whose ends are in different units, with just one written. `9 to 240 mm` starts at 9 mm.
- A whole line in the wrong unit, such as `E: 229; F: 235` on a scale in inches, or a wrong unit in a
  line where every cell has its own.
- A lost space in any other line. `step = 62/3` is 20 2/3, and not 6 2/3.
- Lost punctuation that leaves a valid label. `E230 F: 240` and `F 9¼,G: 9½` are each one width.
- A wrong digit, or a decimal point that's lost.

## What's proved, and what's tested

These are proved, for fractions of any size, whenever the program gives an answer. The proofs start
from numbers that have been read, and stop at the size, the warning or the width that's chosen.

Arithmetic:

- Sums, differences, products, quotients and comparisons are exact, and every fraction is in lowest
  terms.
- An amount in mm, cm or inches becomes millimeters exactly, and comes back unchanged.

Sizes:

- A range in `sizes` is accepted just when counting up by its interval lands on its last size, and
  it offers just the sizes that are counted on the way.
- The foot that a size is made for follows from the scale's start, step and toe room. A foot's exact
  size is the one that's made for that very foot.
- The size that's chosen for a foot is on offer, and is nearer to it than any other on offer. A tie
  is two different sizes that are equally near, and nearer than all the rest.
- A foot is off the scale just when it's past the smallest or largest size, and out of that size's
  reach. One that's more than 5 mm outside is never given a size.
- The choice is the same however the sizes on offer are split into ranges, ordered or repeated.
- A size has a warning just when it's more than 5 mm from the foot, and the warning has the exact
  distance and the right direction.
- A pair gets the size or the tie that its longer foot gets alone, except that it gets no size on a
  scale that either foot is more than 5 mm outside. Swapping the feet doesn't change the sizes.

Widths:

- A size goes by the fittings just when its scale has them and no `widths` row covers the size.
- Rows name a width just when they give one label, and no other, for the size and the girth. They
  never give a tie.
- A fitting that's chosen is within 5 mm of the girth in that size, and every other is further. A tie
  is two fittings, narrower first, that are within 5 mm, equally near, and nearer than all the rest.
- A girth gets no fitting just when it's in a gap, or out of the reach of the narrowest or the widest.
- When a size gets no width, the reason is the true one: no table, no row for the size, no girth, a
  girth that's below, above or between the size's widths, or several labels, with none left out.
- The check for mixed units finds girths far apart just when one of them is more than twice another.

Conversions:

- Without `--width`, `convert` takes a size just when it's on offer and its last is longer than the
  toe room.
- A conversion uses the very foot that the size is made for. If the other scale has a size for that
  same foot, it's the one that's chosen.
- With `--width`, it uses exactly the girth that the label has in that size: its only girth in the
  size's rows or, if there's no row, its fitting's.

A file that's accepted:

- Nothing is skipped. Each line that isn't blank or a comment gives a heading or a key. Each heading
  gives a scale, and each part between semicolons gives a width, a fitting or a range of sizes. This
  is proved by counting them, and says nothing of their values.
- Every key is a known one, and only `widths` comes more than once in a scale. `fittings` and
  `girth step` come together.

These jobs are only tested:

- Reading the arguments and the file: numbers, units, labels and comments, which scale a line belongs
  to, accepting a valid file, and the line that's blamed for a mistake. Over 11,000 slips in a sample
  file, and generated damage, are compared with a second reader in `src/tests/model_reader.tests`.
- Refusing a file in which a fitting's girth isn't above 0 in some size on offer. The check itself is
  proved, but not that the reader runs it.
- Refusing two fittings with one label, matching the label of `--width` however it's typed, and
  listing a size's labels when `--width` names one that it doesn't have.
- Noticing that a row of widths has lost some of its punctuation, and refusing the slips in a pasted
  chart. For mixed units only the comparison is proved, and not which lines and girths it's given.
- That a fraction sign in a command gets the same answer as a slash, and which names count as one.
- Finding the scales that a command names, and putting each size, warning and width in its place in
  the table. So it's only tested that each foot of a pair gets its warning, and that swapping the feet
  keeps the widths. Both commands are compared with a model on generated scales, with pairs both ways
  round, and `--width` is compared with `--girth`.
- All that's printed, and the exit codes.

Checked as the program runs: that a step or any other divisor is above 0, that a range goes from low
to high, that a scale has a size, and that a `fittings` line has a fitting. The reader refuses a file
that would break one of these.
