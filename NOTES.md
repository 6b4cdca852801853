# Notes

## Rules that must always hold

1. Nothing is ever rounded: a third of an inch, taken three times, is exactly an inch.
2. I'm only given a size that the scale offers, and no size on offer is nearer to my foot.
3. If my foot is exactly midway between two sizes, I'm shown both. Otherwise I'm never told that
   sizes tie.
4. A foot that's more than 5 mm outside a scale is never given a size on it.
5. If I'm shown a size that's more than 5 mm from my foot, I'm told exactly how far and which way,
   and otherwise I get no such warning.
6. A pair goes by its longer foot: a size or a tie that I'm given is the one that this foot would get
   alone, by rules 2 and 3. Rules 4 and 5 hold for each foot. Swapping the two lengths never changes
   which sizes and widths I'm given.
7. I'm only told a width that the table gives for my size and girth: by the size's rows if it has
   any, and by the fittings if it has none. Otherwise I still get my size, and the reason why there's
   no width.
8. A fitting that I'm given is within 5 mm of my girth at the size shown, and no other fitting is
   nearer. If two such fittings are equally near, I'm shown both. Otherwise I'm never told that
   widths tie.
9. A converted size is for the same foot as the size that I gave, and a converted width is for
   exactly the girth of the width that I gave.
10. A line of my scales file that can't be understood, or that breaks a rule in README.md's "Slips in
    a pasted chart", is pointed out. It's never skipped or guessed at, and never gives me a width.
11. Two ways of writing the same sizes always give the same answers.
12. A size or a foot's length in a command gets the same answer with a fraction sign as with a slash.

## Other rules

### Sizes

- Each size that's shown gets its own width, even in a tie, and however far it is from the foot.
- The size that's named in "too short" or "too long" only says where the scale ends, and has no
  warning.
- If both feet of a pair are off a scale, the row speaks only of the longer.

### Widths

- A row of widths for a size that isn't on offer is accepted and never used, since a chart may cover
  more sizes than a workshop makes.
- Nothing is interpolated from rows: a girth in a gap between two ranges gets no width, a half size
  never borrows a neighbor's row, and a single girth covers only that exact girth.
- The girth is compared with the table as it was measured, with no allowance.
- On a scale without fittings, if there's no table, or no row for the size, that's the reason given
  even when the girth is missing.
- For `--width`, a label has just one girth in a size's rows if that's all they cover for it, as in
  `F: 246; F: 246` or `F: 246 to 246`. A girth of 0 there is refused, as `--girth 0mm` is.

### The file of scales

- One mistake anywhere in the file stops the command. The first that's found is reported.
- A line ends with LF or CR LF. Any other line break in the middle of one, such as a lone CR, is a
  mistake, even in a comment.
- Keys ignore case.
- Toe room may be 0, but no length may be negative.
- A `fittings` or `girth step` line that lacks the other is the line that's pointed out.
- A range with a unit at each end, as in `9 in to 240 mm`, names both for the rule on mixed units. A
  girth of 0 counts as a line's smallest there.

### Names and labels

- It never matters whether an accent is one character or two. In a scale's name, a dot above an i
  never counts, even if it's typed as a separate character.
- Invisible characters count, so a name or a label that ends in a zero-width space differs from the
  one without it.

### The command line

- If `--girth`, `--width` or `--scales` is given twice, the last one counts.
- A problem with the file is reported ahead of a foot's wrong length, unless there's a `--scales` and
  a foot's length starts with a minus.
- With `--scales`, a size such as `"-½ "`, with a space after its sign, is refused until it's put after
  `--`, and the message says so. That's a gap in rule 12.
