# Notes

## Rules that must always hold

1. Nothing is ever rounded: a third of an inch, taken three times, is exactly an inch.
2. I'm only given a size that the scale offers, and no size on offer is nearer to my foot. For a
   pair, that's the longer foot.
3. If my foot is exactly midway between two sizes, I'm shown both. Otherwise I'm never told that
   sizes tie. For a pair, that's the longer foot.
4. A foot that's more than 5 mm outside a scale is never given a size on it, alone or in a pair.
5. I'm only told a width that the table gives for my size and girth: by the size's rows if it has
   any, and by the fittings if it has none. Otherwise I still get my size, and the reason why there's
   no width.
6. A converted size is for the same foot as the size that I gave.
7. A line of my scales file that can't be understood is pointed out, and never skipped or guessed at.
8. Two ways of writing the same sizes always give the same answers.
9. If I'm shown a size that's more than 5 mm from my foot, I'm told exactly how far and which way,
   and otherwise I get no such warning. That goes for each foot of a pair.
10. A fitting that I'm given is within 5 mm of my girth at the size shown, and no other fitting is
    nearer.
11. If two such fittings are equally near, I'm shown both. Otherwise I'm never told that widths tie.
12. A converted width is for exactly the girth of the width that I gave.
13. A size that I'm given for a pair is one that its longer foot would get alone.
14. Swapping the two lengths never changes which sizes and widths I'm given.
15. A line of widths or fittings that breaks a rule in README.md's "Slips in a pasted chart" is
    pointed out, and never gives me a width.
16. A size or a foot's length in a command gets the same answer with a fraction sign as with a slash.

## Other rules

- A conversion keeps the foot, and not the last, since two scales may allow different toe room.
- A foot in a wide gap between sizes gets the nearest, or both of a tie, each with its width, however
  far that is. Rule 9's warning goes in the Size cell. The size that's named in "too short" or "too
  long" only says where the scale ends, and has no warning.
- A shorter foot that's below a scale by 5 mm or less doesn't cost the pair its size, even where it
  would be too short alone. If both feet are off a scale, the row speaks only of the longer.
- A row of widths for a size that isn't on offer is accepted and never used, since a chart may cover
  more sizes than a workshop makes.
- If a size's rows have two labels for one girth, as when two ranges share an end, no width is
  named, and the reason lists the labels.
- A girth in a gap between two ranges gets no width, and a half size never borrows a neighbor's row.
  Nothing is interpolated from rows, and a single girth in a row covers only that exact girth.
- The girth is compared with the table as it was measured, with no allowance.
- On a scale without fittings, if there's no table, or no row for the size, that's the reason given
  even when the girth is missing.
- A girth that's midway between two fittings, but more than 5 mm from them, is in a gap, and no tie.
- A `fittings` or `girth step` line that lacks the other is the line that's pointed out. A second
  `fittings` line is a mistake even if it's for another size.
- A fitting's girth has to be above 0 at every size on offer, even one that goes by its rows.
- For `--width`, a label has just one girth in a size's rows if that's all they cover for it, as in
  `F: 246; F: 246` or `F: 246 to 246`. A girth of 0 there is refused, as `--girth 0mm` is.
- Each size of a tie gets its own width.
- A tie, a missing width and a foot that's off a scale are all answers, and exit with 0.
- One mistake anywhere in the file stops the command. The first that's found is reported.
- A range with a unit at each end, as in `9 in to 240 mm`, names both for the rule on mixed units. A
  girth of 0 counts as a line's smallest there.
- A line ends with LF or CR LF. Any other line break in the middle of one, such as a lone CR, is a
  mistake, even in a comment.
- Scale names and keys ignore case, and two scales can't share a name. Labels keep their case, so
  `E` and `e` are two widths. It never matters whether an accent is one character or two.
- In a scale's name, a dot above an i never counts, even if it's typed as a separate character.
- Invisible characters in names and labels count, so a name that ends in a zero-width space differs
  from the one without it.
- Measurements and steps have to be above 0. Toe room may be 0, but no length may be negative.
- The ranges in `sizes` may overlap and be in any order, and each has to land on its last size.
- `convert` refuses a size that its scale doesn't offer, or whose last is no longer than the toe room.
- If `--girth`, `--width` or `--scales` is given twice, the last one counts.
- With `--scales`, a foot's length that starts with a minus is reported ahead of a problem with the file.
  A size such as `"-½ "`, with a space after its sign, is refused there until it's put after `--`,
  and the message says so. That's a gap in rule 16.
