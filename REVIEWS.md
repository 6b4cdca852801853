# Reviews

These describe the program at the commits that they name. The bug and the questions in the first two
have since been settled, and README.md gives today's rules.

## 2027-01-06, at bbc404a

No wrong size, tie, warning or width was found. There's one small bug, in reading arguments.

### What was tried

- The cases in examples.jsonl and ticket.jsonl, and about 8,400 commands on generated scales against
  a separate model: one foot, pairs both ways round, `convert` and `--width`. Feet and girths were at
  midpoints, at 5 mm and at the ends of a reach, and 0.001 mm to each side. All of them agreed.
- Odd numbers, names and labels, lost punctuation, repeated rows and scales, other line endings and
  encodings, files cut short, links, pipes, the program's own output as its file, and a full disk.
- 50,000 scales, 100,000 rows, 100,000 ranges and a length of 20,000 digits. Each took under 2 s.

### Bugs

1. **A number that starts with `-½` is taken for an option.** This is minor: it's refused, and no wrong
   size is given. README.md allows `½` in a number.
   - With UK's `sizes = -½ to 13 by ½`, `convert -½ UK UK` should give size -1/2, since that's on
     offer. `convert -1/2 UK UK` does. It exits with 2, and says `unknown option "-½"`.
   - `foot 26cm -½in` should exit with 2 and say `right`, and `foot 0mm -½in` should say `left`, as the
     ticket for pairs asks. Both exit with 2, but only say `unknown option "-½"`.

### For the owner to decide

These follow README.md or NOTES.md, but could hurt a user.

1. **Should the shorter foot be able to cost a pair its size?** On the supplied Example scale,
   `foot 225mm` and `foot 220mm 225mm` give 36, but `foot 219mm 225mm` gives `too short`. The ticket
   says that the longer foot decides. Further up the scale the same 6 mm is only a warning:
   `foot 259mm 265mm` gives `42 (6 mm too big for the left foot)`. This is NOTES.md's open question.
2. **Should a fraction that's unlikely to be meant as one be refused in the file?** Take UK with
   README.md's `fittings 8 = E: 9; F: 9 1/4; G: 9 1/2` and `girth step = 1/4`. Neither of these warns:
   - A chart's double size is read as a fraction. `widths 7/8 = E: 9 1/4` is a row for size
     seven-eighths, which isn't on offer, so it's never used. `convert 8 UK UK --girth 9.25in` gives F,
     where `widths 7 to 8` gives E.
   - A space that's lost in pasting makes `F: 91/4`, or 22 3/4 in. `convert 8 UK UK --girth 9.35in`
     then gives G in place of F.
3. **Should a label such as `E230 F` be refused?** A row that's written `E230 F: 240`, for
   `E: 230; F: 240`, is accepted. E is lost, and a girth of 240 mm is told `E230 F`.

## 2027-01-06, at 7930447

A second review, of what the one above didn't try. No new bug was found. The code hasn't changed, so
the `-½` bug and the three questions above still stand.

### What was tried

- 3,500 commands on 700 scales that were built from a known size and fitting. Each time the file was
  written afresh, in other units, forms of number, orders of lines and base sizes for the fittings,
  with negative sizes among them. The printed size, width, length and girth were fed back to `convert`
  and `foot`, alone and as a pair. Every answer was the known one.
- The release that README.md says to build, beside `stet build`'s program, on over 100 commands: options
  that are short, joined, repeated, empty or between the feet, unquoted fractions, several mistakes
  at once, names and labels in other scripts or that look like options, and one scale inside another.
  The two always agreed.
- 300 runs while the file was being replaced by renaming. Each answered from one whole version.
- 100,000 labels for one girth, 100,000 fittings with different denominators, 200,000 accents on one
  letter, a step of 5,000 digits over 5,000, and `--width` to 20,000 scales. Each took under 1 s.

### For the owner to decide

README.md allows the first two, but they give a width that the user didn't mean, with no warning.
Their lines are added to the supplied UK scale, which is in inches, with `girth step = 1/4` after a
`fittings` line.

1. **Should a girth that's plainly in the wrong unit be refused in the file?** A unit at the end of a
   range is for both ends, but one at the end of a line is for its last cell alone.
   - With `fittings 8 = E: 229; F: 235; G: 241 mm`, E and F are read as inches, so F is 5,969 mm.
     `convert 8 UK UK --girth 236mm` gives G. With `mm` in each cell it gives F.
   - With `widths 8 = F: 9 to 240 mm`, the 9 is read as millimeters. `convert 8 UK UK --girth 150mm`
     gives F. With `9 in to 240 mm` that girth is below every width.
2. **Should a label with `：` or `；` in it be refused?** This widens question 3 above, since here no
   punctuation is missing. These are the full-width marks of a Chinese or Japanese chart. With
   `fittings 8 = E: 9; F：9¼； G: 9½`, F is lost, and `convert 8 UK UK --girth 9.18in` gives a plain E
   in place of F. The odd label isn't printed, so nothing shows the slip. `E: 9; F 9¼,G: 9½` does the same.
3. **Should names ignore case in Turkish too?** NOTES.md says that scale names ignore case, and they do
   by Unicode's default rules. But `[Kadın]` isn't found as `KADIN`, nor `[İngiliz]` as `ingiliz`, and
   a file may have both `[Kadın]` and `[KADIN]`. This is minor: the refusal lists the file's names.
