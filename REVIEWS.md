# Reviews

## 2027-01-06, at bbc404a

No wrong size, tie, warning or width was found. There's one small bug, in reading arguments.

### What was tried

- The cases in examples.jsonl and ticket.jsonl, and about 8,400 commands on generated scales against
  a separate model: one foot, pairs both ways round, `convert` and `--width`. Feet and girths were at
  midpoints, at 5 mm and at the ends of a reach, and 0.001 mm to each side. All of them agreed.
- Odd numbers, names and labels, lost punctuation, repeated rows and scales, other line endings and
  encodings, files cut short, links, pipes, the program's own output as its file, and a full disk.
- 50,000 scales, 100,000 rows, 100,000 ranges and a length of 20,000 digits. Each took under 2 s.

### Bugs

1. **A number that starts with `-½` is taken for an option.** This is minor: it's refused, and no wrong
   size is given. README.md allows `½` in a number.
   - With UK's `sizes = -½ to 13 by ½`, `convert -½ UK UK` should give size -1/2, since that's on
     offer. `convert -1/2 UK UK` does. It exits with 2, and says `unknown option "-½"`.
   - `foot 26cm -½in` should exit with 2 and say `right`, and `foot 0mm -½in` should say `left`, as the
     ticket for pairs asks. Both exit with 2, but only say `unknown option "-½"`.

### For the owner to decide

These follow README.md or NOTES.md, but could hurt a user.

1. **Should the shorter foot be able to cost a pair its size?** On the supplied Example scale,
   `foot 225mm` and `foot 220mm 225mm` give 36, but `foot 219mm 225mm` gives `too short`. The ticket
   says that the longer foot decides. Further up the scale the same 6 mm is only a warning:
   `foot 259mm 265mm` gives `42 (6 mm too big for the left foot)`. This is NOTES.md's open question.
2. **Should a fraction that's unlikely to be meant as one be refused in the file?** Take UK with
   README.md's `fittings 8 = E: 9; F: 9 1/4; G: 9 1/2` and `girth step = 1/4`. Neither of these warns:
   - A chart's double size is read as a fraction. `widths 7/8 = E: 9 1/4` is a row for size
     seven-eighths, which isn't on offer, so it's never used. `convert 8 UK UK --girth 9.25in` gives F,
     where `widths 7 to 8` gives E.
   - A space that's lost in pasting makes `F: 91/4`, or 22 3/4 in. `convert 8 UK UK --girth 9.35in`
     then gives G in place of F.
3. **Should a label such as `E230 F` be refused?** A row that's written `E230 F: 240`, for
   `E: 230; F: 240`, is accepted. E is lost, and a girth of 240 mm is told `E230 F`.
