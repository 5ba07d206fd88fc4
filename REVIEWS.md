# Reviews

## 2027-01-09, after the pass limit (49a83c4)
No bug found.

### What was tried
All of it ran in built programs that import the package.
- 4,000 random nights against a separate model in Python, with 1 to 600 bins, thresholds from 0 to 255, histories down to 1, ties at the pause and the limit, refused batches, and times at both ends of a Moment's range. Pixels, totals, every field of a pass, periods, jumps, the ticks of passes and the ruler's line all agreed.
- A bat that feeds for a minute, with 630 calls and a limit of 5 s. It made 12 passes and 630 pulses in each of four batch sizes.
- README.md's example, its way of saving columns up to `settled_end()`, the demo, the benchmark, and a look at a drawn ruler.
- Infinite and huge decibels, windows at both ends of an Int, and the widest tick spacing.
- The time for a quiet night, changing the margin, gap width, history, `fold_after` and batch size one at a time.

### For the owner to decide
README.md or NOTES.md already names each of these gaps. The worst is first.

1. **The batch size can change the number of passes.** NOTES.md allows another cut of the batches to move a time by a microsecond, but rule 6 suggests that nothing else changes. Take 750 columns a second, with each batch's times worked out from its sample count and rounded down.
   - With a limit of 5 s, make columns 0 to 3750 loud. In batches of 1 or 750 there are two passes, since the last column starts exactly at the limit. In batches of 64 there's one, of 5.001332 s. Of 192 starting columns, 31 gave another count in batches of 64 than of 750.
   - With no limit, make columns 159 and 910 loud, which are exactly one pause apart. In batches of 1 or 750 there are two passes, and in batches of 64 there's one.

   It takes an exact tie, and batches whose own times had to be rounded. Batches of 3, 63 and 1,500 agreed with those of 750. Is that acceptable in a count that a survey reports?
2. **With a limit, a recorder can stop while a bat is feeding, and no pass says so.** This is NOTES.md's open question. Record 0 to 5 s, with a call of 5 ms every 100 ms, and mark 5 to 60 s as missing. With no limit, the pass from 0 to 4.905 is interrupted. With a limit of 5 s the same pass isn't, though the hole begins 95 ms after it, and the ticket says that interruption follows today's rules. `activity` still counts the missing time. Which should give way, that sentence or rule 8?
3. **A wide margin is slow if columns come one at a time.** Three million quiet columns took 16 s with a margin of 750, and 1 to 2 s with the default. That makes about six minutes for a twelve-hour night, which is harmless live, but slow from a file. Is README.md's advice to use large batches enough?
4. **A limit no longer than a column takes memory without bound.** An hour of steady sound at 1,500 columns a second made 5.4 million passes, and took 372 MB. A night of rain would take over 4 GB. The ticket allows such a limit. Is README.md's warning enough?
