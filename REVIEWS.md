# Reviews

## 2027-01-09, after the pass limit (49a83c4)
No bug found.

### What was tried
All of it ran in built programs that import the package.
- 4,000 random nights against a separate model in Python, with 1 to 600 bins, thresholds from 0 to 255, histories down to 1, ties at the pause and the limit, refused batches, and times at both ends of a Moment's range. Pixels, totals, every field of a pass, periods, jumps, the ticks of passes and the ruler's line all agreed.
- A bat that feeds for a minute, with 630 calls and a limit of 5 s. It made 12 passes and 630 pulses in each of four batch sizes.
- README.md's example, its way of saving columns up to `settled_end()`, the demo, the benchmark, and a look at a drawn ruler.
- Infinite and huge decibels, windows at both ends of an Int, and the widest tick spacing.
- The time for a quiet night, changing the margin, gap width, history, `fold_after` and batch size one at a time.

### For the owner to decide
README.md or NOTES.md already names each of these gaps. The worst is first.

1. **The batch size can change the number of passes.** NOTES.md allows another cut of the batches to move a time by a microsecond, but rule 6 suggests that nothing else changes. Take 750 columns a second, with each batch's times worked out from its sample count and rounded down.
   - With a limit of 5 s, make columns 0 to 3750 loud. In batches of 1 or 750 there are two passes, since the last column starts exactly at the limit. In batches of 64 there's one, of 5.001332 s. Of 192 starting columns, 31 gave another count in batches of 64 than of 750.
   - With no limit, make columns 159 and 910 loud, which are exactly one pause apart. In batches of 1 or 750 there are two passes, and in batches of 64 there's one.

   It takes an exact tie, and batches whose own times had to be rounded. Batches of 3, 63 and 1,500 agreed with those of 750. Is that acceptable in a count that a survey reports?
2. **With a limit, a recorder can stop while a bat is feeding, and no pass says so.** This is NOTES.md's open question. Record 0 to 5 s, with a call of 5 ms every 100 ms, and mark 5 to 60 s as missing. With no limit, the pass from 0 to 4.905 is interrupted. With a limit of 5 s the same pass isn't, though the hole begins 95 ms after it, and the ticket says that interruption follows today's rules. `activity` still counts the missing time. Which should give way, that sentence or rule 8?
3. **A wide margin is slow if columns come one at a time.** Three million quiet columns took 16 s with a margin of 750, and 1 to 2 s with the default. That makes about six minutes for a twelve-hour night, which is harmless live, but slow from a file. Is README.md's advice to use large batches enough?
4. **A limit no longer than a column takes memory without bound.** An hour of steady sound at 1,500 columns a second made 5.4 million passes, and took 372 MB. A night of rain would take over 4 GB. The ticket allows such a limit. Is README.md's warning enough?

## 2027-01-09, a second look (0892d55)
No bug found. The review above was mostly about passes, so this one is mostly about frequencies, decibels and the drawn image. Its four questions are still open.

### What was tried
All but the last ran in built programs that import the package.
- 2,000 random nights against a separate model in Python, with up to 4,097 bins, columns from a microsecond to hours long, and a picture that was copied and later put back. In 9,842 windows, every byte of the image and the ruler agreed, as did the ticks of all three kinds, `view.passes()` and a click in each column. That covers 1,945 labels in five time zones, with nights that start just before midnight or before 1970.
- The rows of 2,756 bands, against exact fractions. No row lacked a bin that overlaps it, but see 3 below.
- 450,000 energies in 3,000 ranges of decibels. `convert` agreed with `level`, and with the formula in double precision.
- The time taken, changing one thing at a time: up to 8,192 bins, 2,160 rows, a history of 2 million, a window 1.2 million wide and a tick spacing of 100,000. None grew faster than its size. A night of 43,200 passes, drawn after each second, took 7 s.
- Keeping a window across a `push`, and pushing a picture's own column into it. The compiler refuses both.
- The project's tests as Wasm and as JavaScript. All 109 that can run there passed.

### For the owner to decide
Each follows from a rule in README.md or NOTES.md. The worst is first.

1. **A threshold at or outside the range of decibels counts passes that never happened, with no warning.** README.md says that `range.level(db)` gives the threshold, and NOTES.md that decibels outside the range take level 0 or 255. Take a range of -90 to -20 dB, and a limit of 5 s.
   - A threshold of -90 or -89.8 dB becomes level 0, which every column reaches. An hour at -120 dB gave 720 passes, and nothing folded. With -89.7 dB it gave none.
   - A threshold of -10 dB becomes level 255, which -20 dB reaches too. An hour at -19 dB also gave 720 passes.

   Setting the floor to the threshold is a natural way to hide the noise. No call is lost, but the count is meaningless. Should a threshold of 0 be refused, or README.md warn of it?
2. **One batch that's dated too late shuts out the rest of the night.** Push 0 to 1 s, then a batch that's a day late, and then 2 to 3 s. The second is accepted, and marks 24 hours as missing. The third is refused as an overlap, as is anything else before that day is over. The refusal does say why, but only a new picture or an earlier copy gets past it. Is README.md's advice to work times out from the sample count enough?
3. **If a row's edge is exactly a bin's edge, rounding can draw a call one row too tall.** With `Band.of_fft(384_000, 1024, 41, 312)` and 256 rows, put level 200 in FFT bin 67 alone, which ends at 25,312.5 Hz. It shows in rows 192 and 193, and also in row 191, which should start at 25,312.5 Hz but starts at 25,312.499999999996. The pass's frequencies are right, and no call fades. It happened in none of 1,850 ordinary bands, and in 189 rows of 906 bands that were picked to have such ties. It's probably harmless, since NOTES.md counts any overlap at all.
