# Notes

## Open questions
- **Does missing data count as folded?** SPEC.md says that displayed and folded durations add up to the elapsed time, and that missing data is marked separately. Here a hole in the data is folded into a gap too, with a mark and a total of its own. So the folded time is the folded silence plus the missing time.
- **Does noise outside the bats' frequencies stop a fold?** Here every bin that's passed in is both shown and tested, so nothing loud is ever hidden. To ignore a turbine's rumble, the caller leaves its bins out.
- **Should a tiny slip in the timestamps count as missing data?** Here even a microsecond does, and it ends a silence. If every batch of 64 columns starts that late, nothing folds, and a call scrolls away in 5 seconds. The alternative is a tolerance, which would count a little unrecorded time as recorded.
- **Should the default history hold a whole night?** Here it holds 8,192 pixel columns, or about 58 calls that come 95 ms apart at 1,500 columns a second. One long batch can overwrite its own first calls before they're seen. The alternatives are a larger default, or refusing such a batch.
- **Should the ruler favor the time of a call?** Here the longest jump gets the tick, even if only a margin follows it. So a pass that starts just after a hole and a shorter silence has no tick of its own. And a label that doesn't fit isn't moved, so a tick in the newest 74 pixels of a live view has none. A click always gives the time.

## Rules that must always hold
1. A call is never folded away. A column with any level at or above the threshold gets a pixel column to itself.
2. A brief or narrow call never fades when rows or columns are merged. Each pixel shows the strongest level that it covers, and every frequency is covered by some pixel.
3. No time is lost or counted twice. Displayed and folded durations add up exactly to the elapsed time.
4. A time when nothing was recorded never passes for a time when no bats flew.
5. A click or a tick gives the time and frequency of what's drawn there, however often the buffer has wrapped.
6. The picture depends only on the columns and their times, and not on how they were cut into batches. Input that's refused changes nothing.

## Other rules
- A bin that overlaps a row at all counts toward it, so one bin can show in several rows.
- A silence is shown at full width until it's long enough to fold, so the picture's newest end can shrink.
- Missing data ends a silence. The quiet columns on each side are judged separately, and keep their own margins.
- Every pixel column of a gap covers the whole gap. It shows each row's strongest level there, and a click gives the gap's start and end.
- Holes that follow each other make one gap. A click on it has no level.
- The times of columns inside a batch are rounded down to a microsecond. So if columns don't last whole microseconds, cutting the batches elsewhere can move a time by one.
- Settings are refused if the band doesn't rise from above 0 Hz, or if a fold could make a silence wider.
- Decibels outside the range take level 0 or 255. A NaN is refused.
- Ticks go first where time resumes, longest jump first, and then at round times where there's room. None is inside a gap. Gaps that touch make one jump, and a gap that has wholly scrolled out of the history no longer counts.
- The ruler's labels are cut to the millisecond, and one that would run off the right edge is left out.
- A window is blank where it reaches past the history, and a click there finds nothing.
