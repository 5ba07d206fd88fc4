# Notes

## Open questions
- **Does missing data count as folded?** SPEC.md says that displayed and folded durations add up to the elapsed time, and that missing data is marked separately. Here a hole in the data is folded into a gap too, with a mark and a total of its own. So the folded time is the folded silence plus the missing time.
- **Does noise outside the bats' frequencies stop a fold?** Here every bin that's passed in is both shown and tested, so nothing loud is ever hidden. To ignore a turbine's rumble, the caller leaves its bins out.

## Rules that must always hold
1. A call is never folded away. A column with any level at or above the threshold gets a pixel column to itself.
2. A brief or narrow call never fades when rows or columns are merged. Each pixel shows the strongest level that it covers, and every frequency is covered by some pixel.
3. No time is lost or counted twice. Displayed and folded durations add up exactly to the elapsed time.
4. A time when nothing was recorded never passes for a time when no bats flew.
5. A click or a tick gives the time and frequency of what's drawn there, however often the buffer has wrapped.
6. The picture depends only on the recording, and not on how it was cut into batches. Input that's refused changes nothing.
