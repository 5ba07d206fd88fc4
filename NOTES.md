# Notes

## Rules that must always hold
1. A call is never folded away. A column with any level at or above the threshold gets a pixel column to itself.
2. A brief or narrow call never fades when rows or columns are merged. Each pixel shows the strongest level that it covers, and every frequency is covered by some pixel.
3. No time is lost or counted twice. Displayed and folded durations add up exactly to the elapsed time.
4. A time when nothing was recorded never passes for a time when no bats flew.
5. A click or a tick gives the time and frequency of what's drawn there, however often the buffer has wrapped.
6. The picture depends only on the columns and their times, and not on how they were cut into batches, except that where a batch's own times were rounded, another cut may move a time by a microsecond, and so tip an exact tie with the pause or the limit. Input that's refused changes nothing.
7. Every loud column is in exactly one pass, and every pass begins and ends with a loud column.
8. A pass that's no longer open never changes or disappears.
9. However the night is cut into periods, their passes, recorded time and missing time add up exactly to the night's.
10. With a pass limit, every loud column in a pass starts less than the limit after that pass starts.
11. The pass limit never changes the picture's pixels, or its totals of time.
12. With any threshold in decibels that's accepted, energy that reaches it is always a call, and energy a hundredth of the range or more below it never is.
13. A call shows in every row that its frequencies overlap, and in no other. A row's edge that's within a billionth of a bin's width of the edge between two bins is that edge. Where a bin is narrower than about a millionth of its frequency, rounding may draw a call a row too tall, or leave out a row that it barely overlaps, but it still never fades.

## Other rules
- Every bin counts toward the threshold. To ignore a turbine's rumble, the caller leaves its bins out.
- A silence is shown at full width until it's long enough to fold, so the picture's newest end can shrink.
- Any slip in the timestamps is missing data, even a microsecond. So it also splits a pulse, and interrupts a pass.
- A later time is always believed, however much it skips, and can't be taken back.
- Missing time counts as folded, with a mark and a total of its own.
- Missing data ends a silence. The quiet columns on each side are judged separately, and keep their own margins.
- Every pixel column of a gap covers the whole gap. It shows each row's strongest level there, and a click gives the gap's start and end.
- Holes that follow each other make one gap. A click on it has no level.
- The times of columns inside a batch are rounded down to a microsecond.
- Settings are refused if the band doesn't rise from above 0 Hz, if the threshold is level 0, if a fold could make a silence wider, or if the pause or a pass limit isn't above zero. The limit may be shorter than the pause, or than a column.
- An energy outside the range of decibels takes level 0 or 255. A NaN is refused.
- A loud column joins the latest pass if it starts less than one pause after that pass ends, whether the time between was quiet or missing, and less than any limit after that pass starts. By default there's no limit.
- The limit can cut a pulse, which then counts once in each pass. It never cuts a column, so a pass can run over by part of one.
- A pass is open while the picture ends less than one pause after its end, and less than any limit after its start.
- A pass is interrupted if missing time lies inside it, or less than one pause before or after it, except for missing time that begins once the limit has closed it. Time before the recording's start isn't missing.
- Positions aside, passes don't depend on the height, the history or how silences fold. Scrolling loses no pass, and changes no period's activity.
- A period counts the passes that begin in it, open or not. Time outside the recording is neither recorded nor missing, and a period that ends before it starts is refused.
- A jump goes to a pass that starts strictly after or before the given time. A time in a gap is at the gap's first column that's still in the history.
- A click anywhere from a pass's first position to its last gives that pass, on a gap too.
- Ticks go first to the start of each pass, earliest first, then where time resumes, longest jump first, and then at round times where there's room. None is inside a gap. Gaps that touch make one jump, and a gap that has wholly scrolled out of the history no longer counts.
- A tick at the start of a pass also says whether time resumes there.
- The ruler draws a line under each pass, even if its start is out of view. The line is three pixels high, and hides no mark, tick or label.
- The ruler's labels are cut to the millisecond, and one that would run off the right edge is left out.
- A window is blank where it reaches past the history, with no line for a pass, and a click there finds nothing.
