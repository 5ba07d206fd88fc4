# Notes

## Rules that must always hold
1. A call is never folded away. A column with any level at or above the threshold gets a pixel column to itself.
2. A brief or narrow call never fades when rows or columns are merged. Each pixel shows the strongest level that it covers, and every frequency is covered by some pixel. A call shows in every row that its frequencies overlap, and in no other, where a row's edge that's within a billionth of a bin's width of the edge between two bins is that edge. If a bin is narrower than about a millionth of its frequency, rounding may draw a call a row too tall, or leave out a row that it barely overlaps, but it still never fades.
3. No time is lost or counted twice. Displayed and folded durations add up exactly to the elapsed time. However the night is cut into periods, their passes, recorded time and missing time add up exactly to the night's.
4. A time when nothing was recorded never passes for a time when no bats flew.
5. A click or a tick gives the time and frequency of what's drawn there, however often the buffer has wrapped.
6. The picture depends only on the columns and their times, and not on how they were cut into batches, except that where a batch's own times were rounded, another cut may move a time by a microsecond, and so tip an exact tie with the pause or the limit. The pass limit never changes its pixels or its totals of time, and input that's refused changes nothing.
7. Every loud column is in exactly one pass, and starts less than any pass limit after that pass does. Every pass begins and ends with a loud column.
8. A pass that's no longer open never changes or disappears.
9. With any threshold in decibels that's accepted, energy that reaches it is always a call, and energy a hundredth of the range or more below it never is.

## Other rules
- A silence is shown at full width until it's long enough to fold, so the picture's newest end can shrink.
- Missing time counts as folded. It ends a silence, so the quiet columns on each side are judged separately, and keep their own margins.
- Every pixel column of a gap covers the whole gap, so a click gives the gap's start and end.
- Time outside the recording is neither recorded nor missing, so it interrupts no pass.
- A period counts a pass even while it's open.
- Ticks go first to the start of each pass, earliest first, then where time resumes, longest jump first, and then at round times where there's room. Gaps that touch make one jump, and a gap that has wholly scrolled out of the history no longer counts. A tick at the start of a pass also says whether time resumes there.
- The ruler draws a pass's line even if its start is out of view, and the line hides no mark, tick or label.
- The ruler's labels are cut to the millisecond, and one that would run off the right edge is left out.
- A window is blank where it reaches past the history, with no line for a pass.
