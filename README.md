# batview
This package paints a night of bat recordings as a scrolling sound picture, without the silence. It's for programs that help a surveyor review nights in which the calls last only a few moments.

You give it timestamped columns of energy by frequency. It keeps each call at full width on a logarithmic frequency scale, folds long silences into narrow blue gaps, and marks missing data with stripes. It draws the result with a time ruler, and translates a click back to time and frequency. It also lists the night's bat passes, counts them and jumps to them. The pixels live in a circular buffer of fixed size, and the package reads no file and no clock.

## Painting a recording
Add the package to your program with `stet add DIR survey/batview`, where DIR is this folder. Then make a `Picture`, push each batch of columns as it arrives, and draw a window on the result. A column has a level from 0 to 255 for each frequency bin, lowest first. This program does that for one second of sound.

```stet
import survey/batview { Band, DecibelRange, Picture, Settings }

fn main() {
  // Bins 20 to 255 of a 512-point FFT at 384 kHz, which is 15 to 192 kHz.
  band = Band.of_fft(384_000, 512, 20, 255)
  range = DecibelRange { floor_db: -90.0, ceiling_db: -20.0 }
  dusk = Moment.from_seconds(1_814_479_200)
  var picture = Picture.new(Settings { band, threshold: range.threshold(-60.0) }, dusk)

  // One second of 750 columns, end to end. Only bin 60, in column 300, is loud.
  var levels = List.filled(750 * band.bin_count, range.level(-85.0))
  levels[300 * band.bin_count + (60 - 20)] = range.level(-25.0)
  picture.push(dusk, dusk + 1s, levels)

  view = picture.latest(800)
  var rgba = List.filled(4 * 800 * picture.settings.height, u8(0))
  view.draw(edit rgba)

  // This prints "2027-07-01T22:00:00.400Z at 45 kHz".
  if view.locate(779, 144) is some(spot) {
    Console.print("{spot.start} at {(spot.low_hz / 1000.0).to_fixed(0)} kHz")
  }

  // This prints "2027-07-01T22:00:00.400Z: 1 pulse", and then "1 pass in 1s".
  for pass in picture.passes() {
    Console.print("{pass.start}: {pass.pulse_count.with_noun("pulse", "pulses")}")
  }

  hour = picture.activity(dusk, dusk + 1h)
  Console.print("{hour.pass_count.with_noun("pass", "passes")} in {hour.recorded}")
}
```

demo/main.stet is a longer program, which starts from decibels, saves its picture as night.bmp and prints its passes. Run it with `stet build demo/main.stet -o tmp/demo && tmp/demo`. Before you use a real recorder, read "Limits" below.

## Settings
You have to give a band and a threshold. `Picture.new` refuses settings that break a rule in this table.

| Setting | Default | Meaning |
|-|-|-|
| `band` | | The frequencies of a column's bins. It has to rise from above 0 Hz to a finite frequency. Every bin counts toward the threshold, so to ignore a turbine's rumble, leave its bins out. |
| `threshold` | | A column is loud if any of its levels is at or above this, and otherwise it's quiet. It has to be above 0, which every column reaches. Get it from `range.threshold(db)`. |
| `height` | 256 | Rows of pixels. |
| `history` | 8192 | How many of the newest pixel columns can be viewed. |
| `fold_after` | 200 | A silence is folded once it has more columns than this. It has to be at least `gap_width` plus two margins, so that a fold can't make a silence wider. |
| `margin` | 8 | Quiet columns that stay at full width on each side of a folded silence. |
| `gap_width` | 4 | Pixel columns for each gap. |
| `pause` | 1 s | This much time with no loud column ends a pass. It has to be above zero. |
| `pass_limit` | none | A pass closes this long after it starts, even if the bat is still calling. It has to be above zero, and may be shorter than the pause or a column. |

## Recording and drawing
| Call | What it does |
|-|-|
| `range.convert(decibels, edit levels)` | Turns energy into levels from 0 to 255, for a `DecibelRange`. Energy outside the range takes level 0 or 255, and a NaN is refused. `range.level(db)` gives the level of one energy. |
| `range.threshold(db)` | Turns a threshold into the level that the same energy gets. One that would get level 0, is above the range's ceiling or isn't a number is refused. |
| `picture.push(start, end, levels)` | Adds one or more columns, which share that time equally. Any time that was skipped is marked as missing. |
| `picture.mark_missing(until)` | Marks time as missing without waiting for more columns. |
| `picture.ledger` | Has the night's `displayed`, `silent` and `missing` time, with `folded()` and `elapsed()`. |
| `picture.latest(width)`, `picture.view(left, width)` | Return a window on the newest pixel columns, or on earlier ones. Positions run from `first()` to `end()`. |
| `view.draw(edit rgba)`, `view.draw_ruler(edit rgba, utc_offset)` | Draw the picture, or the ruler of `ruler_height` rows that goes below it. The ruler has a green line, three pixels high, under each pass, and its ticks go first to their starts. |
| `view.locate(x, y)` | Returns the times, frequencies and level that a pixel covers, and the pass that it lies in, if any. |
| `picture.position_at(time)` | Returns the position of the pixel column that covers a time, or none if that's outside the recording or has scrolled away. |
| `view.ticks(spacing)`, `view.passes()`, `picture.pass_at(position)`, `picture.row_of(hz)`, `picture.column(position)`, `picture.strip(position)` | Give ticks, passes, rows, raw levels and times, if you draw for yourself. A hole's levels are all 0, so check the strip's kind. Columns before `settled_end()` are final. |

## Counting passes
A loud column joins the latest pass if it starts less than one `pause` after that pass ends, whether the time between was quiet or missing, and less than any `pass_limit` after that pass starts. Otherwise it begins a new one. So with `pass_limit: 5s`, a bat that feeds for a minute counts as about twelve passes.

| Call | What it does |
|-|-|
| `picture.passes()` | Returns all of the night's passes in order, including those that have scrolled away. |
| `picture.activity(start, end)` | Returns how many passes begin in a period, and its `recorded` and `missing` time. A period that ends before it starts is refused. |
| `picture.pass_after(time)`, `picture.pass_before(time)` | Return the nearest pass that starts strictly after or before a time, if any. |

A `Pass` has these fields.

| Field | Meaning |
|-|-|
| `start`, `end` | When its first loud column starts, and its last one ends. |
| `first_position`, `last_position` | Where those two columns are. One that's before `picture.first()` has scrolled away. |
| `pulse_count` | Its runs of loud columns with no time between them. |
| `low_hz`, `high_hz` | The bottom of its lowest bin that reached the threshold, and the top of its highest. |
| `peak_level`, `peak_hz` | Its strongest level, and the middle of the lowest bin that had it. |
| `is_interrupted` | Whether some time is missing inside it, or less than one pause before or after it. Missing time that begins once the limit has closed the pass doesn't count, since a closed pass never changes. |
| `is_open` | Whether the picture ends less than one pause after its end, and less than any limit after its start. Only an open pass can still change. |

## Limits
**Old pixels go without warning.** Only the newest `history` pixel columns can be viewed, and the default can be filled by six seconds of steady calling. Passes are always kept, but to keep a whole night's pixels, raise `history`, or save the columns up to `settled_end()` after each batch. For that, `history` has to hold a batch, `fold_after` and a gap together.

**Batches have to meet exactly.** A batch that starts a microsecond late leaves a mark, splits a pulse and interrupts any pass near it, and one that starts early is refused. So work out each batch's times from its sample count, and not from a clock that jitters.

**A later time is always believed,** by `push` and by `mark_missing`, and can't be taken back. So after one batch that's dated a day late, that day is missing, and every batch from it is refused. If your recorder's dates can be wrong, check how much a batch would skip before you add it, against the longest break that you expect:

```stet
skipped = start - picture.ledger.end
if skipped > 6h {
  Log.line("left out the batch at {start}, which would skip {skipped}")
} else {
  picture.push(start, end, levels)
}
```

**Times are rounded down to a microsecond.** If a batch's own times had to be rounded too, another batch size can move a column by a microsecond. A call that's exactly at the pause or the limit can then fall on the other side, which changes the number of passes. To avoid that, use batches that last whole microseconds, such as a second each.

**The pass limit can cut a pulse,** which then counts once in each pass. It never cuts a column, so a pass can run over by part of one.

**Passes and holes take memory for the whole night.** A pass limit that's no longer than a column makes a pass of every loud one, which at 1,500 columns a second is about 7 MB for each minute of sound.

**A wide margin needs large batches.** Each `push` during a folded silence rewrites the last margin. A column at a time, a margin of 750 takes about 15 times as long as the default.

**A threshold is only as fine as a level.** Energy up to one level's step below the threshold can count as a call. A step is 1/255 of the range, or 0.27 dB in the example.

**Very narrow bins can be drawn a row off.** A call shows in every row that its bins overlap, and not in a row that they only touch. Where the edge between two rows is within a billionth of a bin's width of the edge between two bins, it's taken to be that edge, and `locate` and `rows` report it so. Any larger overlap counts. This is worked out in F64, whose rounding can be more than that if a bin is narrower than about a millionth of its frequency. A call can then be drawn a row too tall, or miss a row that it barely overlaps, but it never fades.

**A caller's mistake panics,** such as an image buffer of the wrong size.

## Speed
A night here is twelve hours at 384 kHz, which is 65 million columns of 236 bins. bench/main.stet measures the times.

| Job | Time |
|-|-|
| Adding a mostly quiet night, in batches of 1,500 columns | about 1 s |
| Adding it a column at a time | 22 s |
| Adding a night that's all loud | 18 s |
| Converting a night from decibels | 3 s more |
| Drawing 1920 by 256 pixels | 0.2 ms |
| Drawing the ruler, with 100,000 passes | 0.04 ms |
| A click, a jump or a period, with 100,000 passes | about a microsecond or less |

| What's kept | Memory |
|-|-|
| A mostly quiet night, in all | 5 MB |
| Each column of `history` or `fold_after` | `height` + 24 bytes |
| Each pass | about 80 bytes |
| Each hole | 24 bytes |

## What's proved
These hold for any settings and any recording, even for pixel columns that have scrolled away. They assume that the package doesn't panic, which for the most part is only tested. They also take each column's times as rounded down to a microsecond, as "Limits" describes.

- **Calls.** A column with any level at or above the threshold has exactly one pixel column, with its own start and end. A folded silence covers only columns that are below the threshold in every bin.
- **Peaks.** Every bin belongs to some row. Outside a hole, each pixel is exactly the strongest level that was recorded in its row's bins and its column's time, in a folded silence too.
- **Time.** The pixel columns run from the ledger's start to its end, and each column or gap begins where the one before it ends. The ledger's displayed, silent and missing time are the totals of those three kinds, and add up to the elapsed time, to the microsecond.
- **Missing data.** All skipped time is in a gap that's marked as missing, and no recorded time is. Holes that follow each other make one gap.
- **Scrolling.** The newest `history` pixel columns can always be viewed, even just after a fold, and `strip` and `column` return what was put there. Columns before `settled_end()` never change.
- **Clicks.** `locate` never panics, and finds something exactly when the pixel is in the window and the history. It gives that column's kind and times, that row's frequencies, and the strongest level that was recorded there, or no level in a hole. It also gives the pass whose positions include that column, if there is one.
- **Ticks.** Each is on a column at full width, and gives a time inside it, which is the column's start if the tick says that a pass starts or time resumes. They're in order, and at least `spacing` apart.
- **Passes.** Every loud column is in exactly one pass, and every pass begins and ends with a loud column. A pass's positions are the pixel columns that have its start and its end. Passes are in order and don't overlap. A new one begins only after a whole pause, or once the one before it has reached the limit. That a call after a whole pause always begins a new one is only tested.
- **Silence.** A night whose levels are all 0 has no passes.
- **Closed passes.** A pass is open until the picture reaches one pause after its end, or the limit after its start, whichever is first. From then on it never changes or disappears.
- **The limit.** With a limit, every loud column in a pass starts less than the limit after that pass starts.
- **Activity.** A period has exactly the passes that begin in it, and exactly the recorded and missing time that lies in it. However the night is cut into periods, they add up to all its passes and to the ledger's recorded and missing time.
- **Jumps.** `pass_after` and `pass_before` give the nearest pass that starts strictly after or before a time, or none if there isn't one. `position_at` gives the first pixel column in the history that covers a time, or none if there isn't one.
- **Refusals.** `push` refuses input exactly when it isn't whole columns, gives them under a microsecond each, or starts before the picture's end. `mark_missing` refuses exactly a time before that end, `activity` exactly a period that ends before it starts, and `convert` exactly a NaN. `threshold` refuses exactly a NaN, a threshold above the ceiling and one that would get level 0, and otherwise gives the level of the same energy. A refusal changes nothing, and one for an overlap gives the picture's end.

The claims are below `Picture` in batview.stet, on the functions that are named here, and in promises.stet.

## What's only tested
- **Folding.** A silence folds once it's longer than `fold_after`, and keeps its margins. Rounding aside, the picture doesn't depend on how columns were cut into batches. Random recordings are compared with a plain version, and with other cuts of themselves at whole milliseconds.
- **Frequencies in hertz.** Rows are spaced logarithmically and get the bins that overlap them, and `row_of` finds the right one. The proofs know a row only by its bins. Random bands are compared with exact arithmetic, including bands whose rows meet at the edges of bins.
- **The number of passes.** Calls with a whole pause between them are never counted as one pass, and passes don't depend on the height, the history or the folds. Random nights are compared with a plain version, with a limit and without.
- **The rest of a pass.** Its pulses, its frequencies, its strongest level and whether it's interrupted are compared with the same plain version.
- **The limit and the picture.** The pass limit changes no pixel and no total of time. Random nights are compared with themselves without it.
- **Windows.** `latest` puts the newest column at the right edge, and `view.passes()` has just the passes in the window.
- **The choice of ticks.** Which ticks there are, and which of them say that a pass starts, is compared with a plain version. Tests also check that their times are round.
- **The drawn image.** The proofs stop at levels and kinds. Tests read back what `draw` draws, the ruler with its labels and lines, and the colors that tell a hole from a silence.
- **Decibels.** Which level an energy gets is tested on examples. On random ranges, energy that reaches an accepted threshold is always a call, and energy a hundredth of the range or more below it never is.
- **Reasons.** Examples check which reason a refusal gives.
- **Panics.** `push`, `mark_missing`, `convert`, `threshold`, `activity`, jumps, `ticks` and drawing don't panic, on valid input or on input that they should refuse. Indexes, sizes and sums that aren't proved safe are checked at run time.
- **Whole nights.** A script runs a twelve-hour night, and finds every call again. Another counts a night of 100,000 passes, and jumps to each. A third cuts steady calling into passes, with a limit of five seconds and of a microsecond.

To check all of this, run `stet prove --thorough` and then `stet test --thorough --scripts`.
