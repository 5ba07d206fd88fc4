// A plain version of which rows a bin overlaps, in whole numbers.
import big { Integer }

// A band of whole hertz and its rows, for working out overlaps with no rounding at all.
pub data Axis { low: Int, high: Int, bin_count: Int, height: Int }

const billion = 1_000_000_000

// Compares a frequency, in billionths of a bin above the band's floor, with the edge that has
// `rows_below`. That's low * (high / low) ^ (rows_below / height), so both are raised to the
// height.
fn Axis.compare(self, billionths: Int, rows_below: Int) -> Int {
  unit = billion * @bin_count
  frequency = Integer.from_int(@low * unit + (@high - @low) * billionths)
  low = Integer.from_int(@low * unit).pow(@height - rows_below)
  frequency.pow(@height).compare(low.mul(Integer.from_int(@high * unit).pow(rows_below)))
}

pub fn Axis.overlaps(self, bin: Int, y: Int) -> Bool {
  @compare(bin * billion + 1, @height - y) < 0
    and @compare((bin + 1) * billion - 1, @height - y - 1) > 0
}
