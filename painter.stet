// Paints a column of levels as a column of pixels, quickly.

import ./band { Band }
import ./count { Count }
import ./rows { Row, covers_every_bin, rows_of }

// Rows differ in width, so looping over each one's bins is slow. Instead, `runs` has tiers of
// bin_count levels, where tier t holds the strongest of the 2^t bins that start at each bin.
// Vectors fill those quickly, and any row is just two runs of one tier, which may overlap.
pub type Painter {
  pub readonly bin_count: Count,
  pub readonly rows: List<Row>,
  tier_count: Tier,
  probes: List<Probe>,
  runs: List<u8>,
}
  claim covers_every_bin(@rows, 0, @bin_count)
  claim @tier_count >= 1 and @runs.size == @tier_count * @bin_count and @probes.size == @rows.size
  claim every y, row in @rows { @probes[y].is_for(row, @bin_count, @tier_count) }

type Tier = Int where 0 <= it <= 31

// Where in `runs` to find the run that starts a row, and the one that ends it.
data Probe { low: Size, high: Size }

spec fn Probe.is_for(self, row: Row, bin_count: Int, tier_count: Int) -> Bool {
  if not (row.first_bin <= row.last_bin < bin_count) { return false }
  tier = tier_of(row)
  tier < tier_count
    and @low == tier * bin_count + row.first_bin
    and @high == tier * bin_count + row.last_bin + 1 - (1 << tier)
}

// Whether `level` is the strongest of the levels in from..to.
pub spec fn is_peak(level: u8, levels: [u8], from: Int, to: Int) -> Bool {
  0 <= from
    and to <= levels.size
    and (every bin in from..to { levels[bin] <= level })
    and any bin in from..to { levels[bin] == level }
}

// Returns the tier of the longest runs that fit in the row.
fn tier_of(row: Row) -> Int {
  require row.first_bin <= row.last_bin
  claim 0 <= result <= 56 and (1 << result) <= row.last_bin - row.first_bin + 1 < 2 * (1 << result)

  u64(row.last_bin - row.first_bin + 1).bit_width() - 1
}

pub fn Painter.new(band: Band, height: Count) -> Painter {
  require band.is_valid()

  rows = rows_of(band, height)
  var probes = List<Probe>(), tier_count = 1
  for y, row in rows {
    invariant probes.size == y and tier_count >= 1

    tier = tier_of(row)
    tier_count = max(tier_count, tier + 1)
    base = tier * band.bin_count
    probes.push(Probe { low: base + row.first_bin, high: base + row.last_bin + 1 - (1 << tier) })
  }

  runs = List.filled(tier_count * band.bin_count, u8(0))
  Painter { bin_count: band.bin_count, rows, tier_count, probes, runs }
}

// Sets each pixel to the strongest of the levels that its row covers.
pub simd fn Painter.paint(edit self, levels: [u8], edit pixels: [u8]) {
  require levels.size == @bin_count, pixels.size == @rows.size
  claim every y, row in @rows { is_peak(pixels[y], levels, row.first_bin, row.last_bin + 1) }

  @runs[..@bin_count].copy_from(levels)
  for tier in 1..@tier_count {
    invariant every done in 0..tier { is_filled(@runs, done, levels) }

    base = tier * @bin_count
    double_runs(
      @runs[base - @bin_count..base],
      1 << (tier - 1),
      edit @runs[base..base + @bin_count],
    )
  }

  read_probes(@runs, @probes, edit pixels)
  prove every y, row in @rows { is_peak(pixels[y], levels, row.first_bin, row.last_bin + 1) } by {
    two_runs_cover(@runs, levels, tier_of(row), row.first_bin, row.last_bin + 1)
  }
}

// Whether a tier holds the strongest level of each of its runs.
spec fn is_filled(runs: [u8], tier: Int, levels: [u8]) -> Bool {
  0 <= tier <= 31
    and (tier + 1) * levels.size <= runs.size
    and every bin in 0..levels.size + 1 - (1 << tier) {
      is_peak(runs[tier * levels.size + bin], levels, bin, bin + (1 << tier))
    }
}

proof fn two_runs_cover(runs: [u8], levels: [u8], tier: Int, from: Int, to: Int) {
  require is_filled(runs, tier, levels), 0 <= from, to <= levels.size
  require (1 << tier) <= to - from <= 2 * (1 << tier)

  spec low = runs[tier * levels.size + from]
  spec high = runs[tier * levels.size + to - (1 << tier)]
  claim is_peak(max(low, high), levels, from, to)
}

// Joins each run of `length` bins to the one that follows it.
inline fn double_runs(runs: [u8], length: Size, edit doubled: [u8]) {
  require doubled.size == runs.size, length <= runs.size
  claim every bin in 0..runs.size - length { doubled[bin] == max(runs[bin], runs[bin + length]) }

  for bin in 0..runs.size - length { doubled[bin] = max(runs[bin], runs[bin + length]) }
}

inline fn read_probes(runs: [u8], probes: [Probe], edit pixels: [u8]) {
  require pixels.size == probes.size
  claim every y, probe in probes { pixels[y] == max(runs[probe.low], runs[probe.high]) }

  for y, probe in probes { pixels[y] = max(runs[probe.low], runs[probe.high]) }
}
