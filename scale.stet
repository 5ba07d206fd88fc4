// The frequency axis, which maps evenly spaced bins onto logarithmically spaced pixel rows.

// A number of bins or pixels. The limit keeps the size of any buffer within an Int.
pub type Count = Int where 1 <= it < 1 << 31

// The frequencies that a column holds: bin_count bins of equal width, lowest first, that together
// run from low_hz to high_hz.
pub data Band { low_hz: F64, high_hz: F64, bin_count: Count }

// The band of some of an FFT's bins. Bin k is centered on k * sample_rate / fft_size, so bin 0
// reaches down to 0 Hz, and has no place on a logarithmic scale.
pub fn Band.of_fft(sample_rate: Count, fft_size: Count, first_bin: Count, last_bin: Count) -> Band {
  require first_bin <= last_bin

  bin_hz = F64(sample_rate) / F64(fft_size)
  Band {
    low_hz: (F64(first_bin) - 0.5) * bin_hz,
    high_hz: (F64(last_bin) + 0.5) * bin_hz,
    bin_count: last_bin - first_bin + 1,
  }
}

// Whether the band rises from above 0 Hz to a finite frequency, as a logarithmic scale has to.
pub fn Band.is_valid(self) -> Bool {
  0.0 < @low_hz < @high_hz and (@high_hz / @low_hz).is_finite()
}

// Returns the frequency at which a bin begins.
internal fn Band.bin_floor(self, bin: Int) -> F64 {
  @low_hz + (@high_hz - @low_hz) / F64(@bin_count) * F64(bin)
}

// Returns the frequency at which a bin ends. For the last, rounding could miss the band's own end.
internal fn Band.bin_ceiling(self, bin: Int) -> F64 {
  if bin == @bin_count - 1 { @high_hz } else { @bin_floor(bin + 1) }
}

internal fn Band.bin_middle(self, bin: Int) -> F64 {
  @bin_floor(bin) + (@bin_ceiling(bin) - @bin_floor(bin)) / 2.0
}

// Two edges that are within this much of a bin's width are the same edge.
const edge_tolerance = 1e-9

// Returns the edge between two bins that's `share` of the way up the logarithmic scale, if any.
fn Band.bin_edge_at(self, share: F64) -> F64? {
  // This counts bins from the band's floor, since in a narrow band, the rounding of a frequency in
  // hertz can be more than the tolerance.
  growth = (@high_hz - @low_hz) / @low_hz
  bins_below = (growth.log1p() * share).expm1() / growth * F64(@bin_count)
  bin = bins_below.round().to_int_clamped(0, @bin_count)
  is_edge = 0 < bin < @bin_count and (bins_below - F64(bin)).abs() <= edge_tolerance
  if is_edge { @bin_floor(bin) } else { none }
}

// A row of pixels. It covers every bin that overlaps its frequencies, and none that only touches.
pub data Row { low_hz: F64, high_hz: F64, first_bin: Size, last_bin: Size }

// The rows are in the screen's order, with the highest frequencies first.
//
// Rows differ in width, so looping over each one's bins is slow. Instead, `runs` has tiers of
// bin_count levels, where tier t holds the strongest of the 2^t bins that start at each bin.
// Vectors fill those quickly, and any row is just two runs of one tier, which may overlap.
pub type Scale {
  pub readonly bin_count: Count,
  pub readonly rows: List<Row>,
  tier_count: Tier,
  probes: List<Probe>,
  runs: List<u8>,
}
  claim covers_every_bin(@rows, 0, @bin_count)
  claim @tier_count >= 1 and @runs.size == @tier_count * @bin_count and @probes.size == @rows.size
  claim every y, row in @rows { @probes[y].is_for(row, @bin_count, @tier_count) }

type Tier = Int where 0 <= it <= 31

// Where in `runs` to find the run that starts a row, and the one that ends it.
data Probe { low: Size, high: Size }

pub spec fn covers_every_bin(rows: [Row], from: Int, to: Int) -> Bool {
  every bin in from..to {
    any row in rows { row.first_bin <= bin <= row.last_bin }
  }
}

spec fn Probe.is_for(self, row: Row, bin_count: Int, tier_count: Int) -> Bool {
  if not (row.first_bin <= row.last_bin < bin_count) { return false }
  tier = row.tier()
  tier < tier_count
    and @low == tier * bin_count + row.first_bin
    and @high == tier * bin_count + row.last_bin + 1 - (1 << tier)
}

// Whether `level` is the strongest of the levels in from..to.
pub spec fn is_peak(level: u8, levels: [u8], from: Int, to: Int) -> Bool {
  0 <= from
    and to <= levels.size
    and (every bin in from..to { levels[bin] <= level })
    and any bin in from..to { levels[bin] == level }
}

// Returns the tier of the longest runs that fit in the row.
fn Row.tier(self) -> Int {
  require @first_bin <= @last_bin
  claim 0 <= result <= 56 and (1 << result) <= @last_bin - @first_bin + 1 < 2 * (1 << result)

  u64(@last_bin - @first_bin + 1).bit_width() - 1
}

pub fn Scale.new(band: Band, height: Count) -> Scale {
  require band.is_valid()

  rows = rows_of(band, height)
  var probes = List<Probe>(), tier_count = 1
  for y, row in rows {
    invariant probes.size == y and tier_count >= 1

    tier = row.tier()
    tier_count = max(tier_count, tier + 1)
    base = tier * band.bin_count
    probes.push(Probe { low: base + row.first_bin, high: base + row.last_bin + 1 - (1 << tier) })
  }

  runs = List.filled(tier_count * band.bin_count, u8(0))
  Scale { bin_count: band.bin_count, rows, tier_count, probes, runs }
}

fn rows_of(band: Band, height: Count) -> List<Row> {
  claim result.size == height and covers_every_bin(result, 0, band.bin_count)
  claim every row in result { row.first_bin <= row.last_bin < band.bin_count }

  // Counting in octaves keeps whole octaves exact, where 8 to the power of 2/3 falls short of 4.
  octaves = (band.high_hz / band.low_hz).log2()

  // Each row takes up the bins where the one above left off, so no rounding can leave a bin out.
  var rows = List<Row>(), high_hz = band.high_hz, last_bin = band.bin_count - 1
  for y in 0..height {
    invariant covers_every_bin(rows, if y == height { 0 } else { last_bin + 1 }, band.bin_count)

    rows_below = height - 1 - y
    edge_hz = band.bin_edge_at(F64(rows_below) / F64(height))
      else (band.low_hz * (octaves * F64(rows_below) / F64(height)).exp2())

    // In a very narrow band, rounding could otherwise put a row's floor above its ceiling.
    low_hz = min(edge_hz, high_hz)
    var first_bin = last_bin
    while first_bin > 0 and (rows_below == 0 or band.bin_floor(first_bin) > low_hz) {
      first_bin -= 1
    }

    rows.push(Row { low_hz, high_hz, first_bin, last_bin })
    is_bin_finished = first_bin > 0 and band.bin_floor(first_bin) == low_hz
    last_bin = if is_bin_finished { first_bin - 1 } else { first_bin }
    high_hz = low_hz
  }

  rows
}

// Sets each pixel to the strongest of the levels that its row covers.
pub simd fn Scale.paint(edit self, levels: [u8], edit pixels: [u8]) {
  require levels.size == @bin_count, pixels.size == @rows.size
  claim every y, row in @rows { is_peak(pixels[y], levels, row.first_bin, row.last_bin + 1) }

  @runs[..@bin_count].copy_from(levels)
  for tier in 1..@tier_count {
    invariant every done in 0..tier { is_filled(@runs, done, levels) }

    base = tier * @bin_count
    double_runs(
      @runs[base - @bin_count..base],
      1 << (tier - 1),
      edit @runs[base..base + @bin_count],
    )
  }

  read_probes(@runs, @probes, edit pixels)
  prove every y, row in @rows { is_peak(pixels[y], levels, row.first_bin, row.last_bin + 1) } by {
    two_runs_cover(@runs, levels, row.tier(), row.first_bin, row.last_bin + 1)
  }
}

// Whether a tier holds the strongest level of each of its runs.
spec fn is_filled(runs: [u8], tier: Int, levels: [u8]) -> Bool {
  0 <= tier <= 31
    and (tier + 1) * levels.size <= runs.size
    and every bin in 0..levels.size + 1 - (1 << tier) {
      is_peak(runs[tier * levels.size + bin], levels, bin, bin + (1 << tier))
    }
}

proof fn two_runs_cover(runs: [u8], levels: [u8], tier: Int, from: Int, to: Int) {
  require is_filled(runs, tier, levels), 0 <= from, to <= levels.size
  require (1 << tier) <= to - from <= 2 * (1 << tier)

  spec low = runs[tier * levels.size + from]
  spec high = runs[tier * levels.size + to - (1 << tier)]
  claim is_peak(max(low, high), levels, from, to)
}

// Joins each run of `length` bins to the one that follows it.
inline fn double_runs(runs: [u8], length: Size, edit doubled: [u8]) {
  require doubled.size == runs.size, length <= runs.size
  claim every bin in 0..runs.size - length { doubled[bin] == max(runs[bin], runs[bin + length]) }

  for bin in 0..runs.size - length { doubled[bin] = max(runs[bin], runs[bin + length]) }
}

inline fn read_probes(runs: [u8], probes: [Probe], edit pixels: [u8]) {
  require pixels.size == probes.size
  claim every y, probe in probes { pixels[y] == max(runs[probe.low], runs[probe.high]) }

  for y, probe in probes { pixels[y] = max(runs[probe.low], runs[probe.high]) }
}

// Returns the row that shows a frequency, or none if it's outside the band.
pub fn Scale.row_of(self, hz: F64) -> Int? {
  @rows.find_where(row => row.low_hz <= hz <= row.high_hz)
}
