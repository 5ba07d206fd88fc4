// Made-up spectra, which stand in for a recorder and an FFT.
import random

import batview { Band }

// One bat's series of calls, each of which sweeps down and levels off. Times are in seconds.
data Pass { start: F64, call_count: Int, interval: F64, length: F64, top_hz: F64, bottom_hz: F64 }

const passes: List<Pass> = [
  // A common pipistrelle searches, and then closes in on an insect.
  Pass {
    start: 12.3,
    call_count: 9,
    interval: 0.095,
    length: 0.008,
    top_hz: 85e3,
    bottom_hz: 46e3,
  },
  Pass {
    start: 13.12,
    call_count: 10,
    interval: 0.012,
    length: 0.004,
    top_hz: 65e3,
    bottom_hz: 33e3,
  },
  // A noctule, and a Natterer's bat.
  Pass { start: 41.7, call_count: 5, interval: 0.3, length: 0.024, top_hz: 36e3, bottom_hz: 20e3 },
  Pass {
    start: 97.1,
    call_count: 6,
    interval: 0.07,
    length: 0.005,
    top_hz: 120e3,
    bottom_hz: 24e3,
  },
]

// Returns one second's columns, in decibels.
pub fn energies(second: Int, column_count: Int, band: Band, edit rng: random.Rng) -> List<F32> {
  var decibels = List.filled_by(column_count * band.bin_count, _ => F32(-90.0 + 12.0 * rng.float()))
  step = 1.0 / F64(column_count)
  for column in 0..column_count {
    from = column * band.bin_count
    for pass in passes {
      pass.add_to(
        edit decibels[from..from + band.bin_count],
        band,
        F64(second) + F64(column) * step,
        step,
      )
    }
  }

  decibels
}

// Adds what the bat calls in the `step` seconds from `now`, with its second harmonic.
fn Pass.add_to(self, edit column: [F32], band: Band, now: F64, step: F64) {
  progress = (now - @start) / (@interval * F64(@call_count))
  into_call = (now - @start) - ((now - @start) / @interval).floor() * @interval
  if not (0.0 <= progress < 1.0 and into_call < @length) { return }

  // The bat is loudest halfway through its pass.
  peak_db = -22.0 - 36.0 * (progress - 0.5).abs()
  for bin in 0..column.size {
    hz = band.low_hz + (band.high_hz - band.low_hz) * (F64(bin) + 0.5) / F64(column.size)
    for harmonic in [1.0, 2.0] {
      nearest = hz.clamp(harmonic * @pitch(into_call + step), harmonic * @pitch(into_call))
      decibels = peak_db - 24.0 * (harmonic - 1.0) - (hz - nearest).abs() / 70.0
      column[bin] = max(column[bin], F32(decibels))
    }
  }
}

fn Pass.pitch(self, into_call: F64) -> F64 {
  @bottom_hz + (@top_hz - @bottom_hz) * (-4.0 * into_call / @length).exp()
}
