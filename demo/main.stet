// A program that uses the package. It makes up two minutes of a survey, in which three bats pass
// and the recorder stops for a while, saves the picture as night.bmp and prints its passes.
import io
import random

import batview { Band, DecibelRange, Pass, Picture, Settings }

import ./bats
import ./bmp

const sample_rate = 384_000
const fft_size = 512

fn main() {
  // Bins 20 to 170 are 15 to 128 kHz, which leaves out the turbine's rumble.
  band = Band.of_fft(sample_rate, fft_size, 20, 170)
  range = DecibelRange { floor_db: -90.0, ceiling_db: -20.0 }
  settings = Settings { band, threshold: range.threshold(-60.0), fold_after: 60 }
  dusk = Moment.from_seconds(1_814_479_200)
  var picture = Picture.new(settings, dusk)

  // Each batch is one second, with a column for each FFT.
  columns_per_second = sample_rate / fft_size
  var rng = random.new(1), levels = List.filled(columns_per_second * band.bin_count, u8(0))
  for second in 0..120 {
    if 50 <= second < 80 { continue }  // The recorder's card is being changed.
    range.convert(bats.energies(second, columns_per_second, band, edit rng), edit levels)
    picture.push(dusk + second * 1s, dusk + (second + 1) * 1s, levels)
  }

  // The ruler goes below the picture, in the same image.
  view = picture.view(0, picture.end())
  picture_size = 4 * view.width * settings.height
  var rgba = List.filled(picture_size + 4 * view.width * batview.ruler_height, u8(0))
  view.draw(edit rgba[..picture_size])
  view.draw_ruler(edit rgba[picture_size..])
  io.save("night.bmp", bmp.encode(rgba, view.width))

  ledger = picture.ledger
  Console.print("{ledger.elapsed()} in {view.width} pixels, saved as night.bmp")
  Console.print("{ledger.displayed} displayed, {ledger.silent} silent, {ledger.missing} missing")
  if view.locate(22, 120) is some(spot) {
    Console.print("pixel (22, 120) is {spot.start}, at {khz(spot.low_hz)} kHz")
  }

  night = picture.activity(ledger.start, ledger.end)
  Console.print("{night.pass_count} passes in {night.recorded} recorded")
  for pass in picture.passes() { Console.print(describe(pass)) }
}

fn describe(pass: Pass) -> Text {
  var text = "{pass.start} for {pass.end - pass.start}: {pass.pulse_count} pulses, "
  text.add("{khz(pass.low_hz)} to {khz(pass.high_hz)} kHz, ")
  text.add("level {pass.peak_level} at {khz(pass.peak_hz)} kHz")
  if pass.is_interrupted { text.add(", interrupted") }
  if pass.is_open { text.add(", open") }
  text
}

fn khz(hz: F64) -> Text { (hz / 1000.0).to_fixed(1) }
