import system { FakeDisk, FakeLog, FakeStdout }

with Fs, Disk, FileInfo, FileControl = FakeDisk.new()

test "the demo accounts for its two minutes, and finds the pipistrelle at 46 kHz" {
  set_time_limit(120s)
  var stdout = FakeStdout.new()
  code = with Console = edit stdout, Log = FakeLog.new() { main() }
  expect code == 0
  expect stdout.out.utf8_lossy().lines() == [
    "120s in 879 pixels, saved as night.bmp",
    "1.076003s displayed, 88.923997s silent, 30s missing",
    "pixel (22, 120) is 2027-07-01T22:00:12.302666Z, at 45.9 kHz",
  ]

  expect Fs.files.get("night.bmp")?.size == 54 + 4 * 879 * (256 + 18)
}
