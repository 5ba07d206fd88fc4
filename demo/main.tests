import system { FakeDisk, FakeLog, FakeStdout }

with Fs, Disk, FileInfo, FileControl = FakeDisk.new()

test "the demo accounts for its two minutes, finds the pipistrelle at 46 kHz, and lists three passes" {
  set_time_limit(120s)
  var stdout = FakeStdout.new()
  code = with Console = edit stdout, Log = FakeLog.new() { main() }
  expect code == 0
  expect stdout.out.utf8_lossy().lines() == [
    "120s in 879 pixels, saved as night.bmp",
    "1.076003s displayed, 88.923997s silent, 30s missing",
    "pixel (22, 120) is 2027-07-01T22:00:12.302666Z, at 45.9 kHz",
    "3 passes in 90s recorded",
    "2027-07-01T22:00:12.300Z for 932ms: 19 pulses, 31.1 to 127.9 kHz, level 247 at 42.0 kHz",
    "2027-07-01T22:00:41.700Z for 1.225333s: 5 pulses, 17.6 to 66.4 kHz, level 236 at 20.3 kHz",
    "2027-07-01T22:01:37.100Z for 356ms: 6 pulses, 22.1 to 127.9 kHz, level 247 at 30.8 kHz",
  ]

  expect Fs.files.get("night.bmp")?.size == 54 + 4 * 879 * (256 + 21)
}
