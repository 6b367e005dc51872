import system { FakeLog, FakeStdout }

test "the tag stays out of the name field" {
  var stdout = FakeStdout.new()
  code = with Console = edit stdout, Log = FakeLog.new() { main() }
  expect code == 0
  expect stdout.out.utf8_lossy().lines() == [
    "30ms: key 0x42 waited 30ms",
    "310ms: key 0x21 waited 30ms",
    "2.092s: scanned tag 73513537 on the french layout",
    "3.03s: key 0x42 waited 30ms",
    "without the filter: Astrid SKI6&#%!#%#&⏎Lind",
    "with the filter:    Astrid Lind",
  ]
}
