import system { FakeLog, FakeStdout }

test "the demo accounts for each of its orders" {
  var stdout = FakeStdout.new()
  code = with Console = edit stdout, Log = FakeLog.new() { main() }
  expect code == 0
  expect stdout.out.utf8_lossy().lines() == [
    "0:00  order 1 waits for a partner",
    "0:10  order 2 waits for a partner",
    "0:25  order 3 waits for a partner",
    "0:40  one rider saves 2900 m: pick up 1, pick up 4, drop off 4, drop off 1",
    "0:55  order 3 is canceled",
    "1:10  order 1 has already left, so it can't be canceled",
    "2:10  order 2 goes alone",
    "2:30  order 5 waits for a partner",
    "4:30  order 5 goes alone",
  ]
}
