import system { FakeLog, FakeStdout }

test "the demo catches the ring's missing link, and mends it" {
  var stdout = FakeStdout.new()
  code = with Console = edit stdout, Log = FakeLog.new() { main() }
  expect code == 0
  expect stdout.out.utf8_lossy().lines() == [
    "Guessing a straight chain: 8 calls",
    "  the patterns of outputs [0, 9999] appear incomplete",
    "After probing those outputs: 9 calls, check passed",
    "  slope of force 0 along mass 9999: 1.0121",
    "Probing from scratch: 30000 entries in 377 calls",
    "Hessian of a hub and spokes: 7 calls, check passed",
    "  entry (0, 1): -1.0212",
  ]
}
