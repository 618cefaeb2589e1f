import system { FakeLog, FakeStdout }

test "the ring has a loop, the shell has a void, and the ball has neither" {
  set_time_limit(120s)
  var stdout = FakeStdout.new()
  code = with Console = edit stdout, Log = FakeLog.new() { main() }
  expect code == 0
  expect stdout.out.utf8_lossy().lines() == [
    "ring: 2 of 134 features outlast the noise",
    "  cluster from 0.00, open-ended",
    "  loop from 0.22 to 1.63",
    "shell: 2 of 152 features outlast the noise",
    "  cluster from 0.00, open-ended",
    "  void from 0.85 to 1.60",
    "ball: 1 of 178 features outlast the noise",
    "  cluster from 0.00, open-ended",
    "words:",
    "  loop from 1.00 to 2.00: bag bat cat cot cog dog dig big bag",
  ]
}
