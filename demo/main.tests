import system { FakeLog, FakeStdout }

test "the voices start from opposite ends, and finish by swapping places" {
  var stdout = FakeStdout.new()
  code = with Console = edit stdout, Log = FakeLog.new() { main() }
  expect code == 0

  text = stdout.out.utf8_lossy()
  expect text.starts_with("36 notes on a strip of 148 bits")

  roll = text.lines().filter(line => line.ends_with("]"))
  expect roll.size == 6 * 8
  expect roll[0] == "C4:2    C5:2    [>                       <          ]"
  expect roll[46] == "C5:2    C4:2    [<                       >          ]"
}
