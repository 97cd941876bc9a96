import system { FakeLog, FakeStdout }

test "a full-size tank is finished in three passes" {
  set_time_limit(120s)
  var stdout = FakeStdout.new()
  code = with Console = edit stdout, Log = FakeLog.new() { main() }
  expect code == 0
  text = stdout.out.utf8_lossy()

  // Six sectors have a tack, and two have the ends of the closing overlap.
  bridged = text.lines().filter(line => line.ends_with("bridged")).map(line => line[..5].trim())
  expect bridged == ["0", "15", "75", "135", "195", "255", "315", "345"]
  expect text.lines()[25..] == [
    "Pass 1: good for 13998 steps from 0.01 degrees, until the arc went out.",
    "Pass 2: good for 13111 steps from 138.80 degrees, until the gas flow fell.",
    "Pass 3: good for 9250 steps from 268.72 degrees.",
    "Complete after 1292 s.",
  ]
}
