import system { FakeLog, FakeStdout }

// Six sectors have a tack, and two have the ends of the closing overlap.
test "the demo prints the record of a full-size tank that's finished in three passes" {
  set_time_limit(120s)
  var stdout = FakeStdout.new()
  code = with Console = edit stdout, Log = FakeLog.new() { main() }
  expect code == 0
  expect stdout.out.utf8_lossy().lines() == [
    "angle  arc volts    cross mm  height mm",
    "    0  11.10-12.00      0.00       0.00  bridged",
    "   15  11.18-11.99      1.01       1.47  bridged",
    "   30  11.97-12.01      1.98       2.58",
    "   45  11.99-12.03      2.81       3.00",
    "   60  12.01-12.04      3.46       2.62",
    "   75  11.49-12.41      3.86       1.53  bridged",
    "   90  12.02-12.04      3.98       0.03",
    "  105  12.01-12.04      3.86      -1.47",
    "  120  11.99-12.02      3.48      -2.58",
    "  135  11.20-12.01      2.84      -3.00  bridged",
    "  150  11.96-11.99      2.03      -2.61",
    "  165  11.96-11.98      1.06      -1.53",
    "  180  11.96-11.98      0.03      -0.03",
    "  195  11.32-12.17     -1.00       1.48  bridged",
    "  210  11.98-12.01     -1.98       2.58",
    "  225  11.99-12.02     -2.81       3.00",
    "  240  12.01-12.04     -3.45       2.62",
    "  255  11.15-12.32     -3.87       1.53  bridged",
    "  270  11.91-12.05     -4.01       0.04",
    "  285  12.01-12.04     -3.88      -1.48",
    "  300  11.99-12.02     -3.48      -2.58",
    "  315  11.32-12.05     -2.86      -3.00  bridged",
    "  330  11.96-11.99     -2.01      -2.62",
    "  345  11.10-11.99     -1.05      -1.53  bridged",
    "Pass 1: good for 13998 steps from 0.01 degrees, until the arc went out.",
    "Pass 2: good for 13111 steps from 138.80 degrees, until the gas flow fell.",
    "Pass 3: good for 9250 steps from 268.72 degrees.",
    "Complete after 1292 s.",
  ]
}
