import system { FakeStdout }

test "the demo prints a plan, a refusal, and the wait that avoids it" {
  var stdout = FakeStdout.new()
  with Console = edit stdout { main() }
  expect stdout.out.utf8_lossy() == """
    red door
      quick flush, $15
        red pigment is at 900, and silver wheel tolerates 50 (main source: red door)
    silver wheel
    primed frame
      full purge, $60
        red pigment is at 40, and white hood tolerates 5 (main source: red door)
      new filter, $25
        metal flake is at 300, and white hood tolerates 5 (main source: silver wheel)
    white hood
    Total: $100
    This order can't be run: no step removes enough: solvent vapor is at 80, and white hood tolerates 5 (main source: silver wheel)
    The same order, if jobs can be delayed:
    0:00 red door
      quick flush, $15
        red pigment is at 900, and primed frame tolerates 500 (main source: red door)
      delay of 0:10, $10
    1:10 primed frame
    2:40 silver wheel
      full purge, $60
        red pigment is at 40, and white hood tolerates 5 (main source: red door)
      new filter, $25
        metal flake is at 300, and white hood tolerates 5 (main source: silver wheel)
      wait 1:10
        solvent vapor is at 80, and white hood tolerates 5 (main source: silver wheel)
      delay of 1:30, $60
    5:40 white hood
    Total: $170

    """
}
