import system { FakeStdout }

test "the demo prints a plan and a refusal" {
  var stdout = FakeStdout.new()
  with Console = edit stdout { main() }
  expect stdout.out.utf8_lossy() == """
    red door
      quick flush, $15
        red pigment from red door is at 900, and silver wheel tolerates 50
    silver wheel
    primed frame
      full purge, $60
        red pigment from red door is at 40, and white hood tolerates 5
      new filter, $25
        metal flake from silver wheel is at 300, and white hood tolerates 5
    white hood
    Total: $100
    This order can't be run: no step removes enough: solvent vapor from silver wheel is at 80, and white hood tolerates 5

    """
}
