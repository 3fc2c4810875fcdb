import system { FakeLog, FakeStdout }

test "the demo reports the stockroom" {
  var stdout = FakeStdout.new()
  code = with Console = edit stdout, Log = FakeLog.new() { main() }
  expect code == 0
  expect stdout.out.utf8_lossy() == """
    Clashes
      shelf 0, separate: nitric acid acts on nails
      shelf 0, isolate: nitric acid and acetone act on each other

    Shelves that can take vinegar: [1, 2]

    Why it can stand beside lye
      heat (separate) is lifted by an exception
      fizz (caution) stands

    The whole stock
      class 0: nails
      class 1: nitric acid
      class 2: acetone, ethanol
      class 3: lye, ammonia
      class 4: enamel pots, sand
      class 5: vinegar

         0           1           2           3           4           5
      0  -           separate <  -           -           -           separate <
      1  separate >  -           isolate     separate    -           -
      2  -           isolate     -           -           -           -
      3  -           separate    -           -           -           caution
      4  -           -           -           -           -           -
      5  separate >  -           -           caution     -           -

    A delivery, with one spare shelf
      vinegar goes on shelf 1
      peroxide goes on shelf 3
      thinner is left over
        shelf 0, isolate: thinner and nitric acid act on each other
      wire goes on shelf 2
      room left: [4, 0, 0, 2]

    """
}
