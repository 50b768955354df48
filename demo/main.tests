import system { FakeLog, FakeStdout }

test "the tour plans the garden" {
  var stdout = FakeStdout.new()
  code = with Console = edit stdout, Log = FakeLog.new() { main() }
  expect code == 0
  expect stdout.out.utf8_lossy().trim() == """
    The pond's edge is x² + 4y² - 25 = 0, with radii 5.00 and 2.50.
    The water nearest to the bench is at (4.40, 1.19).
    From there, the pond fills the view from (-1.77, 2.34) to (4.87, -0.57).
    In a slanted drawing, its radii are 5.72 and 2.19.
    The path's radii had to grow 1.5 times to reach both gates.
    It stays between (0.00, -6.00) and (3.00, 6.00).
    A bridge ends at (2.82, -2.07).
    A bridge ends at (2.82, 2.07).
    """
}
