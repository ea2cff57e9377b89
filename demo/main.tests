import system { FakeLog, FakeStdout }

test "the bakery's week" {
  var stdout = FakeStdout.new()
  code = with Console = edit stdout, Log = FakeLog.new() { main() }
  expect code == 0
  expect stdout.out.utf8_lossy() == """
    2027-03-03, wedding cake:
      8 eggs from Brook Farm
      5 flour from Windmill
      2 eggs went back to Brook Farm's lot
    2027-03-04, bread:
      15 flour from Windmill
      2 flour from Old Mill
    No birthday cake: no single usable lot of flour has 5 left: the largest has 2
    Discarded 6 from Brook Farm
    Brook Farm recalls its eggs, which went to:
      wedding cake, on 2027-03-03: 8 taken, 2 returned

    """
}
