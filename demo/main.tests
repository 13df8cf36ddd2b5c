import system { FakeLog, FakeStdout }

test "the demo's answers" {
  var stdout = FakeStdout.new()
  code = with Console = edit stdout, Log = FakeLog.new() { main() }
  expect code == 0
  expect stdout.out.utf8_lossy().lines() == [
    "8 facts",
    "Delft is known for pottery",
    "Delft lies in South Holland",
    "2 towns lie in South Holland",
    "North Holland is part of the Netherlands",
    "Haarlem lies in North Holland",
    "Haarlem is in the Netherlands",
    "Leiden is in the Netherlands",
    "Delft is in the Netherlands",
    "For pottery, go to Delft in the Netherlands",
    "There's a town in the Netherlands",
    "There's a town in Belgium",
  ]
}
