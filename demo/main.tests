import system { FakeLog, FakeStdout }

test "the links survive a full table, and not a removal" {
  var stdout = FakeStdout.new()
  code = with Console = edit stdout, Log = FakeLog.new() { main() }
  expect code == 0

  // The figures that come after this depend on the seed.
  expect stdout.out.utf8_lossy().starts_with("""
    The table is now full, and the links still hold:
      A68 covers 5800 km², and broke from the ice shelf
      A68b covers 90 km², and broke from A68
    A68 has made way for A76, and nothing mistakes one for the other:
      A68 has melted
      A68b covers 90 km², and broke from a berg that has melted
    Slots in use: front
    """)
}
