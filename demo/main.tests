import system { FakeLog, FakeStdout }

test "the demo's waiting writes finish one at a time" {
  var stdout = FakeStdout.new()
  code = with Console = edit stdout, Log = FakeLog.new() { main() }
  expect code == 0
  expect stdout.out.utf8_lossy() == """
    scratch wrote 131072 bytes
    scratch has to wait, with ticket 1
    scratch has to wait, with ticket 2
    scratch wrote 11 bytes
    database wrote 10 bytes
      3 of 4 chunks used, 2 wanted
    scratch discards a chunk
      ticket 1: written
      3 of 4 chunks used, 1 wanted
    the operator adds a chunk
      ticket 2: written
      4 of 5 chunks used, 0 wanted
    scratch reads "second in line"

    """
}
