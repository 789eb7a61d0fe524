import system { FakeLog, FakeStdout }

const expected = """
  Log
    1..19: 4.5 x [connect, send request, timeout, wait]
      copy 3 has refused for timeout at 11
  Transcript
    1..4: 3.0 x [I]
    5..9: 2.0 x [we should]
  Gene
    3..51: 8.0 x [TTACAG]
      copy 1 has C for A at 5
      copy 4 lacks T at 22
      copy 6 has an extra C at 32
  """

test "the demo finds the retry loop, the stutters and the gene's repeat" {
  var stdout = FakeStdout.new()
  with Console = edit stdout, Log = FakeLog.new() { main() }
  expect stdout.out.utf8_lossy() == "{expected}\n"
}
