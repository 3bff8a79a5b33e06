import system { FakeLog, FakeStdout }

test "the demo runs a formula both ways, is refused three times, and seeks a way around the cycle" {
  var stdout = FakeStdout.new()
  code = with Console = edit stdout, Log = FakeLog.new() { main() }
  expect code == 0
  out = stdout.out.utf8_lossy()
  expect out.contains("top tube      559.4  by top tube span")
  expect out.contains("setback       158.0  by top tube span")
  expect out.contains("The pin on seat angle has given way.")
  expect out.contains("Refused: no rear center fits those values.")
  expect out.contains("Refused: head tube would be -32.1, and its limit is 100.")
  expect out.contains("Refused down tube: these can't be ordered without a cycle: seat tube lean,")
  expect out.contains("head angle     74.3  pinned")
  expect out.contains("down tube     600.0  by down tube span")
}
