import system { FakeLog, FakeStdout }

test "the selection and the author's order survive each edit" {
  var screen = FakeStdout.new()
  exit_code = with Console = edit screen, Log = FakeLog.new() { main() }
  expect exit_code == 0
  expect screen.out.utf8_lossy().lines() == [
    "load    name [colour] legacy port",
    "rename  name [color] legacy port",
    "insert  name [color] legacy host port",
    "remove  name [host] port",
    "move    [host] name port",
    "union   [host] name port tls log",
    `{"host":"example.org","name":"atlas","port":"443","tls":"on","log":"quiet"}`,
  ]
}
