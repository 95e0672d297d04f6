import system { FakeLog, FakeStdout }

test "the demo finds the induction step" {
  var stdout = FakeStdout.new()
  code = with Console = edit stdout, Log = FakeLog.new() { main() }
  lines = stdout.out.utf8_lossy()
  expect code == 0
  expect lines.contains("By reflexivity, ?Answer := zero")
  expect lines.contains("?Low := zero") and lines.contains("?High := one")
  expect lines.contains("waiting: ?P zero") and lines.contains("?Sum := zero")
  expect lines.contains("?Half := one")
  expect lines.ends_with("implies (equal (plus x zero) x) (equal (plus (succ x) zero) (succ x))\n")
}
