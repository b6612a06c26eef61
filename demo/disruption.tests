import system { FakeEnv, FakeStdout }

// Returns the exit code, and what was printed. The arguments aren't damaged, since a damaged count
// can be a valid one that asks for years of work.
fn run(arguments: List<Text>) -> (u8, Text) {
  var stdout = FakeStdout.new()
  code = with Console = edit stdout, Env = FakeEnv { arguments, trusts_arguments: true } { main() }
  (code, stdout.out.utf8_lossy())
}

test "a small day is timed" {
  (code, printed) = run(["1", each("0", "10")])
  expect code == 0 and printed.starts_with("checksum ")
}

test "a mistyped count is refused, and nothing is timed" {
  expect run(["2x", "10"]) == (2, "")
  expect run(["0", "10"]) == (2, "")
  expect run(["1", "-5"]) == (2, "")
  expect run(["1", "5,000"]) == (2, "")
}
