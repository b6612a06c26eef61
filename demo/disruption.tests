import system { FakeEnv, FakeStdout }

// Returns the exit code, and what was printed. The arguments aren't damaged, since a damaged count
// can be a valid one that asks for years of work.
fn run(arguments: List<Text>) -> (u8, Text) {
  var stdout = FakeStdout.new()
  code = with Console = edit stdout, Env = FakeEnv { arguments, trusts_arguments: true } { main() }
  (code, stdout.out.utf8_lossy())
}

test "a small day is timed" {
  (code, printed) = run(["1", each("0", "10")])
  expect code == 0 and printed.starts_with("checksum ")
}

test "a mistyped count is refused, and nothing is timed" {
  expect run(["2x", "10"]) == (2, "")
  expect run(["0", "10"]) == (2, "")
  expect run(["1", "-5"]) == (2, "")
  expect run(["1", "5,000"]) == (2, "")
}

type Few = Int where -2 <= it <= 2
type Argument = number(Few) | mistyped(Few, Text)

test "it runs for exactly the arguments that are counts" (
  days: Argument,
  duties: Argument,
  extra: Argument?,
) {
  var arguments: List<Argument> = [days, duties]
  if extra is some(third) { arguments.push(third) }
  (code, printed) = run(arguments.map(argument => match argument {
    :number(n) => "{n}"
    :mistyped(n, rest) => "{n},{rest}"
  }))

  if days is :number(1..=2) and duties is :number(0..=2) and extra is none {
    expect code == 0 and printed.starts_with("checksum ")
  } else {
    expect (code, printed) == (2, "")
  }
}
