import system { FakeStdout }

test "the demo prints the margins that were worked out by hand" {
  var stdout = FakeStdout.new()
  code = with Console = edit stdout { main() }
  expect code == 0
  expect stdout.out.utf8_lossy() == """
    Today's duties:
      Dublin   370 min spare (flight time)
      Islands  40 min spare (duty period)
      Athens   90 min spare (flight time)
      Madrid   60 min spare (duty in 7 days)
      Oslo     rest unknown
      Cairo    50 min spare (flight time in 28 days)
      Mail     illegal by 25 min (duty period)

    Standby crews for a delay of 45 min, worst first:
      Oslo     rest unknown
      Mail     illegal by 25 min (duty period)
      Islands  40 min spare (duty period)

    Oslo's rest is confirmed, and Mail drops a flight.

    Standby crews for a delay of 45 min, worst first:
      Islands  40 min spare (duty period)

    """
}
