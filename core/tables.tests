// The bands are out of order, and the night's runs past midnight with fewer columns.
fn sample(more_flights: MoreFlights) -> Table {
  day = Band { from: 360, limits: [780, 770, 750] }
  night = Band { from: 1020, limits: [660, 630] }
  dawn = Band { from: 300, limits: [720, 710, 690] }
  Table([day, night, dawn], more_flights)
}

test "a band applies from its own minute until the one before the next band's" {
  limits = sample(:forbid)
  starts: List<TimeOfDay> = [0, 299, 300, 359, 360, 1019, 1020, 1439]
  expect starts.map(start => limits.limit(start, 1)) == [660, 660, 720, 720, 780, 780, 660, 660]
}

test "one band covers the whole day" {
  limits = Table([Band { from: 600, limits: [480] }], :forbid)
  expect limits.limit(each(0, 599, 600, 1439), 1) == 480
}

test "flights past a band's last column are forbidden, or share that column" {
  expect sample(:forbid).limit(400, 3) == 750
  expect sample(:forbid).limit(400, 4) is none
  expect sample(:forbid).limit(0, 3) is none
  expect sample(:use_last_column).limit(400, 2) == 770
  expect sample(:use_last_column).limit(400, 40) == 750
  expect sample(:use_last_column).limit(0, 3) == 630
}

test "a table that leaves a limit in doubt is refused" {
  day = Band { from: 360, limits: [780] }
  night = Band { from: 1020, limits: [660] }
  expect Table([], :forbid) fails :no_bands
  expect Table([day, Band { from: 0, limits: [] }], :forbid) fails :empty_band(0)
  expect Table([day, night, Band { from: 360, limits: [1] }], :forbid) fails :repeated_band(360)
}

test "a refusal names the band" {
  expect "{BadTable.no_bands}" == "a table needs at least one band"
  expect "{BadTable.empty_band(305)}" == "the band from 05:05 has no limits"
  expect "{BadTable.repeated_band(1020)}" == "two bands begin at 17:00"
}
