import ./duties { TimeOfDay }
import ./samples { usual_limits }
import ./tables { Band }

fn cell_at(grid: Grid, start: TimeOfDay, flight_count: Size) -> (u32, u32) {
  cell = grid.cells[Int(grid.layout.index(u32(start), u32(flight_count)))]
  (cell & 0xffff, cell >> 16)
}

test "every cell holds what the two tables say" {
  early = Band { from: 0, limits: [1, 2, 3, 4, 5] }
  late = Band { from: 1439, limits: [four_weeks] }
  flight_time = Table([early, late], each(:forbid, :use_last_column))
  limits = Limits { ..usual_limits(), flight_time: :at_most(flight_time) }
  grid = Grid.of(limits)
  for flight_count in 1..=8 {
    for start in 0..minutes_per_day {
      period = limits.duty_period.limit(start, flight_count) else forbidden
      flying = flight_time.limit(start, flight_count) else forbidden
      expect cell_at(grid, start, flight_count) == (u32(period), u32(flying))
    }
  }
}

test "with no flight time table, flight time is unlimited" {
  grid = Grid.of(Limits { ..usual_limits(), flight_time: :no_limit })
  expect cell_at(grid, 480, 2) == (770, unlimited)
  expect cell_at(grid, 480, 9) == (forbidden, unlimited)
}

test "a band begins on its own minute, however long the slots are" {
  slot = each(List.filled_by(720, at => at + 1).filter(n => minutes_per_day % n == 0))
  bands = List.filled_by(minutes_per_day / slot, at => Band { from: at * slot, limits: [at] })
  grid = Grid.of(Limits { ..usual_limits(), duty_period: Table(bands, :forbid) })
  expect grid.layout.slots_per_row == u32(minutes_per_day / slot)
  for start in 0..minutes_per_day { expect cell_at(grid, start, 1).0 == u32(start / slot) }
}
