// How often the building is cleaned. That goes by the tick alone, so a pace or a slow device can't
// move, repeat or skip a cleaning.
import ./weather { ticks_per_year }

pub table Cleaning | label: Str       | years_apart: Int? {
  off              | "Never"          | none
  every_5          | "Every 5 years"  | 5
  every_10         | "Every 10 years" | 10
  every_25         | "Every 25 years" | 25
}

// Whether a wall is cleaned as it reaches this tick.
pub fn Cleaning.is_due(self, tick: Int) -> Bool {
  // That's just as the year turns to a multiple, so each such year has one cleaning.
  spec year = tick / ticks_per_year
  claim result
    == (year > 0
      and (tick - 1) / ticks_per_year == year - 1
      and @years_apart is some(years)
      and year % years == 0)

  years = @years_apart else return false
  tick > 0 and tick % (years * ticks_per_year) == 0
}

// The year of the first cleaning that's still to come. Any in this year was at its start.
pub fn Cleaning.next_after(self, year: Size) -> Int? {
  claim (result is none) == (self == :off)
  claim if result is some(next) {
    next > year
      and @is_due(next * ticks_per_year)
      and every tick in year * ticks_per_year + 1..next * ticks_per_year { not @is_due(tick) }
  }

  years = try @years_apart
  (year / years + 1) * years
}
