// Day numbers, and how they're written.
import time
import zone

// A date as a count of days, so that a stay can be added to it.
pub type Day = Int

pub fn date_of(day: Day) -> time.Date { time.Date.from_day_number(day) }

pub fn format_day(pattern: Str, day: Day) -> Text {
  zone.format(pattern, date_of(day).start_of_day())
}

// As in "3 Jul 2025". From a mistyped year, a stay can reach back past the calendar's start.
pub fn day_text(day: Day) -> Text {
  if time.DayNumber.of(day) is none { "before the year 0" } else { format_day("%-d %b %Y", day) }
}
