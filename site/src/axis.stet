// The timeline's scale of dates.
import time
import ./calendar { date_of, format_day }
import ./ledger { Day, Ledger }

pub const left = 170
pub const right = 985

const margin = 40
const max_ticks = 14

pub data Axis { first: Day, last: Day }
pub data Tick { key day: Day, label: Text }

// Every buyer's timeline has the same scale, so that they can be compared.
pub fn Axis.new(ledger: Ledger) -> Axis {
  Axis { first: ledger.loads.first()?.day else 0, last: ledger.loads.last()?.day else 0 }
}

// A day that's off the scale, such as that of an old clearing, is put at its edge.
pub fn Axis.x(self, day: Day) -> Int {
  along = (day - @first) * (right - left - 2 * margin) / max(1, @last - @first)
  (left + margin + along).clamp(left, right)
}

pub fn Axis.ticks(self) -> List<Tick> {
  days = @last - @first + 1
  if days < 70 {
    step = days.ceil_div(max_ticks)
    return List.filled_by(days.ceil_div(step), i => tick(@first + i * step, "%-d %b"))
  }

  (first, last) = (month_number(@first), month_number(@last))
  needed = (last - first + 1).ceil_div(max_ticks)
  step = [1, 2, 3, 6].first_where(months => months >= needed) else (needed.ceil_div(12) * 12)
  var ticks = List<Tick>()
  for i in first.ceil_div(step)..=last / step {
    date = time.Date.of(i * step / 12, i * step % 12 + 1, 1) else panic("it's between two dates")
    if @x(date.day_number()) > left {
      ticks.push(
        tick(date.day_number(), if date.month == 1 or ticks.is_empty() { "%b %Y" } else { "%b" })
      )
    }
  }

  ticks
}

fn tick(day: Day, pattern: Str) -> Tick { Tick { day, label: format_day(pattern, day) } }
fn month_number(day: Day) -> Int { date_of(day).year * 12 + date_of(day).month - 1 }
