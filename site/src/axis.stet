// The timeline's scale of dates.
import time
import ./calendar { Day, date_of, format_day }
import ./ledger { Ledger }

// The scale runs from `left` to `right`, with a `margin` before the first load and after the last.
pub table Frame | width: Int | left: Int | right: Int | margin: Int | max_ticks: Int {
  wide          | 1000       | 170       | 985        | 40          | 14
  narrow        | 460        | 150       | 452        | 30          | 4
}

pub data Axis { first: Day, last: Day, frame: Frame = :wide }
pub data Tick { key day: Day, label: Text }

// Every buyer's timeline has the same scale, so that they can be compared.
pub fn Axis.new(ledger: Ledger, frame: Frame) -> Axis {
  Axis { first: ledger.loads.first()?.day else 0, last: ledger.loads.last()?.day else 0, frame }
}

// A day that's off the scale, such as that of an old clearing, is put at its edge.
pub fn Axis.x(self, day: Day) -> Int {
  (left, right, margin) = (@frame.left, @frame.right, @frame.margin)
  along = (day - @first) * (right - left - 2 * margin) / max(1, @last - @first)
  (left + margin + along).clamp(left, right)
}

pub fn Axis.ticks(self) -> List<Tick> {
  days = @last - @first + 1
  if days < 70 {
    step = days.ceil_div(@frame.max_ticks)
    return List.filled_by(days.ceil_div(step), i => tick(@first + i * step, "%-d %b"))
  }

  (first, last) = (month_number(@first), month_number(@last))
  needed = (last - first + 1).ceil_div(@frame.max_ticks)
  step = [1, 2, 3, 6].first_where(months => months >= needed) else (needed.ceil_div(12) * 12)
  var ticks = List<Tick>()
  for i in first.ceil_div(step)..=last / step {
    date = time.Date.of(i * step / 12, i * step % 12 + 1, 1) else panic("it's between two dates")
    if @x(date.day_number()) > @frame.left {
      ticks.push(
        tick(date.day_number(), if date.month == 1 or ticks.is_empty() { "%b %Y" } else { "%b" })
      )
    }
  }

  ticks
}

fn tick(day: Day, pattern: Str) -> Tick { Tick { day, label: format_day(pattern, day) } }
fn month_number(day: Day) -> Int { date_of(day).year * 12 + date_of(day).month - 1 }
