// When a ranch was cleared, as exactly as the researcher knows it.
import time
import ./calendar { day_text, format_day }

pub type Clearing = day(time.Date) | month(time.YearMonth) | year(time.Year)

pub const clearing_forms = "2025-03-31, 2025-03 or 2025"

// The form, the sheet and the saved records all have this text.
pub Clearing is Shown {
  fn text(self) -> Text {
    match self {
      :day(date) => "{date}"
      :month(month) => "{month}"
      :year(year) => year.zero_pad(4)
    }
  }
}

pub Clearing is FromText {
  fn read(text: Str) -> Clearing? {
    match text.size {
      4 => :year(try time.Year.of(try text.parse_digits(10)))
      7 => :month(try time.YearMonth.parse(text))
      else => :day(try time.Date.parse(text))
    }
  }
}

pub fn Clearing.first_date(self) -> time.Date {
  match self {
    :day(date) => date
    :month(month) => month.first_day()
    :year(year) => time.Date { year, month: 1, day: 1 }
  }
}

pub fn Clearing.last_date(self) -> time.Date {
  match self {
    :day(date) => date
    :month(month) => month.last_day()
    :year(year) => time.Date { year, month: 12, day: 31 }
  }
}

// As in "18 Feb 2024", "Feb 2024" or "2024".
pub fn Clearing.label(self) -> Text {
  first = @first_date().day_number()
  match self {
    :day(_) => day_text(first)
    :month(_) => format_day("%b %Y", first)
    :year(_) => format_day("%Y", first)
  }
}

// Older sheets and saved records have only full dates, and those mean what they did.
pub proof fn full_dates_read_as_before(text: Str) {
  claim if time.Date.parse(text) is some(date) { Clearing.read(text) == some(Clearing.day(date)) }
}

pub proof fn keeps_its_form(clearing: Clearing) {
  claim Clearing.read("{clearing}") == some(clearing)
}

// So nothing is accepted but the three forms.
pub proof fn is_written_as_given(text: Str) {
  claim if Clearing.read(text) is some(clearing) { "{clearing}" == text }
}
