fn facts(text: Str) -> List<Text> {
  clearing = Clearing.read(text) else panic("not a clearing date")
  ["{clearing}", clearing.label(), "{clearing.first_date()}", "{clearing.last_date()}"]
}

test "each form has its own text, label, first day and last day" {
  expect facts("2024-02-18") == ["2024-02-18", "18 Feb 2024", "2024-02-18", "2024-02-18"]
  expect facts("2024-02") == ["2024-02", "Feb 2024", "2024-02-01", "2024-02-29"]
  expect facts("2023-02") == ["2023-02", "Feb 2023", "2023-02-01", "2023-02-28"]
  expect facts("2023") == ["2023", "2023", "2023-01-01", "2023-12-31"]
  expect facts("0000") == ["0000", "0000", "0000-01-01", "0000-12-31"]
  expect facts("9999-12") == ["9999-12", "Dec 9999", "9999-12-01", "9999-12-31"]
}

test "a year has four digits and a month has two" {
  for text in [
    "2024-13", "2024-00", "2024-2", "24", "02/2024", "2023/2024", "", "+202", "-202", "2e03",
    "20 4", "20245", "202402", "2024-", "2024/02", "2024-+2", "+024-02", "02-2024", "2024-02-",
    "2024-02-30", "２０２４", "٢٠",
  ] {
    expect Clearing.read(text) is none
  }
}

test "a clearing date reads back in the form that it had" (clearing: Clearing) {
  expect Clearing.read("{clearing}") == clearing
}
