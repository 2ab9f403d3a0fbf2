// Reads what's entered in one field of a form or one cell of a sheet, or refuses it. The text comes
// already trimmed, since forms and sheets trim in different ways. Empty text is a blank.
import time
import ./clearing { Clearing, clearing_forms }
import ./records { Days, Head, Herd, Kind, refuse }

pub fn read_kind(text: Str) -> Kind {
  Kind.from_name(text.lower_ascii()) else refuse("The kind must be ranch or plant.")
}

pub fn read_date(text: Str) -> time.Date {
  time.Date.parse(text) else refuse("“{text}” isn't a date such as 2025-03-31.")
}

pub fn read_clearing(text: Str) -> Clearing? {
  if text.is_empty() { return none }
  Clearing.read(text) else refuse("“{text}” isn't a clearing date such as {clearing_forms}.")
}

pub fn read_head(text: Str) -> Head {
  if text.to_int() is some(number) and Head.of(number) is some(head) { return head }
  refuse("The head count must be a whole number from 1 to 1000000.")
}

pub fn read_herd(text: Str) -> Herd? {
  if text.is_empty() { return none }
  if text.to_int() is some(number) and Herd.of(number) is some(herd) { return herd }
  refuse("The own herd must be blank, or a whole number from 0 to 1000000.")
}

pub fn read_stay(which: Str, text: Str) -> Days? {
  if text.is_empty() { return none }
  if text.to_int() is some(number) and Days.of(number) is some(days) { return days }
  refuse("The {which} stay must be blank, or a whole number of days from 0 to 3650.")
}
