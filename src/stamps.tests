import ./samples { stamp }

test "a time is read however it's spelled" {
  text = each("2026-11-02 21:30", "2026-11-02T21:30:00", "2026-11-02_2130", "2026-11-02-21.30")
  expect "{stamp(text)}" == "2026-11-02 21:30"
}

expect "{stamp("2026-11-02")}" == "2026-11-02"
expect "{stamp("2026-11-02T090507")}" == "2026-11-02 09:05:07"

test "a date that's impossible, or has more after it, is refused" {
  text = each("", "2026-02-30", "02/11/2026", "2026-11-02 24:00", "2026-11-02 9:30", "2026-11-021")
  expect Stamp.parse(text) is none
  expect Stamp.parse("2026-11-02 09:30{each(" PM", "pm", "Z", "+01:00")}") is none
}

test "a file is dated by the end of its name" {
  expect Stamp.of_file_name("2026-11-02") == stamp("2026-11-02")
  expect Stamp.of_file_name("router-2026-11-02.csv") == stamp("2026-11-02")
  expect Stamp.of_file_name("2026-11-02_21.30") == stamp("2026-11-02 21:30")
  expect Stamp.of_file_name("2026-11-02_2130.txt") == stamp("2026-11-02 21:30")
  expect Stamp.of_file_name(each("notes.txt", "2026-11-02 (copy).txt", "2026-11-02.txt.bak"))
    is none
}

test "a day with no time is neither before nor after a moment in it" {
  day = stamp("2026-11-02")
  other = stamp(each("2026-11-02", "2026-11-02 00:00", "2026-11-02 23:59:59"))
  expect not day.is_surely_by(other) and not other.is_surely_by(day)
  expect stamp("2026-11-01").is_surely_by(other) and other.is_surely_by(stamp("2026-11-03"))
}
