// The dates on listings and scenes. They're all read by one wall clock, with no time zone.
import time { Date, TimeOfDay }

// With no time of day, a stamp stands for an unknown moment in its day.
pub data Stamp { date: Date, time: TimeOfDay? }

const date_size = "2026-11-02".size
const ms_per_day = 86_400_000

// Reads 2026-11-02, which may be followed by a time such as " 21:30", "T21:30:05" or "_2130".
pub fn Stamp.parse(text: [u8]) -> Stamp? {
  date = try Date.parse(try text.slice(0, date_size))
  rest = text[date_size..]
  if rest.is_empty() { return Stamp { date, time: none } }
  if rest[0] is not (' ' | 'T' | '_' | '-') { return none }
  Stamp { date, time: try parse_time(rest[1..]) }
}

// A file's name often can't have colons, so dots, dashes or nothing may stand for them.
fn parse_time(text: [u8]) -> TimeOfDay? {
  digits = match text {
    [_, _, ':' | '.' | '-', _, _] => concat([text[..2], text[3..], "00"])
    [_, _, ':' | '.' | '-', _, _, ':' | '.' | '-', _, _] =>
      concat([text[..2], text[3..5], text[6..]])
    [_, _, _, _] => concat([text, "00"])
    [_, _, _, _, _, _] => copy text
    else => return none
  }

  number = try digits.parse_digits(10)
  TimeOfDay.of(Int(number / 10_000), Int(number / 100 % 100), Int(number % 100))
}

// Reads the stamp that ends a name, before any extension, as in router-2026-11-02_2130.txt.
pub fn Stamp.of_file_name(name: [u8]) -> Stamp? {
  (before_dot, after_dot) = name.cut_last('.')
  has_extension = after_dot is some([first, ..]) and first.is_letter()
  stem = if has_extension { before_dot } else { name }
  for start in 0..stem.size {
    if Stamp.parse(stem[start..]) is some(stamp) { return stamp }
  }

  none
}

// Whether this is sure to be no later than `other`. Within a day, that takes a time on both.
pub fn Stamp.is_surely_by(self, other: Stamp) -> Bool {
  // The answer holds whichever moments the two stand for.
  claim if result { @latest() <= other.earliest() }
  claim if @latest() < other.earliest() or (self == other and @time is not none) { result }

  if @date != other.date { return @date.day_number() < other.date.day_number() }
  @time is some(mine)
    and other.time is some(theirs)
    and mine.ms_since_midnight() <= theirs.ms_since_midnight()
}

// The first moment that it could stand for, in milliseconds from 1970.
pub fn Stamp.earliest(self) -> Int {
  @date.day_number() * ms_per_day + (@time?.ms_since_midnight() else 0)
}

// The last moment that it could stand for.
pub fn Stamp.latest(self) -> Int {
  @date.day_number() * ms_per_day + (@time?.ms_since_midnight() else ms_per_day - 1)
}

pub Stamp is FromText {
  fn read(text: Str) -> Stamp? { Stamp.parse(text) }
}

pub Stamp is Shown {
  fn text(self) -> Text {
    clock = @time else return "{@date}"
    seconds = if clock.second == 0 { "" } else { ":{clock.second.zero_pad(2)}" }
    "{@date} {clock.hour.zero_pad(2)}:{clock.minute.zero_pad(2)}{seconds}"
  }
}
