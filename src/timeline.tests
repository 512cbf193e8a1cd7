import ./samples { bulb, daily, daily_texts, ip, listing, stamp }

test "listings are put in order" {
  dates = ["2026-11-03", "2026-11-02 09:00", "2026-11-01", "2026-11-02 08:00"]
  timeline = Timeline(dates.map(date => listing(date, [(1, 20)])))
  expect timeline.listings.map(sorted => sorted.stamp) == dates.sorted().map(date => stamp(date))
}

test "listings whose order is unknown are refused" {
  (first, second) = each(
    ("2026-11-02", "2026-11-02"),
    ("2026-11-02 23:59", "2026-11-02"),
    ("2026-11-02 09:00", "2026-11-02 09:00"),
  )

  expect Timeline([listing(first, []), listing(second, [])]) fails :unordered(_, _)
  expect Timeline([]) fails :no_listings
}

test "a bulb is identified only between listings that agree" {
  timeline = daily([[(1, 20)], [(1, 20)], [(1, 20)], [(2, 20)], [(2, 20)], [(2, 20)]])
  found = [1, 2, 3, 4, 5, 6, 7].map(day => timeline.identify(ip(20), stamp("2026-11-0{day}")))
  expect found == [
    :doubtful(:unlisted_before),
    :sure(bulb(1)),
    :doubtful(:disputed),
    :doubtful(:disputed),
    :sure(bulb(2)),
    :doubtful(:unlisted_after),
    :doubtful(:unlisted_after),
  ]
}

test "a listing of the very same time is enough to identify a bulb" {
  timeline = Timeline([listing("2026-11-02 21:30", [(1, 20)]), listing("2026-11-03", [(2, 20)])])
  expect timeline.identify(ip(20), stamp("2026-11-02 21:30")) == :sure(bulb(1))
  expect timeline.identify(ip(20), stamp("2026-11-02 21:29")) == :doubtful(:unlisted_before)
  expect timeline.identify(ip(20), stamp("2026-11-02 21:31")) == :doubtful(:disputed)
}

test "a bulb that was switched off for a while is still identified" {
  timeline = daily([[(1, 20)], [(2, 21)], [(2, 21)], [(2, 21)], [(1, 20)]])
  expect timeline.identify(ip(20), stamp("2026-11-03")) == :sure(bulb(1))
}

test "a listing in between can cast doubt" {
  between: List<(u8, u8)> = match each(0..4) {
    0 => [(2, 20)]
    1 => [(1, 21)]
    2 => [(1, 20), (2, 20)]
    else => [(1, 20), (1, 21)]
  }

  expect daily([[(1, 20)], between, [(1, 20)]]).identify(ip(20), stamp("2026-11-02"))
    == :doubtful(:disputed)
}

test "a bulb is located by the newest listing alone" {
  timeline = daily([[(1, 20), (6, 26)], [(1, 21), (1, 21), (2, 22), (2, 23), (3, 24), (4, 24)]])
  expect timeline.locate(bulb(1)) == :at(ip(21))
  expect timeline.locate(bulb(each(2, 3, 4))) == :unknown(:ambiguous)
  expect timeline.locate(bulb(6)) == :unknown(:vanished)
}

type Few = Int where 0 <= it < 3

// What became of a row when its listing was saved.
type Fate = sound | junk_after_ip | junk_after_hardware | junk_in_front | run_together | version

data Row { bulb: Few, address: Few, fate: Fate }
type Rows = List<Row> where it.size <= 3

fn Row.spelled(self, fate: Fate) -> Text {
  (address, hardware) = (ip(u8(20 + @address)), bulb(u8(@bulb)))
  match fate {
    :sound => "{address} {hardware}"
    :junk_after_ip => "{address}x {hardware}"
    :junk_after_hardware => "{address} {hardware}00"
    :junk_in_front => "ip={address} mac={hardware}"
    :run_together => "{address}{hardware}"
    :version => "{address} {hardware} 3.0.0.4.386"
  }
}

fn as_saved(rows: [Row]) -> Text { rows.map(row => row.spelled(row.fate)).join("\n") }
fn as_mended(rows: [Row]) -> Text { rows.map(row => row.spelled(:sound)).join("\n") }

test "what damaged listings establish, they would establish if they were mended" (
  before: Rows,
  between: Rows,
  after: Rows,
) {
  damaged = daily_texts([as_saved(before), as_saved(between), as_saved(after)])
  mended = daily_texts([as_mended(before), as_mended(between), as_mended(after)])
  when = stamp("2026-11-02")
  for number in 0..3 {
    (address, hardware) = (ip(u8(20 + number)), bulb(u8(number)))
    if damaged.identify(address, when) is :sure(found) {
      expect mended.identify(address, when) == :sure(found)
    }

    if damaged.locate(hardware) is :at(now) { expect mended.locate(hardware) == :at(now) }
  }
}

test "a bulb has vanished just if no row can be its own" (rows: Rows) {
  damaged = daily_texts([as_saved(rows)])
  for number in 0..3 {
    // A last group of 0100 is bulb 1 with junk, and is also bulb 0 in one digit with junk.
    is_listed =
      rows.any(row => row.bulb == number or (number == 0 and row.fate is :junk_after_hardware))
    expect is_listed != (damaged.locate(bulb(u8(number))) is :unknown(:vanished))
  }
}

test "the first damaged line that has a bulb is named, whatever is wrong with it" {
  first = each("192.168.1 d0:73:d5:00:00:01", "offline d0:73:d5:0:0:1x")
  rows = "192.168.1.9 d0:73:d5:00:00:09\n192.168.1.8 d0:73:d5:00:00\n{first}\n192.168.1.21x d0:73:d5:00:00:01"
  timeline = daily_texts([rows])
  expect timeline.locate(bulb(1)) == :unknown(:only_on_damaged(3))
  expect timeline.locate(bulb(2)) == :unknown(:vanished)
}
