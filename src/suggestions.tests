import ./listings { Device, Listing }
import ./samples { bulb, daily, daily_texts, ip, stamp }

// Returns the address and the clues of each suggestion for bulb 1.
fn suggested(timeline: Timeline) -> List<(Ip, List<Clue>)> {
  suggest(timeline, History(timeline), bulb(1)).map(found => (found.ip, found.clues))
}

test "newcomers are ranked by their clues" {
  after = """
    192.168.1.31 d0:73:d5:00:00:02 Bulb
    192.168.1.20 d0:73:d5:00:00:03 Bulb
    192.168.1.32 a8:bb:50:00:00:04 Hall
    192.168.1.33 3c:22:fb:00:00:05 Phone
    """

  expect suggested(daily_texts(["192.168.1.20 d0:73:d5:00:00:01 Hall", after]))
    == [(ip(32), [:name]), (ip(20), [:maker, :address]), (ip(31), [:maker])]
}

test "neither the old address nor a common name is enough" {
  before = "192.168.1.20 d0:73:d5:00:00:01 unknown\n192.168.1.21 00:11:22:00:00:02 unknown"
  expect suggested(daily_texts([before, "192.168.1.20 3c:22:fb:00:00:05 unknown"])).is_empty()
}

test "a new bulb with the old one's name is suggested, though one listing had both" {
  (old_bulb, new_bulb) =
    ("192.168.1.20 d0:73:d5:00:00:01 Hall", "192.168.1.30 a8:bb:50:00:00:04 Hall")
  expect suggested(daily_texts([old_bulb, "{old_bulb}\n{new_bulb}", new_bulb]))
    == [(ip(30), [:name])]
}

test "a newcomer gets just the clues that it has, whether or not the old bulb lingers" {
  (same_name, same_maker, is_common_name) =
    (each(true, false), each(true, false), each(true, false))
  name = if same_name { "Hall" } else { "Bulb" }
  maker = if same_maker { "d0:73:d5" } else { "a8:bb:50" }
  old_bulb = "192.168.1.20 d0:73:d5:00:00:01 Hall\n"
  new_bulb = "192.168.1.30 {maker}:00:00:04 {name}\n"
  other = "192.168.1.21 d0:73:d5:00:00:02 {if is_common_name { "Hall" } else { "Desk" }}\n"
  between = each(old_bulb, old_bulb + new_bulb, new_bulb, "")

  var clues = List<Clue>()
  if same_name and not is_common_name { clues.push(:name) }
  if same_maker { clues.push(:maker) }
  found = suggested(daily_texts([other + old_bulb, other + between, other + new_bulb]))
  if clues.is_empty() { expect found.is_empty() } else { expect found == [(ip(30), clues)] }
}

test "a bulb that was in use beside the old one, or has gone too, isn't suggested" {
  timeline = daily([
    [(1, 20), (2, 21)],
    [(1, 20), (2, 21), (3, 22)],
    [(1, 20), (2, 21), (3, 22), (4, 23), (5, 24)],
    [(2, 20), (3, 22), (4, 23)],
  ])

  expect suggested(timeline) == [(ip(23), [:maker])]
}

// The old bulb is never listed on the last of six days.
type Day = Int where 0 <= it < 5

data Other { from: Day, stays_to_end: Bool, has_name: Bool, has_maker: Bool }
type Others = List<Other> where it.size <= 3

// One that doesn't stay is listed for a single day.
fn Other.is_listed(self, day: Int) -> Bool { day == @from or (day > @from and @stays_to_end) }

test "a name counts after any overlap, and a maker alone after one listing at most" (
  one_end: Day,
  other_end: Day,
  others: Others,
) {
  (first, last) = (min(one_end, other_end), max(one_end, other_end))
  listings = List.filled_by(6, day => {
    var devices = List<Device>()
    if first <= day <= last {
      devices.push(Device { ip: ip(20), hardware: bulb(1), name: "Hall" })
    }

    for at, other in others {
      if not other.is_listed(day) { continue }
      hardware = if other.has_maker { bulb(u8(2 + at)) } else { Hardware { bits: 2 + at } }
      name = if other.has_name { "Hall" } else { "Desk" }
      devices.push(Device { ip: ip(u8(30 + at)), hardware, name })
    }

    Listing { stamp: stamp("2026-11-0{day + 1}"), devices }
  })

  found = suggested(Timeline(listings))
  for at, other in others {
    is_shared = any third_at, third in others {
      third_at != at and third.has_name and third.is_listed(last)
    }

    by_name = other.has_name and not is_shared
    expected: List<Clue>? = match (by_name, other.has_maker) {
      _ if other.from <= first or not other.stays_to_end => none
      (true, true) => [:name, :maker]
      (true, false) => [:name]
      (false, true) if other.from >= last => [:maker]
      else => none
    }

    expect found.first_where(suggestion => suggestion.0 == ip(u8(30 + at)))?.1 == expected
  }
}
