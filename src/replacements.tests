import ./listings { Listing }
import ./samples { bulb, daily, ip, stamp }

// Returns the address and the clues of each suggestion for bulb 1.
fn suggested(timeline: Timeline) -> List<(Ip, List<Clue>)> {
  suggest(timeline, History(timeline), bulb(1)).map(found => (found.ip, found.clues))
}

fn daily_texts(texts: [Str]) -> Timeline {
  Timeline(List.filled_by(texts.size, at => Listing.parse(stamp("2026-11-0{at + 1}"), texts[at])))
}

test "newcomers are ranked by their clues" {
  after = """
    192.168.1.31 d0:73:d5:00:00:02 Bulb
    192.168.1.20 d0:73:d5:00:00:03 Bulb
    192.168.1.32 a8:bb:50:00:00:04 Hall
    192.168.1.33 3c:22:fb:00:00:05 Phone
    """

  expect suggested(daily_texts(["192.168.1.20 d0:73:d5:00:00:01 Hall", after]))
    == [(ip(32), [:name]), (ip(20), [:maker, :address]), (ip(31), [:maker])]
}

test "neither the old address nor a common name is enough" {
  before = "192.168.1.20 d0:73:d5:00:00:01 unknown\n192.168.1.21 00:11:22:00:00:02 unknown"
  expect suggested(daily_texts([before, "192.168.1.20 3c:22:fb:00:00:05 unknown"])).is_empty()
}

test "a new bulb with the old one's name is suggested, though one listing had both" {
  (old_bulb, new_bulb) =
    ("192.168.1.20 d0:73:d5:00:00:01 Hall", "192.168.1.30 a8:bb:50:00:00:04 Hall")
  expect suggested(daily_texts([old_bulb, "{old_bulb}\n{new_bulb}", new_bulb]))
    == [(ip(30), [:name])]
}

test "a newcomer gets just the clues that it has, whether or not the old bulb lingers" {
  (same_name, same_maker, is_common_name) =
    (each(true, false), each(true, false), each(true, false))
  name = if same_name { "Hall" } else { "Bulb" }
  maker = if same_maker { "d0:73:d5" } else { "a8:bb:50" }
  old_bulb = "192.168.1.20 d0:73:d5:00:00:01 Hall\n"
  new_bulb = "192.168.1.30 {maker}:00:00:04 {name}\n"
  other = "192.168.1.21 d0:73:d5:00:00:02 {if is_common_name { "Hall" } else { "Desk" }}\n"
  between = each(old_bulb, old_bulb + new_bulb, new_bulb, "")

  var clues = List<Clue>()
  if same_name and not is_common_name { clues.push(:name) }
  if same_maker { clues.push(:maker) }
  found = suggested(daily_texts([other + old_bulb, other + between, other + new_bulb]))
  if clues.is_empty() { expect found.is_empty() } else { expect found == [(ip(30), clues)] }
}

test "a bulb that was in use beside it, or has gone too, isn't suggested" {
  timeline = daily([
    [(1, 20), (2, 21)],
    [(1, 20), (2, 21), (3, 22)],
    [(1, 20), (2, 21), (3, 22), (4, 23), (5, 24)],
    [(2, 20), (3, 22), (4, 23)],
  ])

  expect suggested(timeline) == [(ip(23), [:maker])]
}
