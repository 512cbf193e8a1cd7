import ./listings { Listing }
import ./samples { bulb, daily, ip, stamp }

// Returns the address and the clues of each suggestion for bulb 1.
fn suggested(timeline: Timeline) -> List<(Ip, List<Clue>)> {
  suggest(timeline, History(timeline), bulb(1)).map(found => (found.ip, found.clues))
}

fn two_listings(before: Str, after: Str) -> Timeline {
  Timeline([Listing.parse(stamp("2026-11-01"), before), Listing.parse(stamp("2026-11-02"), after)])
}

test "newcomers are ranked by their clues" {
  after = """
    192.168.1.31 d0:73:d5:00:00:02 Bulb
    192.168.1.20 d0:73:d5:00:00:03 Bulb
    192.168.1.32 a8:bb:50:00:00:04 Hall
    192.168.1.33 3c:22:fb:00:00:05 Phone
    """

  expect suggested(two_listings("192.168.1.20 d0:73:d5:00:00:01 Hall", after))
    == [(ip(32), [:name]), (ip(20), [:maker, :address]), (ip(31), [:maker])]
}

test "neither the old address nor a common name is enough" {
  before = "192.168.1.20 d0:73:d5:00:00:01 unknown\n192.168.1.21 00:11:22:00:00:02 unknown"
  expect suggested(two_listings(before, "192.168.1.20 3c:22:fb:00:00:05 unknown")).is_empty()
}

test "a bulb that was in use beside it, or has gone too, isn't suggested" {
  timeline = daily([
    [(1, 20), (2, 21)],
    [(1, 20), (2, 21), (3, 22)],
    [(1, 20), (2, 21), (3, 22), (4, 23), (5, 24)],
    [(2, 20), (3, 22), (4, 23)],
  ])

  expect suggested(timeline) == [(ip(23), [:maker])]
}
