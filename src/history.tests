import ./samples { bulb, daily, daily_texts }

test "each move and each absence has a line" {
  timeline = daily([
    [(1, 20)],
    [(1, 20), (2, 21)],
    [(2, 22), (2, 20)],
    [(1, 20), (2, 20), (2, 22)],
    [(1, 21), (1, 21)],
  ])

  expect History(timeline).describe(timeline, Set.of([bulb(1)])) == """
    # Bulbs in your scenes

    d0:73:d5:00:00:01
      2026-11-01 to 2026-11-02: 192.168.1.20
      2026-11-03: not listed
      2026-11-04: 192.168.1.20
      2026-11-05: 192.168.1.21

    # Other devices

    d0:73:d5:00:00:02
      2026-11-02: 192.168.1.21
      2026-11-03 to 2026-11-04: 192.168.1.20 and 192.168.1.22
      2026-11-05: not listed

    """
}

test "a device goes by its latest name, made safe to show" {
  timeline = daily_texts([
    "192.168.1.20 d0:73:d5:00:00:01 Bulb",
    "192.168.1.20 d0:73:d5:00:00:01 Desk\x1b[2J",
    "192.168.1.20 d0:73:d5:00:00:01",
  ])

  expect "{History(timeline).tracks[bulb(1)]}" == "Desk\u{fffd}[2J (d0:73:d5:00:00:01)"
}
