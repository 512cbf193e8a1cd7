import ./samples { bulb, daily, ip, stamp }

fn first_plan(timeline: Timeline, file: SceneFile) -> List<Verdict> {
  var ledger = Ledger {}
  plan(timeline, file, "scenes.ini", edit ledger)
}

// The scene is saved on the second day, between two listings that are the same.
fn repair(then: List<(u8, u8)>, now: List<(u8, u8)>, lines: Str) -> (List<Verdict>, Text) {
  heading = "saved = 2026-11-02\n"
  file = SceneFile.parse(heading + lines)
  verdicts = first_plan(daily([then, then, then, now]), file)
  (verdicts, corrected(file, verdicts).utf8_lossy().trim_prefix(heading))
}

test "two bulbs that swapped are both corrected" {
  expect repair([(1, 20), (2, 21)], [(1, 21), (2, 20)], "bulb=192.168.1.20 a\nbulb=192.168.1.21 b")
    == (
      [:moved(bulb(1), ip(21)), :moved(bulb(2), ip(20))],
      "bulb=192.168.1.21 a\nbulb=192.168.1.20 b",
    )
}

test "so are three that rotated, with one address the start of another" {
  lines = "bulb=192.168.1.2\nbulb=192.168.1.20\nbulb=192.168.1.200"
  expect repair([(1, 2), (2, 20), (3, 200)], [(1, 20), (2, 200), (3, 2)], lines).1
    == "bulb=192.168.1.20\nbulb=192.168.1.200\nbulb=192.168.1.2"
}

test "every other verdict leaves its entry alone" {
  lines = """
    bulb = 192.168.1.20
    bulb = 192.168.1.21
    bulb = 192.168.1.22
    bulb = 192.168.1.23
    bulb = 192.168.1.21x
    [Undated]
    bulb = 192.168.1.21
    """

  (verdicts, output) =
    repair([(1, 20), (2, 21), (3, 22)], [(1, 20), (9, 21), (3, 30), (3, 31)], lines)
  expect output == lines
  expect verdicts == [
    :right(bulb(1)),
    :vanished(bulb(2)),
    :unclear(bulb(3)),
    :unidentified(ip(23), stamp("2026-11-02")),
    :not_an_address,
    :undated,
  ]
}

test "one address means different bulbs in scenes from different days" {
  (early, late): (List<(u8, u8)>, List<(u8, u8)>) = ([(1, 20)], [(2, 20)])
  timeline = daily([early, early, early, late, late, late, [(1, 31), (2, 32)]])
  file = SceneFile.parse(
    "[A]\nsaved=2026-11-02\nbulb=192.168.1.20\n[B]\nsaved=2026-11-05\nbulb=192.168.1.20"
  )

  expect first_plan(timeline, file) == [:moved(bulb(1), ip(31)), :moved(bulb(2), ip(32))]
}
