import ./ledger { Ledger }
import ./repair
import ./samples { daily, daily_texts }

fn report(timeline: Timeline, scenes: Str) -> Text {
  file = SceneFile.parse(scenes)
  history = History(timeline)
  var ledger = Ledger {}
  Report { timeline, history, file }.describe(
    repair.plan(timeline, file, "scenes.ini", edit ledger).verdicts
  )
}

test "each entry that's left alone has a reason" {
  then: List<(u8, u8)> = [(1, 20), (2, 21), (3, 22)]
  scenes = """
    saved = 2026-11-02
    bulb = 192.168.1.20
    bulb = 192.168.1.21
    bulb = 192.168.1.22
    bulb = 192.168.1.23
    [Odd\x07]
    bulb = 192.168.1.21x
    bulb = 192.168.1.21
    """

  expect report(daily([then, then, then, [(1, 20), (3, 30), (3, 31)]]), scenes) == """
    line 3: 192.168.1.21 is left alone: d0:73:d5:00:00:02 isn't in the newest listing
    line 4: 192.168.1.22 is left alone: d0:73:d5:00:00:03 has two addresses in the newest listing, or shares one
    line 5: 192.168.1.23 is left alone: no listing from before or after 2026-11-02 has it
    Odd\u{fffd}, line 7: "192.168.1.21x" is left alone: it isn't an IPv4 address
    Odd\u{fffd}, line 8: 192.168.1.21 is left alone: its scene needs one line such as "saved = 2026-11-02 21:30"
    0 corrected, 1 already right, 5 left alone

    """
}

test "a doubtful entry lists the bulbs that it could mean" {
  timeline = daily([[(9, 20)], [(1, 20), (3, 22)], [(2, 20), (4, 23)], [(2, 20), (1, 21), (4, 23)]])
  scenes = "saved = 2026-11-03\nbulb = 192.168.1.20\nbulb = 192.168.1.22\nbulb = 192.168.1.23"
  expect report(timeline, scenes) == """
    line 2: 192.168.1.20 is left alone: the listings around 2026-11-03 disagree
      on 2026-11-02 it was d0:73:d5:00:00:01, which is now at 192.168.1.21
      on 2026-11-03 it was d0:73:d5:00:00:02, which is now at 192.168.1.20
    line 3: 192.168.1.22 is left alone: no listing from after 2026-11-03 has it
      on 2026-11-02 it was d0:73:d5:00:00:03, which isn't in the newest listing
    line 4: 192.168.1.23 is left alone: no listing from before 2026-11-03 has it
      on 2026-11-03 it was d0:73:d5:00:00:04, which is now at 192.168.1.23
    0 corrected, 0 already right, 3 left alone

    """
}

test "an entry that only a damaged line casts doubt on is told which" {
  sound = [1, 2, 3, 4].map(number => "192.168.1.2{number} d0:73:d5:00:00:0{number}\n").join("")
  between = """
    Subnet 192.168.1.0/24
    192.168.1.21 d0:73:d5:00:00:09x
    192.168.1.23 d0:73:d5:00:00:08
    192.168.1.23 d0:73:d5:00:00:07x
    """

  timeline = daily_texts([sound, between, sound + "192.168.1.3O d0:73:d5:00:00:02"])
  bulbs = [1, 2, 3, 4].map(number => "\nbulb = 192.168.1.2{number}").join("")
  expect report(timeline, "saved = 2026-11-02{bulbs}") == """
    line 2: 192.168.1.21 is left alone: the listing of 2026-11-02 may disagree, as its line 2 was skipped
      on 2026-11-01 it was d0:73:d5:00:00:01, which is now at 192.168.1.21
    line 3: 192.168.1.22 is left alone: the listing of 2026-11-03 may disagree, as its line 5 was skipped
      on 2026-11-01 it was d0:73:d5:00:00:02, which may have two addresses in the newest listing, or share one, as its line 5 was skipped
    line 4: 192.168.1.23 is left alone: the listings around 2026-11-02 disagree
      on 2026-11-01 it was d0:73:d5:00:00:03, which is now at 192.168.1.23
      on 2026-11-02 it was d0:73:d5:00:00:08, which isn't in the newest listing
    0 corrected, 1 already right, 3 left alone

    """
}
