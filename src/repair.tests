import ./samples { bulb, daily, ip, stamp }

fn first_plan(timeline: Timeline, file: SceneFile) -> List<Verdict> {
  var ledger = Ledger {}
  plan(timeline, file, "scenes.ini", edit ledger).verdicts
}

// The scene is saved on the second day, between two listings that are the same.
fn repair(then: List<(u8, u8)>, now: List<(u8, u8)>, lines: Str) -> (List<Verdict>, Text) {
  heading = "saved = 2026-11-02\n"
  file = SceneFile.parse(heading + lines)
  verdicts = first_plan(daily([then, then, then, now]), file)
  (verdicts, corrected(file, verdicts).utf8_lossy().trim_prefix(heading))
}

test "two bulbs that swapped are both corrected" {
  expect repair([(1, 20), (2, 21)], [(1, 21), (2, 20)], "bulb=192.168.1.20 a\nbulb=192.168.1.21 b")
    == (
      [:moved(bulb(1), ip(21)), :moved(bulb(2), ip(20))],
      "bulb=192.168.1.21 a\nbulb=192.168.1.20 b",
    )
}

test "three bulbs that rotated are corrected, with one address the start of another" {
  lines = "bulb=192.168.1.2\nbulb=192.168.1.20\nbulb=192.168.1.200"
  expect repair([(1, 2), (2, 20), (3, 200)], [(1, 20), (2, 200), (3, 2)], lines).1
    == "bulb=192.168.1.20\nbulb=192.168.1.200\nbulb=192.168.1.2"
}

test "every verdict but a move leaves its entry alone" {
  lines = """
    bulb = 192.168.1.20
    bulb = 192.168.1.21
    bulb = 192.168.1.22
    bulb = 192.168.1.23
    bulb = 192.168.1.21x
    [Undated]
    bulb = 192.168.1.21
    """

  (verdicts, output) =
    repair([(1, 20), (2, 21), (3, 22)], [(1, 20), (9, 21), (3, 30), (3, 31)], lines)
  expect output == lines
  expect verdicts == [
    :right(bulb(1)),
    :unlocated(bulb(2), :vanished),
    :unlocated(bulb(3), :ambiguous),
    :unidentified(ip(23), stamp("2026-11-02"), :unlisted),
    :not_an_address,
    :undated,
  ]
}

test "one address means different bulbs in scenes from different days" {
  (early, late): (List<(u8, u8)>, List<(u8, u8)>) = ([(1, 20)], [(2, 20)])
  timeline = daily([early, early, early, late, late, late, [(1, 31), (2, 32)]])
  file = SceneFile.parse(
    "[A]\nsaved=2026-11-02\nbulb=192.168.1.20\n[B]\nsaved=2026-11-05\nbulb=192.168.1.20"
  )

  expect first_plan(timeline, file) == [:moved(bulb(1), ip(31)), :moved(bulb(2), ip(32))]
}

// A user's runs, on listings in which bulbs 1 and 2 swapped addresses on the fourth day.
data Runs {
  days: List<List<(u8, u8)>> =
    List.filled(3, [(1, 20), (2, 21), (3, 22)]) + [[(1, 21), (2, 20), (3, 22)]],
  ledger: Ledger = Ledger {},
}

// Returns the number of the bulb that each entry means, or 0 if that's unknown.
fn Runs.run(
  edit self,
  text: [u8],
  means: [(Int, u8)] = [],
  replaced: [(u8, u8)] = [],
  path: Str = "scenes.ini",
) -> List<Int> {
  given = Given {
    means: Map.of(means, ((line_number, number)) => (line_number, bulb(number))),
    replaced: Map.of(replaced, ((from, to)) => (bulb(from), bulb(to))),
  }

  verdicts = plan(daily(@days), SceneFile.parse(text), path, edit @ledger, given).verdicts
  verdicts.map(verdict => (verdict.bulb()?.bits else 0) & 255)
}

fn night(address: Int) -> Text {
  "[Night]\nsaved = 2026-11-02\nbulb = 192.168.1.{address} on\n"
}

test "a new answer replaces the old one, in each form that the scene has had" {
  var runs = Runs {}
  expect runs.run(night(20)) == [1]
  for number in [u8(3), 2, 3, 1, 2] {
    expect runs.run(night(each(20, 21)), means: [(3, number)]) == [Int(number)]
    for address in [20, 21, 22] {
      expect runs.run(night(address), path: "copy.ini") == [Int(number)]
    }
  }
}

test "a replacement touches an earlier answer, but not one from its own run or later" {
  var runs = Runs {}
  scene = each(night(20), night(20).replace("saved", "#"))
  _ = runs.run(scene, means: [(3, 2)])
  expect runs.run(scene, replaced: [(2, 3)]) == [3]
  expect runs.run(scene, means: [(3, 2)], replaced: [(2, 3)]) == [2]
  expect runs.run(scene, means: [(3, 2)], replaced: [(2, 1)]) == [2]
  expect runs.run(scene, replaced: [(2, 1)]) == [2]
  expect runs.run(scene, replaced: [(2, 3)]) == [3]
  expect runs.run(scene, replaced: [(2, 2)]) == [2]
}

test "an answered entry is left alone after any edit, whether or not its address changed" {
  var runs = Runs {}
  (number, corrected_to) = each((u8(2), 20), (u8(3), 22))
  expect runs.run(night(20), means: [(3, number)]) == [Int(number)]

  (from, to) = each(("on", "off"), ("Night", "Late"), ("11-02", "11-02 12:00"), ("saved", "#"))
  edited = night(each(20, corrected_to)).replace(from, to)
  path = each("scenes.ini", "edited.ini")
  for _ in 0..2 { expect runs.run(edited, path: path) == [0] }
  expect runs.run(edited, means: [(3, 3)], path: path) == [3]
  expect runs.run(edited, path: "copy.ini") == [3]
}

test "a new date makes a fresh start, if it isn't from before the answer" {
  var runs = Runs {}
  _ = runs.run(night(20))
  runs.days.append(List.filled(3, [(1, 21), (2, 20), (3, 22)]))
  _ = runs.run(night(20), means: [(3, 3)])
  runs.days.push([(1, 21), (2, 20), (3, 22)])
  (date, number) = each(("11-06", 0), ("11-07", 2))
  expect runs.run(night(20).replace("11-02", date)) == [number]
}

test "an answer is for its own entry, even in a scene that's in the file twice" {
  var runs = Runs {}
  both = night(20) + "bulb = 192.168.1.20 on\n"
  expect runs.run(both, means: [(3, 3)]) == [3, 1]

  runs = Runs {}
  expect runs.run(night(20) + night(20), means: [(3, 3)]) == [3, 1]
  expect runs.run(night(22) + night(21)) == [3, 1]
  expect runs.run(night(20) + night(20)) == [0, 0]
}

test "an answered entry is left alone if its scene is edited back to how it once read" {
  var runs = Runs {}
  (from, to, path) = each(
    ("on", "off", "scenes.ini"),
    ("on", "off", "back.ini"),
    ("Night", "Late", "scenes.ini"),
    ("11-02", "11-03", "scenes.ini"),
  )

  if each(true, false) { _ = runs.run(night(20), means: [(3, 3)]) } else { _ = runs.run(night(20)) }
  expect runs.run(night(20).replace(from, to), means: [(3, 2)]) == [2]
  expect runs.run(night(20).replace(from, to), path: "copy.ini") == [2]
  for _ in 0..2 { expect runs.run(night(20), path: path) == [0] }
  expect runs.run(night(20), means: [(3, 2)], path: path) == [2]
  expect runs.run(night(20), path: path) == [2]
}

test "an answer doesn't disturb another scene of that date and address" {
  var runs = Runs {}
  other = night(20).replace(each("Night", "on"), "Late")
  expect runs.run(night(20) + other) == [1, 1]
  expect runs.run(night(20) + other, means: [(3, 3)]) == [3, 1]
  expect runs.run(night(22) + other) == [3, 1]
}

test "scenes that have come to read alike can be answered for, at once or in turn" {
  var runs = Runs {}
  _ = runs.run(night(20) + night(21))
  swapped = night(21) + night(20)
  expect runs.run(swapped) == [0, 0]
  if each(true, false) {
    _ = runs.run(swapped, means: [(3, 1), (6, 2)])
  } else {
    expect runs.run(swapped, means: [(3, 1)]) == [1, 0]
    _ = runs.run(swapped, means: [(6, 2)])
  }

  expect runs.run(swapped) == [1, 2]
}

test "scenes that read alike in two files each keep their own answer" {
  var runs = Runs {}
  _ = runs.run(night(20), means: [(3, 1)], path: "phone.ini")
  _ = runs.run(night(22), means: [(3, 2)], path: "tablet.ini")  // This is corrected to 20.
  expect runs.run(night(20), path: "copy.ini") == [0]
  expect runs.run(night(20), path: "phone.ini") == [1]
  expect runs.run(night(20), path: "tablet.ini") == [2]
}

test "a scene with no answer doesn't take that of one in another file that reads alike" {
  var runs = Runs {}
  _ = runs.run(night(20), path: "phone.ini")
  _ = runs.run(night(22), means: [(3, 2)], path: "tablet.ini")
  expect runs.run(night(20), path: "phone.ini") == [0]
  expect runs.run(night(20), path: "tablet.ini") == [2]
}

test "if two scenes that read alike mean the same bulb, it doesn't matter which a copy is" {
  var runs = Runs {}
  _ = runs.run(night(20))
  expect runs.run(night(30), means: [(3, 1)]) == [1]
  expect runs.run(night(21), path: "copy.ini") == [1]
}

test "two scenes aren't taken for one because a replacement gives them the same bulb" {
  var runs = Runs {}
  twice = night(22) + night(22)
  expect runs.run(twice, means: [(6, 1)], replaced: [(3, 1)]) == [1, 1]
  _ = runs.run(night(21) + night(21))
  expect runs.run(night(21) + night(21), replaced: [(3, 3)]) == [0, 0]
}

test "a later answer doesn't cross to a file whose scene has come to read the same" {
  var runs = Runs {}
  _ = runs.run(night(20), path: "phone.ini")
  _ = runs.run(night(22), path: "tablet.ini")
  _ = runs.run(night(22), means: [(3, 1)], path: "tablet.ini")  // Both are corrected to 21.
  expect runs.run(night(21), means: [(3, 3)], path: "phone.ini") == [3]
  expect runs.run(night(21), path: "tablet.ini") == [1]
}

test "an answer doesn't cross between two scenes that were left alone for reading the same" {
  var runs = Runs {}
  _ = runs.run(night(20), path: "phone.ini")
  _ = runs.run(night(22), path: "tablet.ini")
  runs.days.push([(1, 22), (2, 20), (3, 21)])
  _ = runs.run(night(21), path: "phone.ini")
  expect runs.run(night(22), path: "phone.ini") == [0]
  expect runs.run(night(22), means: [(3, 2)], path: "tablet.ini") == [2]
  expect runs.run(night(22), path: "phone.ini") == [0]
}

test "an answered entry is left alone if its old lines are put back with a date from before the answer" {
  var runs = Runs {}
  _ = runs.run(night(20).replace("11-02", "11-01"))
  expect runs.run(night(20).replace("on", "off").replace("11-02", "11-03"), means: [(3, 2)]) == [2]
  expect runs.run(night(20)) == [0]
}

// Bytes of older encodings, the parts of a UTF-8 character, and what a decoder may put for them.
const name_parts: List<List<u8>> = [
  ['a'],
  ['?'],
  [0xc3],
  [0xa9],
  [0xca],
  [0xff],
  [0xc3, 0xa9],
  [0xef, 0xbf, 0xbd],
  [0xf4, 0x8f, 0xbb, 0xbf],
]

type Name = List<u8> where it.size <= 3

fn spell(name: Name) -> List<u8> {
  name.flat_map(part => copy name_parts[Int(part) % name_parts.size])
}

test "an answer reaches another file's scene just if their names are the same bytes" (name: Name) {
  for at in 0..name.size {
    for part in 0..name_parts.size {
      var other = copy name, runs = Runs {}
      other[at] = u8(part)
      (mine, theirs) = (named(spell(name)), named(spell(other)))
      expect runs.run(theirs, path: "theirs.ini") == [1]
      expect runs.run(mine, means: [(3, 3)]) == [3]
      expect runs.run(theirs, path: "theirs.ini") == [if mine == theirs { 3 } else { 1 }]
    }
  }
}

fn named(name: [u8]) -> List<u8> { night(20).bytes.replace("Night", name) }

test "an old answer isn't followed once a copy that was left alone has a new one" {
  var runs = Runs {}
  _ = runs.run(night(20))
  _ = runs.run(night(30), means: [(3, 2)], path: "edited.ini")  // This is corrected to 20.
  _ = runs.run(night(21), means: [(3, 1)])
  expect runs.run(night(20), path: "copy.ini") == [0]
  expect runs.run(night(20), means: [(3, 3)], path: "copy.ini") == [3]
  expect runs.run(night(21)) == [0]
  expect runs.run(night(20), path: "copy.ini") == [3]
}

test "an answer for a copy that may be either of two scenes isn't given to the other" {
  var runs = Runs {}
  _ = runs.run(night(20))
  _ = runs.run(night(30), means: [(3, 1)], path: "edited.ini")  // Both are corrected to 21.
  expect runs.run(night(21), means: [(3, 3)], path: "copy.ini") == [3]
  expect runs.run(night(30), path: "edited.ini") == [0]
  expect runs.run(night(20)) == [0]
}

test "an answer for an edit leaves the scene as it was, though its correction reads the same" {
  var runs = Runs {}
  _ = runs.run(night(22))
  runs.days.push([(1, 22), (2, 20), (3, 21)])
  _ = runs.run(night(21), path: "edited.ini")
  expect runs.run(night(22)) == [3]  // This is corrected to 21.
  expect runs.run(night(21), means: [(3, 2)], path: "edited.ini") == [2]
  expect runs.run(night(22)) == [3]
}
