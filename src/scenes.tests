import ./samples { ip, stamp }

test "scenes and their bulbs are found" {
  text = """
    # bulb = 192.168.1.9
    [Bedtime]  # the good one
    saved = 2026-11-02 21:30  ; late
    hub = 192.168.1.2
      Bulb=192.168.1.20, warm 20%

    [ Morning ]
    bulb = 192.168.1.21# as 192.168.1.20 was
    saved = 2026-11-03
    """

  file = SceneFile.parse(text.replace("\n", each("\n", "\r\n", "\r")))
  expect file.scenes[1..] == [
    Scene { name: "Bedtime", saved: stamp("2026-11-02 21:30") },
    Scene { name: "Morning", saved: stamp("2026-11-03") },
  ]

  expect file.entries.map(entry => (entry.scene, entry.line_number)) == [(1, 5), (2, 8)]
  expect file.entries.map(entry => entry.ip) == [ip(20), ip(21)]
}

test "a scene starts at its first entry, and one with none is passed over" {
  file = SceneFile.parse("bulb=\n[Empty]\n[Two]\nbulb=\nbulb=\n[Two]\nbulb=\n[Empty]")
  expect file.scene_starts() == [0, 1, 3]
  expect SceneFile.parse("[Empty]").scene_starts().is_empty()
}

test "a comment with brackets isn't part of a scene's name" {
  expect SceneFile.parse("[Bedtime]  # as [Evening], but dimmer").scenes[1].name == "Bedtime"
}

test "no comment changes a scene's name or its date" (comment: List<u8>) {
  name = each("Bedtime", "Lamp #2", "Hall [dim]", "[1] Hall; #2", "")
  rest = comment.filter(byte => byte is not ('\r' | '\n'))
  end = concat([each("#", " ;", "\t# [", "#]"), rest, "\n"])
  expect SceneFile.parse(concat(["[{name}]", end, "saved = 2026-11-02", end])).scenes[1]
    == Scene { name, saved: stamp("2026-11-02") }
}

test "a key with something that can be seen beside it isn't a bulb's" {
  expect SceneFile.parse("{each("ébulb", "bulb²", "\u{a0}#bulb")} = 10.0.0.1").entries.is_empty()
}

test "nothing that can be seen is dropped from beside a heading or a date" {
  mark = each("é", "旧", "Ж", "💡", "\u{301}", "\u{fffd}")
  line = each("~[Wake]", "~saved = 2026-11-02", "saved~ = 2026-11-02", "saved = ~2026-11-02~")
  expect SceneFile.parse(line.replace("~", mark)).scenes == [Scene { name: "" }]
}

test "a scene has no date if it's missing, invalid or given twice" {
  lines = each("", "saved = Tuesday", "saved = 2026-11-02\nsaved = 2026-11-05")
  expect SceneFile.parse("[A]\nsaved = 2026-11-01\n[B]\n{lines}").scenes[2].saved is none
}

test "an address with junk after it isn't one" {
  word = each("192.168.1.20x", "192.168.1.20:80", "192.168.1.20\0", "lamp.local", "")
  file = SceneFile.parse("bulb = {word}")
  expect file.entries[0].ip is none and file.word(file.entries[0]) == word.bytes
}

test "only the addresses change" {
  around = concat(["\u{feff}[K", [0xfc], "che]\r\n# 10.0.0.1\n\tbulb =  "])
  file = SceneFile.parse(concat([around, "10.0.0.1 10.0.0.1 \r\nbulb=10.0.0.7\nbulb=10.0.0.100"]))
  expect shown_name(file.scenes[1].name) == "K\u{fffd}che"
  expect file.rewritten(["10.0.0.100", none, "10.0.0.1"])
    == concat([around, "10.0.0.100 10.0.0.1 \r\nbulb=10.0.0.7\nbulb=10.0.0.1"])
}

test "any bytes around the entries come through" (fillers: List<List<u8>>) {
  var before = List<u8>(), after = List<u8>()
  for filler in fillers {
    // These would begin a line of their own, which could be another entry.
    rest = filler.filter(byte => byte is not ('\r' | '\n'))
    before.extend(concat(["bulb = 10.0.0.1 ", rest, "\n#", rest, "\r\n"]))
    after.extend(concat(["bulb = 10.0.0.22 ", rest, "\n#", rest, "\r\n"]))
  }

  expect SceneFile.parse(before).rewritten(List<Text?>.filled(fillers.size, "10.0.0.22")) == after
}

// The claims say that each entry is a bulb line's address. This also finds a line that's missed.
test "each bulb line gives one entry, with just its address, however it's laid out" {
  before = each("", "\u{feff}", "[bulb = 10.0.0.1]\r", "# bulb = 10.0.0.1\r\n", "bulbs=10.0.0.1\n")
    + each("bulb=", " \tBULB\t= \t")
  after = each("", " on", "\t", ",10.0.0.1", "#", ";=", "\r", "\n\n", " bulb = 10.0.0.1")
  file = SceneFile.parse(before + "10.0.0.1" + after)
  expect file.entries.map(entry => (entry.start, entry.end)) == [(before.size, before.size + 8)]
  expect file.rewritten(["10.0.0.200"]) == concat([before, "10.0.0.200", after])
}

table Unseen       | text: Str {
  space            | " "
  tab              | "\t"
  no_break_space   | "\u{a0}"
  narrow_space     | "\u{202f}"
  wide_space       | "\u{3000}"
  zero_width_space | "\u{200b}"
  direction_mark   | "\u{200e}"
  byte_order_mark  | "\u{feff}"
}

// Each ~ in the text is a place for padding.
test "what can't be seen around a heading, a key or a date changes nothing" (
  paddings: List<List<Unseen>>,
) {
  text = "~[Bed]~\n~saved~=~2026-11-02~\n~bulb~= 10.0.0.1 on\n~[Wake]~\n~bulb~=10.0.0.2"
  var padded = ""
  for at, part in text.split('~').list()[1..] {
    if paddings.get(at) is some(padding) { padded.add(padding.map(unseen => unseen.text).join("")) }
    padded.add(part)
  }

  (file, plain) = (SceneFile.parse(padded), SceneFile.parse(text.replace("~", "")))
  expect file.scenes == plain.scenes
  expect file.entries.map(entry => (entry.scene, entry.ip))
    == plain.entries.map(entry => (entry.scene, entry.ip))
}

test "a name keeps all of its bytes, and is shown as older ledgers have it" (
  one: List<u8>,
  other: Text,
) {
  name = concat([one, each("", "\u{fffd}", "\u{10feff}"), other])
  expect system.encode_file_name(exact_name(name)) == name
  expect shown_name(exact_name(name)) == name.utf8_lossy()
}
