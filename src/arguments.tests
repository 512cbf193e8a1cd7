import ./samples { bulb, daily_texts }

fn devices() -> History {
  earlier = "192.168.1.1 d0:73:d5:00:00:01 Bulb\n192.168.1.3 d0:73:d5:00:00:03 Hall"
  newest = """
    192.168.1.1 d0:73:d5:00:00:01 Bedside lamp
    192.168.1.2 d0:73:d5:00:00:02 Desk\x1b[2J
    192.168.1.4 d0:73:d5:00:00:04 Hall
    192.168.1.5 d0:73:d5:00:00:05 a
    192.168.1.6 d0:73:d5:00:00:06 a=a
    192.168.1.10 d0:73:d5:00:00:0a
    """

  History(daily_texts([earlier, newest]))
}

fn replaced_problem(arguments: [Text]) -> Problem? {
  _ = read_replaced(devices(), arguments) catch Refusal(refusal) {
    expect refusal.argument == arguments[arguments.size - 1]
    return refusal.problem
  }

  none
}

test "a bulb is named by its hardware address in any form, or as the report shows it" {
  (word, number) = each(
    ("d0:73:d5:00:00:03", 3),
    ("D0-73-D5-00-00-0A", 10),
    ("d0:73:d5:0:0:a", 10),
    ("Bedside lamp", 1),
    ("Desk\u{fffd}[2J", 2),
    ("a=a", 6),
  )

  expect read_replaced(devices(), ["{word}={word}"]).get(bulb(u8(number))) == bulb(u8(number))
}

test "a bulb isn't named by an earlier name, a near miss or its IPv4 address" {
  word = each(
    "Bulb",
    "bedside lamp",
    "Bedside",
    " Bedside lamp",
    "Desk\x1b[2J",
    "d0:73:d5:00:00:09",
    "d0:73:d5:00:00:01x",
    "d0:73:d5:00:00:01 ",
    "192.168.1.1",
  )

  expect replaced_problem([each("{word}=a", "a={word}")]) == :unlisted(word)
}

test "a name that several devices have is refused, even if one has vanished" {
  expect replaced_problem([each("Hall=a", "a=Hall")]) == :shared_name("Hall", [bulb(3), bulb(4)])
}

test "a replacement needs two bulbs, and only one way to tell them apart" {
  expect replaced_problem([each("", "a", "=", "a=", "=a")]) == :not_of_form("OLD=NEW")
  expect replaced_problem(["a=a=a"]) == :two_readings
}

test "an old bulb may be given twice, but only with one new bulb" {
  expect replaced_problem(["a=Bedside lamp", "d0:73:d5:0:0:5=d0:73:d5:0:0:1"]) is none
  expect replaced_problem(["a=Bedside lamp", "d0:73:d5:0:0:5=a"]) == :contradicts("a=Bedside lamp")
}

const scene_text =
  "[Night]\r\nbulb = 192.168.1.1\rbulb = 192.168.1.1:80\n# bulb = 192.168.1.1\nbulb = 10.0.0.1"

fn means_problem(arguments: [Text]) -> Problem? {
  _ = read_means(devices(), SceneFile.parse(scene_text), arguments) catch Refusal(refusal) {
    expect refusal.argument == arguments[arguments.size - 1]
    return refusal.problem
  }

  none
}

test "an answer gives a line and a bulb" {
  expect read_means(devices(), SceneFile.parse(scene_text), ["2=a=a", "5=a", "05=d0:73:d5:0:0:5"])
    == Map.of_pairs([(2, bulb(6)), (5, bulb(5))])
  expect means_problem([each("", "2", "2=", "=a", "a=2", "+2=a", "-2=a", " 2=a", "2.0=a")])
    == :not_of_form("LINE=BULB")
  expect means_problem(["2=Bulb"]) == :unlisted("Bulb")
  expect means_problem(["2=a", "5=a", "2=a=a"]) == :contradicts("2=a")
}

test "an answer's line has to be a bulb's, with an address" {
  line = each("0", "1", "3", "4", "6", "99999999999999999999")
  expect means_problem(["{line}=a"]) == :not_an_entry(line)
}
