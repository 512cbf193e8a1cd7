// How a run reads the scene file, and what it keeps of it.
import server/scenarios { read_file, run_command, write_file }
import ./helpers { bedtime, crowded, expect_refusal, first_run, in_flat }

test "a scene file that's missing or in another format is refused" with scenarios {
  in_flat(() => {
    expect_refusal("listings other --out fixed --first-run", "other: no such file or folder")
    write_file("scenes.ini", `{"ip": "192.168.1.20"}`)
    expect_refusal(first_run, `the scene file has no line such as "bulb = 192.168.1.20"`)
  })
}

test "a heading behind a byte order mark doesn't lend its scene another's date" with scenarios {
  in_flat(() => {
    joined = "\u{feff}[Cooking]\nbulb = 192.168.1.20 bright\n"
    write_file("scenes.ini", bedtime(20, 21) + joined)
    expect run_command(first_run).exit_code == 1
    expect read_file("fixed/scenes.ini") == bedtime(21, 20) + joined
  })
}

test "a bulb's line is corrected though it's indented with no-break spaces" with scenarios {
  in_flat(() => {
    write_file("scenes.ini", bedtime(20, 21).replace("%\n", "%\n\u{a0}"))
    expect run_command(first_run).exit_code == 0
    expect read_file("fixed/scenes.ini") == bedtime(21, 20).replace("%\n", "%\n\u{a0}")
  })
}

test "a line of my own is kept, though its key ends in bulb" with scenarios {
  in_flat(() => {
    (mine, padded) = ("旧bulb = 192.168.1.21 off\n", "\u{200b}bulb\u{a0}= 192.168.1.")
    write_file("scenes.ini", "{bedtime(20, 21)}{mine}{padded}21 on\n")
    expect run_command(first_run).exit_code == 0
    expect read_file("fixed/scenes.ini") == "{bedtime(21, 20)}{mine}{padded}20 on\n"
  })
}

test "two bulbs on one line are refused, and are corrected once each has its own" with scenarios {
  in_flat(() => {
    heading = "[Night]\nsaved = 2020-11-02\n"
    write_file("scenes.ini", "{heading}bulb = 192.168.1.20, 192.168.1.21 off\n")
    expect_refusal(first_run, crowded(3))

    (gateway, comment) = ("off gateway=192.168.1.1\n", "off # was 192.168.1.30\n")
    write_file("scenes.ini", "{heading}bulb = 192.168.1.20 {gateway}bulb = 192.168.1.21 {comment}")
    expect run_command(first_run).exit_code == 0
    expect read_file("fixed/scenes.ini")
      == "{heading}bulb = 192.168.1.21 {gateway}bulb = 192.168.1.20 {comment}"
  })
}

// A word on a line, and what it has to become if the run goes ahead.
table Word | text: Str              | corrected: Str         | is_address: Bool {
  bedside  | "192.168.1.20"         | "192.168.1.21"         | true
  kitchen  | "192.168.1.21"         | "192.168.1.20"         | true
  unlisted | "10.0.0.1"             | "10.0.0.1"             | true
  setting  | "off"                  | "off"                  | false
  gateway  | "gateway=192.168.1.20" | "gateway=192.168.1.20" | false
  port     | "192.168.1.20:80"      | "192.168.1.20:80"      | false
  version  | "1.2.3"                | "1.2.3"                | false
}

table Gap | text: Str {
  space   | " "
  tab     | "\t"
  comma   | ","
  several | " ,\t, "
}

table Key | text: Str   | is_bulb: Bool {
  spaced  | "bulb = "   | true
  tight   | "\tBULB="   | true
  hub     | "hub = "    | false
  hidden  | "# bulb = " | false
}

table Ending | text: Str {
  lf         | "\n"
  cr_lf      | "\r\n"
  cr         | "\r"
  hash       | "#192.168.1.20 192.168.1.21\n"
  semicolon  | " ; 192.168.1.20, 192.168.1.21\n"
}

type Words = List<(Gap, Word)> where it.size <= 4
data Line { key: Key, first: Word, others: Words, ending: Ending }
type Lines = List<Line> where it.size <= 4

fn Line.is_crowded(self) -> Bool {
  @key.is_bulb and ([@first] + @others.map(other => other.1)).count(word => word.is_address) > 1
}

fn Line.spelled(self, is_corrected: Bool) -> Text {
  first = if is_corrected and @key.is_bulb { @first.corrected } else { @first.text }
  others = @others.map(((gap, word)) => gap.text + word.text).join("")
  "{@key.text}{first}{others}{@ending.text}"
}

test "a run is refused just when a bulb's line has two addresses, wherever they stand" (
  lines: Lines,
) with scenarios {
  in_flat(() => {
    write_file("scenes.ini", bedtime(20, 21) + lines.map(line => line.spelled(false)).join(""))
    if lines.find_where(line => line.is_crowded()) is some(at) {
      expect_refusal(first_run, crowded(5 + at))
    } else {
      _ = run_command(first_run)
      expect read_file("fixed/scenes.ini")
        == bedtime(21, 20) + lines.map(line => line.spelled(true)).join("")
    }
  })
}
