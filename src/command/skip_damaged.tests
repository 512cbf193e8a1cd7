// Runs with --skip-damaged.
import server/scenarios { CommandResult, read_file, remove_file, run_command, write_file }
import ./helpers {
  advice, after_restart, bedtime, before_restart, command, crowded, expect_refusal,
  files_and_empty_folders, first_run, hall_row, in_flat, skipping, swap_report,
}

fn skip_warning(day: Str, line_number: Int, word: Str) -> Text {
  "which-bulb: 2020-{day}.txt: line {line_number}: skipped, as \"{word}\" isn't a valid address\n"
}

test "a router's headings are skipped with warnings, in each run that asks for it" with scenarios {
  in_flat(() => {
    (version, subnet) = ("3.0.0.4.386_51665", "192.168.1.0/24")
    var warnings = "", saved = Map<Text, Text>()
    for day in ["11-01", "11-03", "11-09"] {
      rows = if day == "11-09" { after_restart } else { before_restart }
      saved["listings/2020-{day}.txt"] = "Firmware Version: {version}\nSubnet {subnet}\n{rows}"
      warnings.add(skip_warning(day, 1, version) + skip_warning(day, 2, subnet))
    }

    for path, text in saved { write_file(path, text) }
    refusal = "2020-11-01.txt: line 1: \"{version}\" isn't a valid address{advice}"
    expect_refusal(first_run, refusal)
    expect run_command(skipping) == CommandResult {
      stdout: "{swap_report}2 corrected, 0 already right, 0 left alone\n",
      stderr: warnings,
    }

    expect run_command("listings fixed/scenes.ini --out again --skip-damaged")
      == CommandResult { stdout: "0 corrected, 2 already right, 0 left alone\n", stderr: warnings }
    expect_refusal("listings fixed/scenes.ini --out again", refusal)
    for path, text in saved { expect read_file(path) == text }
  })
}

test "a listing that's left with no device stops the run, after its warnings" with scenarios {
  in_flat(() => {
    write_file("listings/2020-10-20.txt", "Subnet 192.168.1.0/24\n192.168.1.50 a4:5d:36:00:00:07x")
    before = files_and_empty_folders()
    expect run_command(skipping) == CommandResult {
      exit_code: 2,
      stderr: skip_warning("10-20", 1, "192.168.1.0/24")
        + skip_warning("10-20", 2, "a4:5d:36:00:00:07x")
        + "which-bulb: 2020-10-20.txt: no line has both an IPv4 address and a hardware address\n",
    }

    expect files_and_empty_folders() == before
  })
}

test "--skip-damaged skips no line of the scene file" with scenarios {
  in_flat(() => {
    write_file("scenes.ini", "[Bedtime]\nsaved = 2020-11-02\nbulb = 192.168.1.20 192.168.1.21 warm")
    expect_refusal(skipping, crowded(3))
  })
}

test "a device that's only on skipped lines isn't in the history, and can't be named"
    with scenarios {
  in_flat(() => {
    rows = """
      Scanner 192.168.1.40 a4:5d:36:00:00:06 192.168.1
      Printer 192.168.1.50 a4:5d:36:00:00:07x
      Camera 192.168.1.60 192.168.1.61 00:62:6e:00:00:08
      Television 192.168.1.70 8c:79:f5:00:00:09
      """

    write_file("listings/2020-10-20.txt", rows)
    write_file("scenes.ini", bedtime(20, 21) + "bulb = 192.168.1.20x dim\n")
    warnings = skip_warning("10-20", 1, "192.168.1")
      + skip_warning("10-20", 2, "a4:5d:36:00:00:07x")
      + "which-bulb: 2020-10-20.txt: line 3: skipped, as it has more than one address of a kind\n"

    expect run_command(skipping) == CommandResult {
      exit_code: 1,
      stdout: """
        {swap_report}Bedtime, line 5: "192.168.1.20x" is left alone: it isn't an IPv4 address
        2 corrected, 0 already right, 1 left alone

        """,
      stderr: warnings,
    }

    expect read_file("fixed/history.txt")?.cut_text("# Other devices\n\n").1 == """
      Television (8c:79:f5:00:00:09)
        2020-10-20: 192.168.1.70
        2020-11-01 to 2020-11-09: not listed

      """

    for bulb in ["Scanner", "a4:5d:36:00:00:07", "00:62:6e:00:00:08"] {
      for (option, argument) in [
        ("--means", "3={bulb}"[..]),
        ("--replaced", "Bedside={bulb}"[..]),
      ] {
        expect run_command("{command} --skip-damaged {option} {argument}") == CommandResult {
          exit_code: 2,
          stderr: "{warnings}which-bulb: {option} \"{argument}\": no listing has \"{bulb}\", as a hardware address or as a device's latest name\n",
        }
      }
    }
  })
}

test "a device that's only on skipped lines isn't suggested as a replacement" with scenarios {
  in_flat(() => {
    new = "192.168.1.30 d0:73:d5:00:00:03{each("x", " 192.168.1.31", " 192.168.1")} Bedside"
    write_file("listings/2020-11-09.txt", "{new}\n192.168.1.21 d0:73:d5:00:00:02 Kitchen")
    expect run_command(skipping).stdout == """
      Bedtime, line 3: 192.168.1.20 is left alone: Bedside (d0:73:d5:00:00:01) isn't in the newest listing
      0 corrected, 1 already right, 1 left alone

      """
  })
}

test "a skipped line that gives the address to another device keeps its entry as it is"
    with scenarios {
  in_flat(() => {
    row = each("192.168.1.20 3c:22:fb:9e:41:07x", "192.168.1.2O 3c:22:fb:9e:41:07")
    write_file("listings/2020-11-02.txt", "192.168.1.21 d0:73:d5:00:00:02\n{row}")
    result = run_command(skipping)
    expect result.exit_code == 1 and result.stderr.contains("line 2: skipped")
    expect result.stdout == """
      Bedtime, line 3: 192.168.1.20 is left alone: the listing of 2020-11-02 may disagree, as its line 2 was skipped
        on 2020-11-01 it was Bedside (d0:73:d5:00:00:01), which is now at 192.168.1.21
      Bedtime, line 4: 192.168.1.21 is now 192.168.1.20, for Kitchen (d0:73:d5:00:00:02)
      1 corrected, 0 already right, 1 left alone

      """

    expect read_file("fixed/scenes.ini") == bedtime(20, 20)
    expect run_command(
      "listings fixed/scenes.ini --out again --skip-damaged --means 3=Bedside"
    ).exit_code == 0
    expect read_file("again/scenes.ini") == bedtime(21, 20)
  })
}

test "a skipped line in the newest listing with the bulb elsewhere holds it up until it's mended"
    with scenarios {
  in_flat(() => {
    write_file("listings/2020-11-09.txt", "{after_restart}\n192.168.1.30x d0:73:d5:00:00:01")
    expect run_command(skipping + each("", " --means 3=Bedside")) == CommandResult {
      exit_code: 1,
      stdout: """
        Bedtime, line 3: 192.168.1.20 is left alone: Bedside (d0:73:d5:00:00:01) may have two addresses in the newest listing, or share one, as its line 3 was skipped
        Bedtime, line 4: 192.168.1.21 is now 192.168.1.20, for Kitchen (d0:73:d5:00:00:02)
        1 corrected, 0 already right, 1 left alone

        """,
      stderr: skip_warning("11-09", 3, "192.168.1.30x"),
    }

    write_file("listings/2020-11-09.txt", after_restart)
    expect run_command("listings fixed/scenes.ini --out again").exit_code == 0
    expect read_file("again/scenes.ini") == bedtime(21, 20)
  })
}

test "a skipped row has the bulb in full, though its groups have one digit" with scenarios {
  in_flat(() => {
    row = "Bed 192.168.1.23 {each("d0:73:d5:0:0:1x", "MAC:d0:73:d5:0:0:1")}"
    (day, reason) = each(
      ("09", "Bed (d0:73:d5:00:00:01) may have two addresses in the newest listing, or share one"),
      ("02", "the listing of 2020-11-02 may disagree"),
    )

    rows = if day == "09" { after_restart } else { before_restart }
    write_file("listings/2020-11-{day}.txt", "{rows.replace("Bedside", "Bed")}\n{row}")
    result = run_command(skipping)
    expect result.exit_code == 1 and read_file("fixed/scenes.ini") == bedtime(20, 20)
    expect result.stdout.starts_with(
      "Bedtime, line 3: 192.168.1.20 is left alone: {reason}, as its line 3 was skipped\n"
    )
  })
}

test "nothing is suggested for a bulb whose only row in the newest listing was skipped"
    with scenarios {
  in_flat(() => {
    write_file("listings/2020-11-09.txt", "{after_restart.replace("1.21", "1.21x")}\n{hall_row}")
    expect run_command(skipping) == CommandResult {
      exit_code: 1,
      stdout: """
        Bedtime, line 3: 192.168.1.20 is left alone: Bedside (d0:73:d5:00:00:01) may be in the newest listing, but its line 1 was skipped
        Bedtime, line 4: 192.168.1.21 is now 192.168.1.20, for Kitchen (d0:73:d5:00:00:02)
        1 corrected, 0 already right, 1 left alone

        """,
      stderr: skip_warning("11-09", 1, "192.168.1.21x"),
    }
  })
}

// An address that's cut short is only suspected, so its line comes after one that's plainly
// damaged.
test "each message names its own one of two damaged lines" with scenarios {
  in_flat(() => {
    damaged = "192.168.1 d0:73:d5:00:00:01\n192.168.1.30x d0:73:d5:00:00:01"
    (day, rows, reason) = each(
      ("02", before_restart, "the listing of 2020-11-02 may disagree, as its line 4 was skipped"),
      ("09", after_restart, "or share one, as its line 4 was skipped"),
      (
        "09",
        after_restart.replace(":01", ":03"),
        "may be in the newest listing, but its line 3 was skipped",
      ),
    )

    write_file("listings/2020-11-{day}.txt", "{rows}\n{damaged}")
    expect_refusal(
      first_run,
      "2020-11-{day}.txt: line 4: \"192.168.1.30x\" isn't a valid address{advice}",
    )

    result = run_command(skipping)
    expect result.stdout.lines()[0].ends_with(reason)
    expect result.stderr
      == skip_warning("11-{day}", 3, "192.168.1") + skip_warning("11-{day}", 4, "192.168.1.30x")
  })
}

table SoundLine | text: Str {
  bedside       | "192.168.1.20 d0:73:d5:00:00:01"
  phone         | "Phone 192.168.1.21 3c:22:fb:9e:41:07 2.4"
  gateway       | "Gateway 192.168.1.1"
  heading       | "Firmware v1.2.3.4"
  comment       | "# Subnet 192.168.1.0/24"
}

type SoundLines = List<SoundLine> where it.size <= 4

test "with no damaged line, --skip-damaged makes no difference" (lines: SoundLines) with scenarios {
  in_flat(() => {
    write_file("listings/2020-11-{each("02", "10")}.txt", lines.map(line => line.text).join("\n"))

    plain = (run_command(first_run), files_and_empty_folders().0)
    for path in ["listings/repairs.json", "fixed/scenes.ini", "fixed/history.txt"] {
      if read_file(path) is not none { remove_file(path) }
    }

    expect (run_command(skipping), files_and_empty_folders().0) == plain
  })
}
