// Suggesting a replacement for a bulb that has vanished, and runs with --replaced.
import server/scenarios { CommandResult, read_file, remove_file, run_command, write_file }
import ./helpers {
  after_restart, bedtime, before_restart, command, expect_all_right, expect_refusal, first_run,
  holiday, in_flat, not_a_runs, skipping, swap_lamps,
}

const new_bulb = "192.168.1.30 d0:73:d5:00:00:03 New"

const bed_and_hall = """
  Bedside 192.168.1.21 d0:73:d5:00:00:01
  Hall 192.168.1.22 d0:73:d5:00:00:03
  Desk 192.168.1.23 d0:73:d5:00:00:04
  """

fn earlier_replacement(from: Int, to: Int, fate: Str) -> Text {
  "which-bulb: the earlier replacement of d0:73:d5:00:00:0{from} by d0:73:d5:00:00:0{to} is {fate}\n"
}

test "a replacement is suggested, and not applied" with scenarios {
  in_flat(() => {
    write_file(
      "listings/2020-11-09.txt",
      "192.168.1.30 d0:73:d5:00:00:03 Bedside\n192.168.1.21 d0:73:d5:00:00:02 Kitchen",
    )

    expect run_command(first_run) == CommandResult {
      exit_code: 1,
      stdout: """
        Bedtime, line 3: 192.168.1.20 is left alone: Bedside (d0:73:d5:00:00:01) isn't in the newest listing
          perhaps replaced by Bedside (d0:73:d5:00:00:03) at 192.168.1.30: the same name, the same maker
        0 corrected, 1 already right, 1 left alone

        """,
    }

    expect read_file("fixed/scenes.ini") == bedtime(20, 21)
  })
}

test "a replacement is suggested by name, though two listings had both bulbs" with scenarios {
  in_flat(() => {
    new = "192.168.1.24 d0:73:d5:00:00:09 Bedside\n192.168.1.25 d0:73:d5:00:00:0a Desk"
    for day in [5, 6] {
      write_file("listings/2020-11-0{day}.txt", "{before_restart}\n{new}")
    }

    write_file("listings/2020-11-09.txt", "192.168.1.21 d0:73:d5:00:00:02 Kitchen\n{new}")
    expect run_command(first_run) == CommandResult {
      exit_code: 1,
      stdout: """
        Bedtime, line 3: 192.168.1.20 is left alone: Bedside (d0:73:d5:00:00:01) isn't in the newest listing
          perhaps replaced by Bedside (d0:73:d5:00:00:09) at 192.168.1.24: the same name, the same maker
        0 corrected, 1 already right, 1 left alone

        """,
    }
  })
}

test "a replacement holds in every file, while the old bulb is listed, until it's cancelled"
    with scenarios {
  in_flat(() => {
    write_file("listings/2020-11-10.txt", "{after_restart}\n{new_bulb}")
    expect run_command("{first_run} --replaced Bedside=New").exit_code == 0
    expect read_file("fixed/scenes.ini") == bedtime(30, 20)
    expect read_file("fixed/history.txt")?.cut_text("# Other devices\n\n").1?.starts_with("Bedside")
      == true

    write_file("tablet.ini", "[Wake]\nsaved = 2020-11-02 07:00\nbulb = 192.168.1.20")
    expect run_command("listings tablet.ini --out tablet").stdout
      .starts_with("Wake, line 3: 192.168.1.20 is now 192.168.1.30, for New (d0:73:d5:00:00:03)\n")

    expect run_command("listings fixed/scenes.ini --out again --replaced Bedside=Bedside").exit_code
      == 0
    expect read_file("again/scenes.ini") == bedtime(21, 20)
    expect_all_right("listings again/scenes.ini --out third", 2)
  })
}

test "a replacement is remembered though its only listing is deleted" with scenarios {
  in_flat(() => {
    write_file("listings/2020-11-08.txt", new_bulb)
    _ = run_command("{first_run} --replaced Bedside=New")
    remove_file("listings/2020-11-08.txt")
    expect run_command(command) == CommandResult {
      exit_code: 1,
      stdout: """
        Bedtime, line 3: 192.168.1.20 is left alone: d0:73:d5:00:00:03 isn't in the newest listing
        Bedtime, line 4: 192.168.1.21 is now 192.168.1.20, for Kitchen (d0:73:d5:00:00:02)
        1 corrected, 0 already right, 1 left alone

        """,
    }

    history = read_file("fixed/history.txt") else panic("the run saved it")
    expect history.contains("d0:73:d5:00:00:03\n  2020-11-01 to 2020-11-09: not listed\n\n# Other")
  })
}

test "a replacement that can't be read is refused and quoted" with scenarios {
  (argument, reason) = each(
    ("Kitchen", "it isn't of the form OLD=NEW"),
    ("--out", "it isn't of the form OLD=NEW"),
    ("Kitchen=Hall", `no listing has "Hall", as a hardware address or as a device's latest name`),
    (
      "Bedside=Bedside",
      `several devices are named "Bedside", so give one of d0:73:d5:00:00:01, d0:73:d5:00:00:03`,
    ),
    ("Kitchen=d0:73:d5:0:0:1", `"Kitchen=Kitchen" gives a different bulb`),
  )

  in_flat(() => {
    write_file("listings/2020-11-10.txt", new_bulb.replace("New", "Bedside"))
    expect_refusal(
      "{first_run} --replaced Kitchen=Kitchen --replaced {argument}",
      "--replaced \"{argument}\": {reason}",
    )
  })
}

test "a bulb that's listed as offline has vanished, and can be replaced until it's back"
    with scenarios {
  in_flat(() => {
    others = "Kitchen 192.168.1.21 d0:73:d5:00:00:02\nSpare 192.168.1.20 d0:73:d5:00:00:04"
    write_file("listings/2020-11-09.txt", "Bed offline d0:73:d5:00:00:01\n{others}")
    warning = "which-bulb: 2020-11-09.txt: line 1: skipped, as it needs both an IPv4 and a hardware address\n"

    expect run_command(each(first_run, skipping)) == CommandResult {
      exit_code: 1,
      stdout: """
        Bedtime, line 3: 192.168.1.20 is left alone: Bedside (d0:73:d5:00:00:01) isn't in the newest listing
          perhaps replaced by Spare (d0:73:d5:00:00:04) at 192.168.1.20: the same maker, its old address
        0 corrected, 1 already right, 1 left alone

        """,
      stderr: warning,
    }

    expect run_command("{command} --replaced Bedside=Spare")
      == CommandResult { stdout: "0 corrected, 2 already right, 0 left alone\n", stderr: warning }

    write_file("listings/2020-11-12.txt", "Bed 192.168.1.25 d0:73:d5:00:00:01\n{others}")
    expect run_command("listings fixed/scenes.ini --out again --replaced Bed=Bed")
      == CommandResult {
        stdout: """
          Bedtime, line 3: 192.168.1.20 is now 192.168.1.25, for Bed (d0:73:d5:00:00:01)
          1 corrected, 1 already right, 0 left alone

          """,
        stderr: warning + earlier_replacement(1, 4, "cancelled"),
      }
  })
}

test "two bulbs can change lamps, and a scene from later isn't touched" with scenarios {
  in_flat(() => {
    remove_file("listings/2020-11-09.txt")
    expect run_command("{first_run} {swap_lamps}") == CommandResult {
      stdout: """
        Bedtime, line 3: 192.168.1.20 is now 192.168.1.21, for Kitchen (d0:73:d5:00:00:02)
        Bedtime, line 4: 192.168.1.21 is now 192.168.1.20, for Bedside (d0:73:d5:00:00:01)
        2 corrected, 0 already right, 0 left alone

        """,
    }

    write_file("listings/2020-11-09.txt", before_restart)
    write_file("later.ini", bedtime(21, 20) + "[Late]\nsaved = 2020-11-07\nbulb = 192.168.1.20 on")
    expect_all_right("listings later.ini --out again {each(swap_lamps, "")}".trim(), 3)
  })
}

test "replacing a bulb that changed lamps moves only the lamp that it's now in" with scenarios {
  in_flat(() => {
    expect_all_right("{first_run} {swap_lamps}", 2)
    write_file("listings/2020-11-20.txt", bed_and_hall)
    in_force = earlier_replacement(2, 1, "still in force")
    expect run_command("listings fixed/scenes.ini --out again --replaced Kitchen=Hall")
      == CommandResult {
        stdout: """
          Bedtime, line 3: 192.168.1.20 is now 192.168.1.22, for Hall (d0:73:d5:00:00:03)
          1 corrected, 1 already right, 0 left alone

          """,
        stderr: in_force,
      }

    // With the same listing, this mends a mistake.
    expect run_command("listings again/scenes.ini --out fixed --replaced Kitchen=Desk")
      == CommandResult {
        stdout: """
          Bedtime, line 3: 192.168.1.22 is now 192.168.1.23, for Desk (d0:73:d5:00:00:04)
          1 corrected, 1 already right, 0 left alone

          """,
        stderr: in_force + earlier_replacement(2, 3, "cancelled"),
      }

    // A repeat isn't warned of, and a run that's refused has cancelled nothing.
    expect run_command("{command} --replaced Bedside=Kitchen").stderr == ""
    write_file("holiday.ini", holiday)
    expect_refusal("listings holiday.ini -o . --replaced Kitchen=Hall", not_a_runs("./scenes.ini"))
    expect run_command("{command} --replaced Kitchen=Kitchen").stderr
      == earlier_replacement(2, 1, "cancelled") + earlier_replacement(2, 4, "cancelled")
  })
}
