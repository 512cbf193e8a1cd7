// These tests run the real main on a simulated machine.
import server/scenarios {
  CommandResult, check_concurrent, read_file, remove_file, run_command, write_file,
}
import ./command/helpers {
  after_restart, bedtime, before_restart, command, expect_all_right, expect_refusal, first_run,
  hall_row, holiday, in_flat, not_a_runs, skipping, start_record, swap_lamps, swap_report,
}

test "a swap is corrected, and each bulb gets a history" with scenarios {
  in_flat(() => {
    expect run_command(first_run) == CommandResult {
      stdout: """
        Bedtime, line 3: 192.168.1.20 is now 192.168.1.21, for Bedside (d0:73:d5:00:00:01)
        Bedtime, line 4: 192.168.1.21 is now 192.168.1.20, for Kitchen (d0:73:d5:00:00:02)
        2 corrected, 0 already right, 0 left alone

        """,
    }

    expect read_file("fixed/scenes.ini") == bedtime(21, 20)
    expect read_file("scenes.ini") == bedtime(20, 21)
    expect read_file("fixed/history.txt") == """
      # Bulbs in your scenes

      Bedside (d0:73:d5:00:00:01)
        2020-11-01 to 2020-11-03: 192.168.1.20
        2020-11-09: 192.168.1.21

      Kitchen (d0:73:d5:00:00:02)
        2020-11-01 to 2020-11-03: 192.168.1.21
        2020-11-09: 192.168.1.20

      """
  })
}

test "an entry that's left alone gives exit code 1" with scenarios {
  in_flat(() => {
    write_file("scenes.ini", bedtime(20, 99))
    expect run_command(first_run).exit_code == 1
    expect read_file("fixed/scenes.ini") == bedtime(21, 99)
  })
}

test "a failure to write gives exit code 3" with scenarios {
  in_flat(() => {
    write_file("fixed/scenes.ini/in the way", "")
    expect run_command(first_run).exit_code == 3
  })
}

test "a replacement is suggested, and not applied" with scenarios {
  in_flat(() => {
    write_file(
      "listings/2020-11-09.txt",
      "192.168.1.30 d0:73:d5:00:00:03 Bedside\n192.168.1.21 d0:73:d5:00:00:02 Kitchen",
    )

    expect run_command(first_run) == CommandResult {
      exit_code: 1,
      stdout: """
        Bedtime, line 3: 192.168.1.20 is left alone: Bedside (d0:73:d5:00:00:01) isn't in the newest listing
          perhaps replaced by Bedside (d0:73:d5:00:00:03) at 192.168.1.30: the same name, the same maker
        0 corrected, 1 already right, 1 left alone

        """,
    }

    expect read_file("fixed/scenes.ini") == bedtime(20, 21)
  })
}

test "a replacement is suggested by name, though two listings had both bulbs" with scenarios {
  in_flat(() => {
    new = "192.168.1.24 d0:73:d5:00:00:09 Bedside\n192.168.1.25 d0:73:d5:00:00:0a Desk"
    for day in [5, 6] {
      write_file("listings/2020-11-0{day}.txt", "{before_restart}\n{new}")
    }

    write_file("listings/2020-11-09.txt", "192.168.1.21 d0:73:d5:00:00:02 Kitchen\n{new}")
    expect run_command(first_run) == CommandResult {
      exit_code: 1,
      stdout: """
        Bedtime, line 3: 192.168.1.20 is left alone: Bedside (d0:73:d5:00:00:01) isn't in the newest listing
          perhaps replaced by Bedside (d0:73:d5:00:00:09) at 192.168.1.24: the same name, the same maker
        0 corrected, 1 already right, 1 left alone

        """,
    }
  })
}

test "a corrected file stays correct, and follows the next restart" with scenarios {
  in_flat(() => {
    _ = run_command(first_run)
    expect run_command("listings fixed/scenes.ini --out again")
      == CommandResult { stdout: "0 corrected, 2 already right, 0 left alone\n" }
    expect read_file("again/scenes.ini") == bedtime(21, 20)

    write_file("listings/2020-11-20.txt", after_restart.replace("1.21", "1.40"))
    expect run_command("listings {each("scenes.ini", "again/scenes.ini")} --out fixed").exit_code
      == 0
    expect read_file("fixed/scenes.ini") == bedtime(40, 20)
  })
}

test "two bulbs can change lamps, and a scene from later isn't touched" with scenarios {
  in_flat(() => {
    remove_file("listings/2020-11-09.txt")
    expect run_command("{first_run} {swap_lamps}") == CommandResult {
      stdout: """
        Bedtime, line 3: 192.168.1.20 is now 192.168.1.21, for Kitchen (d0:73:d5:00:00:02)
        Bedtime, line 4: 192.168.1.21 is now 192.168.1.20, for Bedside (d0:73:d5:00:00:01)
        2 corrected, 0 already right, 0 left alone

        """,
    }

    write_file("listings/2020-11-09.txt", before_restart)
    write_file("later.ini", bedtime(21, 20) + "[Late]\nsaved = 2020-11-07\nbulb = 192.168.1.20 on")
    expect_all_right("listings later.ini --out again {each(swap_lamps, "")}".trim(), 3)
  })
}

const new_bulb = "192.168.1.30 d0:73:d5:00:00:03 New"

test "a replacement holds in every file, while the old bulb is listed, until it's cancelled"
    with scenarios {
  in_flat(() => {
    write_file("listings/2020-11-10.txt", "{after_restart}\n{new_bulb}")
    expect run_command("{first_run} --replaced Bedside=New").exit_code == 0
    expect read_file("fixed/scenes.ini") == bedtime(30, 20)
    expect read_file("fixed/history.txt")?.cut_text("# Other devices\n\n").1?.starts_with("Bedside")
      == true

    write_file("tablet.ini", "[Wake]\nsaved = 2020-11-02 07:00\nbulb = 192.168.1.20")
    expect run_command("listings tablet.ini --out tablet").stdout
      .starts_with("Wake, line 3: 192.168.1.20 is now 192.168.1.30, for New (d0:73:d5:00:00:03)\n")

    expect run_command("listings fixed/scenes.ini --out again --replaced Bedside=Bedside").exit_code
      == 0
    expect read_file("again/scenes.ini") == bedtime(21, 20)
    expect_all_right("listings again/scenes.ini --out third", 2)
  })
}

test "a replacement that can't be read is refused and quoted" with scenarios {
  (argument, reason) = each(
    ("Kitchen", "it isn't of the form OLD=NEW"),
    ("--out", "it isn't of the form OLD=NEW"),
    ("Kitchen=Hall", `no listing has "Hall", as a hardware address or as a device's latest name`),
    (
      "Bedside=Bedside",
      `several devices are named "Bedside", so give one of d0:73:d5:00:00:01, d0:73:d5:00:00:03`,
    ),
    ("Kitchen=d0:73:d5:0:0:1", `"Kitchen=Kitchen" gives a different bulb`),
  )

  in_flat(() => {
    write_file("listings/2020-11-10.txt", new_bulb.replace("New", "Bedside"))
    expect_refusal(
      "{first_run} --replaced Kitchen=Kitchen --replaced {argument}",
      "--replaced \"{argument}\": {reason}",
    )
  })
}

test "a replacement is remembered though its only listing is deleted" with scenarios {
  in_flat(() => {
    write_file("listings/2020-11-08.txt", new_bulb)
    _ = run_command("{first_run} --replaced Bedside=New")
    remove_file("listings/2020-11-08.txt")
    expect run_command(command) == CommandResult {
      exit_code: 1,
      stdout: """
        Bedtime, line 3: 192.168.1.20 is left alone: d0:73:d5:00:00:03 isn't in the newest listing
        Bedtime, line 4: 192.168.1.21 is now 192.168.1.20, for Kitchen (d0:73:d5:00:00:02)
        1 corrected, 0 already right, 1 left alone

        """,
    }

    history = read_file("fixed/history.txt") else panic("the run saved it")
    expect history.contains("d0:73:d5:00:00:03\n  2020-11-01 to 2020-11-09: not listed\n\n# Other")
  })
}

const bedtime_and_cooking = """
  [Bedtime]
  saved = 2020-11-02 21:30
  bulb = 192.168.1.20 warm
  bulb = 192.168.1.22 dim

  [Cooking]
  saved = 2020-11-06
  bulb = 192.168.1.21 cool
  bulb = 192.168.1.20 off

  """

test "answers and replacements are followed through restarts, and can be changed" with scenarios {
  in_flat(() => {
    hall = "\nHall 192.168.1.22 d0:73:d5:00:00:03"
    for day in [1, 3] {
      write_file("listings/2020-11-0{day}.txt", before_restart + hall)
    }

    newcomers = "\nPhone 192.168.1.22 3c:22:fb:9e:41:07\nHall 192.168.1.24 d0:73:d5:00:00:09"
    write_file("listings/2020-11-09.txt", after_restart + newcomers)
    write_file("scenes.ini", bedtime_and_cooking)
    expect_refusal(
      "{first_run} --means 8=Kitchen --replaced Hall=Hall",
      `--replaced "Hall=Hall": several devices are named "Hall", so give one of d0:73:d5:00:00:03, d0:73:d5:00:00:09`,
    )

    expect run_command(
      "{first_run} --means 8=Kitchen --replaced d0:73:d5:00:00:03=D0-73-D5-00-00-09"
    )
      == CommandResult {
        exit_code: 1,
        stdout: """
          Bedtime, line 3: 192.168.1.20 is now 192.168.1.21, for Bedside (d0:73:d5:00:00:01)
          Bedtime, line 4: 192.168.1.22 is now 192.168.1.24, for Hall (d0:73:d5:00:00:09)
          Cooking, line 8: 192.168.1.21 is now 192.168.1.20, for Kitchen (d0:73:d5:00:00:02)
          Cooking, line 9: 192.168.1.20 is left alone: the listings around 2020-11-06 disagree
            on 2020-11-03 it was Bedside (d0:73:d5:00:00:01), which is now at 192.168.1.21
            on 2020-11-09 it was Kitchen (d0:73:d5:00:00:02), which is now at 192.168.1.20
          3 corrected, 0 already right, 1 left alone

          """,
      }

    later = """
      Bedside 192.168.1.24 d0:73:d5:00:00:01
      Kitchen 192.168.1.22 d0:73:d5:00:00:02
      Hall 192.168.1.20 d0:73:d5:00:00:09
      """

    write_file("listings/2020-11-12.txt", later)
    expect run_command("listings fixed/scenes.ini --out again --means 9=Bedside") == CommandResult {
      stdout: """
        Bedtime, line 3: 192.168.1.21 is now 192.168.1.24, for Bedside (d0:73:d5:00:00:01)
        Bedtime, line 4: 192.168.1.24 is now 192.168.1.20, for Hall (d0:73:d5:00:00:09)
        Cooking, line 8: 192.168.1.20 is now 192.168.1.22, for Kitchen (d0:73:d5:00:00:02)
        Cooking, line 9: 192.168.1.20 is now 192.168.1.24, for Bedside (d0:73:d5:00:00:01)
        4 corrected, 0 already right, 0 left alone

        """,
    }

    write_file("listings/2020-11-15.txt", "{later}\nHallway 192.168.1.25 d0:73:d5:00:00:0a")
    changes = "--replaced d0:73:d5:00:00:09=Hallway --means 8=Bedside --means 9=Kitchen"
    expect run_command("listings again/scenes.ini --out third {changes}") == CommandResult {
      stdout: """
        Bedtime, line 4: 192.168.1.20 is now 192.168.1.25, for Hallway (d0:73:d5:00:00:0a)
        Cooking, line 8: 192.168.1.22 is now 192.168.1.24, for Bedside (d0:73:d5:00:00:01)
        Cooking, line 9: 192.168.1.24 is now 192.168.1.22, for Kitchen (d0:73:d5:00:00:02)
        3 corrected, 1 already right, 0 left alone

        """,
    }

    // The new answers hold for every earlier copy too.
    for folder in [".", "fixed", "again", "third"] {
      expect run_command("listings {folder}/scenes.ini --out last").exit_code == 0
      expect read_file("last/scenes.ini") == read_file("third/scenes.ini")
    }
  })
}

test "an answer holds for an old or an undated scene, on any line, until it's edited"
    with scenarios {
  in_flat(() => {
    (old_scene, loose) =
      ("[Old]\nsaved = 2020-10-01\nbulb = 192.168.1.", "[Loose]\nbulb = 192.168.1.")
    night = "[Night]\nsaved = 2020-11-02\nbulb = 192.168.1.20"
    write_file("scenes.ini", "{old_scene}20 dim\n{loose}21 on\n{night} off\n")
    answers = "--means 3=Bedside --means 5=d0:73:d5:00:00:02 --means 8=Kitchen"
    expect run_command("{first_run} {answers}") == CommandResult {
      stdout: """
        Old, line 3: 192.168.1.20 is now 192.168.1.21, for Bedside (d0:73:d5:00:00:01)
        Loose, line 5: 192.168.1.21 is now 192.168.1.20, for Kitchen (d0:73:d5:00:00:02)
        2 corrected, 1 already right, 0 left alone

        """,
    }

    write_file("edited.ini", "# my scenes\n{old_scene}21 dim\n{loose}20 on\n{night} bright\n")
    expect run_command("listings edited.ini --out again") == CommandResult {
      exit_code: 1,
      stdout: """
        Night, line 9: 192.168.1.20 is left alone: its scene has been edited since an earlier run, or is too like another, and needs a new saved date
        0 corrected, 2 already right, 1 left alone

        """,
    }

    expect_all_right("listings edited.ini --out again --means 9=Kitchen", 3)
    expect_all_right("listings again/scenes.ini --out third", 3)
  })
}

test "an answer for a line that isn't a bulb's is refused" with scenarios {
  in_flat(() => {
    expect_refusal(
      "{first_run} --means 3=Kitchen --means 2=Kitchen",
      `--means "2=Kitchen": the scene file's line 2 isn't a bulb line with an IPv4 address`,
    )
  })
}

test "an answer holds though it makes a scene read as it did when it meant another bulb"
    with scenarios {
  in_flat(() => {
    _ = run_command(first_run)
    write_file("scenes.ini", bedtime(21, 21))
    expect run_command("{command} --means 3=Kitchen --means 4=Bedside").exit_code == 0
    expect read_file("fixed/scenes.ini") == bedtime(20, 21)

    write_file("scenes.ini", bedtime(20, 21))
    expect_all_right("listings {each("scenes.ini", "fixed/scenes.ini")} --out again", 2)
  })
}

test "two runs at once lose neither one's answers" with scenarios {
  in_flat(() => {
    start_record()
    check_concurrent(
      "{command} --means 3=Kitchen",
      "listings scenes.ini --out elsewhere {each("--means 3=Bedside", "--means 4=Bedside", swap_lamps)}",
    )
  })
}

const bed_and_hall = """
  Bedside 192.168.1.21 d0:73:d5:00:00:01
  Hall 192.168.1.22 d0:73:d5:00:00:03
  Desk 192.168.1.23 d0:73:d5:00:00:04
  """

fn earlier_replacement(from: Int, to: Int, fate: Str) -> Text {
  "which-bulb: the earlier replacement of d0:73:d5:00:00:0{from} by d0:73:d5:00:00:0{to} is {fate}\n"
}

test "replacing a bulb that changed lamps moves only the lamp that it's now in" with scenarios {
  in_flat(() => {
    expect_all_right("{first_run} {swap_lamps}", 2)
    write_file("listings/2020-11-20.txt", bed_and_hall)
    in_force = earlier_replacement(2, 1, "still in force")
    expect run_command("listings fixed/scenes.ini --out again --replaced Kitchen=Hall")
      == CommandResult {
        stdout: """
          Bedtime, line 3: 192.168.1.20 is now 192.168.1.22, for Hall (d0:73:d5:00:00:03)
          1 corrected, 1 already right, 0 left alone

          """,
        stderr: in_force,
      }

    // With the same listing, this mends a mistake.
    expect run_command("listings again/scenes.ini --out fixed --replaced Kitchen=Desk")
      == CommandResult {
        stdout: """
          Bedtime, line 3: 192.168.1.22 is now 192.168.1.23, for Desk (d0:73:d5:00:00:04)
          1 corrected, 1 already right, 0 left alone

          """,
        stderr: in_force + earlier_replacement(2, 3, "cancelled"),
      }

    // A repeat isn't warned of, and a run that's refused has cancelled nothing.
    expect run_command("{command} --replaced Bedside=Kitchen").stderr == ""
    write_file("holiday.ini", holiday)
    expect_refusal("listings holiday.ini -o . --replaced Kitchen=Hall", not_a_runs("./scenes.ini"))
    expect run_command("{command} --replaced Kitchen=Kitchen").stderr
      == earlier_replacement(2, 1, "cancelled") + earlier_replacement(2, 4, "cancelled")
  })
}

// Leaves the scene's correction in fixed/, reading just as an edit that was undone did.
fn correct_after_an_undone_edit() {
  remove_file("listings/2020-11-09.txt")
  expect_all_right(first_run, 2)
  write_file("listings/2020-11-09.txt", "{after_restart}\n{hall_row}")
  write_file("scenes.ini", bedtime(21, 20))
  expect run_command(command).exit_code == 1
  write_file("scenes.ini", bedtime(20, 21))
  expect run_command(command).stdout.starts_with(swap_report)
}

const line_3_is_left_alone = """
  Bedtime, line 3: 192.168.1.20 is left alone: its scene has been edited since an earlier run, or is too like another, and needs a new saved date
  Bedtime, line 4: 192.168.1.21 is now 192.168.1.20, for Kitchen (d0:73:d5:00:00:02)
  1 corrected, 0 already right, 1 left alone

  """

test "an answer in a corrected copy isn't ignored in the original, after an edit that was undone"
    with scenarios {
  in_flat(() => {
    correct_after_an_undone_edit()
    if each(true, false) { _ = run_command("listings fixed/scenes.ini --out settled") }
    answers = "--means 3=Hall --means 4=Kitchen"
    expect run_command("listings fixed/scenes.ini --out settled {answers}").exit_code == 0
    expect run_command(command) == CommandResult { exit_code: 1, stdout: line_3_is_left_alone }

    expect run_command("{command} --means 3=Hall").exit_code == 0
    expect read_file("fixed/scenes.ini") == bedtime(22, 20)
    expect_all_right("listings settled/scenes.ini --out again", 2)
  })
}

// The program wrote this before it kept lineages, in the runs above as far as the first answers.
const answered_record: [u8] = embed "golden/answered-repairs.json"

test "an older record's answer in a corrected copy isn't ignored in the original" with scenarios {
  in_flat(() => {
    write_file("listings/2020-11-09.txt", "{after_restart}\n{hall_row}")
    write_file("listings/repairs.json", answered_record.replace("\"2026", "\"2020"))
    expect run_command(command) == CommandResult { exit_code: 1, stdout: line_3_is_left_alone }
    write_file("settled.ini", bedtime(22, 20))
    expect_all_right("listings settled.ini --out again", 2)
  })
}

test "listings in three layouts correct a scene with CR LF, and an edit then holds up its swap"
    with scenarios {
  csv = """
    Name,IP,MAC
    "Bed lamp",192.168.1.20,D0-73-D5-00-00-01
    "Kitchen",192.168.1.21,D0-73-D5-00-00-02
    "Hall",192.168.1.22,D0-73-D5-00-00-03

    """.replace("\n", "\r\n")

  leases = """
    1793800000 d0:73:d5:00:00:01 192.168.1.20 bed 01:d0:73:d5:00:00:01
    1793800000 d0:73:d5:00:00:02 192.168.1.21 kitchen *
    1793800000 d0:73:d5:00:00:03 192.168.1.22 hall *

    """

  page = """
    Device\tAddress\tHardware
    Bed lamp\t192.168.1.21\td0:73:d5:0:0:1
    Kitchen\t192.168.1.20\td0:73:d5:00:00:02
    Hall\t192.168.1.22\td0:73:d5:00:00:03

    """

  heading = "[Evening]\r\nSaved = 2020-11-02 21:30\r\n# bulb = 192.168.1.20\r\n"
  rest = "off ; by the sink\r\nbulb = 192.168.1.22 dim"
  scenes = "{heading}BULB=192.168.1.20,warm\r\nbulb = 192.168.1.21 {rest}"
  corrected = "{heading}BULB=192.168.1.21,warm\r\nbulb = 192.168.1.20 {rest}"
  files: List<(Str, [u8])> = [
    ("listings/export-2020-11-01_0900.csv", csv),
    ("listings/dnsmasq-2020-11-03_0900.leases", leases),
    ("listings/router-2020-11-09_0800.txt", page),
    ("scenes.ini", scenes),
  ]

  scenarios.run(main, autostart: false, files: files, () => {
    expect run_command(first_run) == CommandResult {
      stdout: """
        Evening, line 4: 192.168.1.20 is now 192.168.1.21, for Bed lamp (d0:73:d5:00:00:01)
        Evening, line 5: 192.168.1.21 is now 192.168.1.20, for Kitchen (d0:73:d5:00:00:02)
        2 corrected, 1 already right, 0 left alone

        """,
    }

    expect read_file("fixed/scenes.ini") == corrected
    write_file("scenes.ini", corrected.replace("dim", "bright"))
    expect run_command(command) == CommandResult {
      exit_code: 1,
      stdout: """
        Evening, line 4: 192.168.1.21 is left alone: its scene has been edited since an earlier run, or is too like another, and needs a new saved date
        Evening, line 5: 192.168.1.20 is left alone: its scene has been edited since an earlier run, or is too like another, and needs a new saved date
        0 corrected, 1 already right, 2 left alone

        """,
    }
  })
}

test "an entry is told whether its bulb's place, the listings or its scene's date is in doubt"
    with scenarios {
  in_flat(() => {
    for day in [1, 3] {
      write_file("listings/2020-11-0{day}.txt", "{before_restart}\n{hall_row}")
    }

    newest = """
      Bed 192.168.1.30 d0:73:d5:00:00:01
      Bed 192.168.1.31 d0:73:d5:00:00:01
      Kitchen 192.168.1.32 d0:73:d5:00:00:02
      Phone 192.168.1.32 3c:22:fb:9e:41:07
      Hall 192.168.1.33 d0:73:d5:00:00:03
      """

    others = """
      [Old]
      saved = 2020-10-01
      bulb = 192.168.1.22 dim
      [New]
      saved = 2020-11-10
      bulb = 192.168.1.33 on
      [Loose]
      bulb = 192.168.1.22 off
      """

    write_file("listings/2020-11-09.txt", newest)
    write_file("scenes.ini", bedtime(20, 21) + others)
    expect run_command(first_run) == CommandResult {
      exit_code: 1,
      stdout: """
        Bedtime, line 3: 192.168.1.20 is left alone: Bed (d0:73:d5:00:00:01) has two addresses in the newest listing, or shares one
        Bedtime, line 4: 192.168.1.21 is left alone: Kitchen (d0:73:d5:00:00:02) has two addresses in the newest listing, or shares one
        Old, line 7: 192.168.1.22 is left alone: no listing from before 2020-10-01 has it
          on 2020-11-01 it was Hall (d0:73:d5:00:00:03), which is now at 192.168.1.33
        New, line 10: 192.168.1.33 is left alone: no listing from after 2020-11-10 has it
          on 2020-11-09 it was Hall (d0:73:d5:00:00:03), which is now at 192.168.1.33
        Loose, line 12: 192.168.1.22 is left alone: its scene needs one line such as "saved = 2026-11-02 21:30"
        0 corrected, 0 already right, 5 left alone

        """,
    }
  })
}

test "a bulb that's listed as offline has vanished, and can be replaced until it's back"
    with scenarios {
  in_flat(() => {
    others = "Kitchen 192.168.1.21 d0:73:d5:00:00:02\nSpare 192.168.1.20 d0:73:d5:00:00:04"
    write_file("listings/2020-11-09.txt", "Bed offline d0:73:d5:00:00:01\n{others}")
    warning = "which-bulb: 2020-11-09.txt: line 1: skipped, as it needs both an IPv4 and a hardware address\n"

    expect run_command(each(first_run, skipping)) == CommandResult {
      exit_code: 1,
      stdout: """
        Bedtime, line 3: 192.168.1.20 is left alone: Bedside (d0:73:d5:00:00:01) isn't in the newest listing
          perhaps replaced by Spare (d0:73:d5:00:00:04) at 192.168.1.20: the same maker, its old address
        0 corrected, 1 already right, 1 left alone

        """,
      stderr: warning,
    }

    expect run_command("{command} --replaced Bedside=Spare")
      == CommandResult { stdout: "0 corrected, 2 already right, 0 left alone\n", stderr: warning }

    write_file("listings/2020-11-12.txt", "Bed 192.168.1.25 d0:73:d5:00:00:01\n{others}")
    expect run_command("listings fixed/scenes.ini --out again --replaced Bed=Bed")
      == CommandResult {
        stdout: """
          Bedtime, line 3: 192.168.1.20 is now 192.168.1.25, for Bed (d0:73:d5:00:00:01)
          1 corrected, 1 already right, 0 left alone

          """,
        stderr: warning + earlier_replacement(1, 4, "cancelled"),
      }
  })
}
