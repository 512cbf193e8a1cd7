// Runs with --means, and the later runs that follow its answers.
import server/scenarios {
  CommandResult, check_concurrent, read_file, remove_file, run_command, write_file,
}
import ./helpers {
  after_restart, bedtime, before_restart, command, expect_all_right, expect_refusal, first_run,
  hall_row, in_flat, start_record, swap_lamps, swap_report,
}

const bedtime_and_cooking = """
  [Bedtime]
  saved = 2020-11-02 21:30
  bulb = 192.168.1.20 warm
  bulb = 192.168.1.22 dim

  [Cooking]
  saved = 2020-11-06
  bulb = 192.168.1.21 cool
  bulb = 192.168.1.20 off

  """

test "answers and replacements are followed through restarts, and can be changed" with scenarios {
  in_flat(() => {
    hall = "\nHall 192.168.1.22 d0:73:d5:00:00:03"
    for day in [1, 3] {
      write_file("listings/2020-11-0{day}.txt", before_restart + hall)
    }

    newcomers = "\nPhone 192.168.1.22 3c:22:fb:9e:41:07\nHall 192.168.1.24 d0:73:d5:00:00:09"
    write_file("listings/2020-11-09.txt", after_restart + newcomers)
    write_file("scenes.ini", bedtime_and_cooking)
    expect_refusal(
      "{first_run} --means 8=Kitchen --replaced Hall=Hall",
      `--replaced "Hall=Hall": several devices are named "Hall", so give one of d0:73:d5:00:00:03, d0:73:d5:00:00:09`,
    )

    expect run_command(
      "{first_run} --means 8=Kitchen --replaced d0:73:d5:00:00:03=D0-73-D5-00-00-09"
    )
      == CommandResult {
        exit_code: 1,
        stdout: """
          Bedtime, line 3: 192.168.1.20 is now 192.168.1.21, for Bedside (d0:73:d5:00:00:01)
          Bedtime, line 4: 192.168.1.22 is now 192.168.1.24, for Hall (d0:73:d5:00:00:09)
          Cooking, line 8: 192.168.1.21 is now 192.168.1.20, for Kitchen (d0:73:d5:00:00:02)
          Cooking, line 9: 192.168.1.20 is left alone: the listings around 2020-11-06 disagree
            on 2020-11-03 it was Bedside (d0:73:d5:00:00:01), which is now at 192.168.1.21
            on 2020-11-09 it was Kitchen (d0:73:d5:00:00:02), which is now at 192.168.1.20
          3 corrected, 0 already right, 1 left alone

          """,
      }

    later = """
      Bedside 192.168.1.24 d0:73:d5:00:00:01
      Kitchen 192.168.1.22 d0:73:d5:00:00:02
      Hall 192.168.1.20 d0:73:d5:00:00:09
      """

    write_file("listings/2020-11-12.txt", later)
    expect run_command("listings fixed/scenes.ini --out again --means 9=Bedside") == CommandResult {
      stdout: """
        Bedtime, line 3: 192.168.1.21 is now 192.168.1.24, for Bedside (d0:73:d5:00:00:01)
        Bedtime, line 4: 192.168.1.24 is now 192.168.1.20, for Hall (d0:73:d5:00:00:09)
        Cooking, line 8: 192.168.1.20 is now 192.168.1.22, for Kitchen (d0:73:d5:00:00:02)
        Cooking, line 9: 192.168.1.20 is now 192.168.1.24, for Bedside (d0:73:d5:00:00:01)
        4 corrected, 0 already right, 0 left alone

        """,
    }

    write_file("listings/2020-11-15.txt", "{later}\nHallway 192.168.1.25 d0:73:d5:00:00:0a")
    changes = "--replaced d0:73:d5:00:00:09=Hallway --means 8=Bedside --means 9=Kitchen"
    expect run_command("listings again/scenes.ini --out third {changes}") == CommandResult {
      stdout: """
        Bedtime, line 4: 192.168.1.20 is now 192.168.1.25, for Hallway (d0:73:d5:00:00:0a)
        Cooking, line 8: 192.168.1.22 is now 192.168.1.24, for Bedside (d0:73:d5:00:00:01)
        Cooking, line 9: 192.168.1.24 is now 192.168.1.22, for Kitchen (d0:73:d5:00:00:02)
        3 corrected, 1 already right, 0 left alone

        """,
    }

    // The new answers hold for every earlier copy too.
    for folder in [".", "fixed", "again", "third"] {
      expect run_command("listings {folder}/scenes.ini --out last").exit_code == 0
      expect read_file("last/scenes.ini") == read_file("third/scenes.ini")
    }
  })
}

test "an answer holds for an old or an undated scene, on any line, until it's edited"
    with scenarios {
  in_flat(() => {
    (old_scene, loose) =
      ("[Old]\nsaved = 2020-10-01\nbulb = 192.168.1.", "[Loose]\nbulb = 192.168.1.")
    night = "[Night]\nsaved = 2020-11-02\nbulb = 192.168.1.20"
    write_file("scenes.ini", "{old_scene}20 dim\n{loose}21 on\n{night} off\n")
    answers = "--means 3=Bedside --means 5=d0:73:d5:00:00:02 --means 8=Kitchen"
    expect run_command("{first_run} {answers}") == CommandResult {
      stdout: """
        Old, line 3: 192.168.1.20 is now 192.168.1.21, for Bedside (d0:73:d5:00:00:01)
        Loose, line 5: 192.168.1.21 is now 192.168.1.20, for Kitchen (d0:73:d5:00:00:02)
        2 corrected, 1 already right, 0 left alone

        """,
    }

    write_file("edited.ini", "# my scenes\n{old_scene}21 dim\n{loose}20 on\n{night} bright\n")
    expect run_command("listings edited.ini --out again") == CommandResult {
      exit_code: 1,
      stdout: """
        Night, line 9: 192.168.1.20 is left alone: its scene has been edited since an earlier run, or is too like another, and needs a new saved date
        0 corrected, 2 already right, 1 left alone

        """,
    }

    expect_all_right("listings edited.ini --out again --means 9=Kitchen", 3)
    expect_all_right("listings again/scenes.ini --out third", 3)
  })
}

test "an answer holds though it makes a scene read as it did when it meant another bulb"
    with scenarios {
  in_flat(() => {
    _ = run_command(first_run)
    write_file("scenes.ini", bedtime(21, 21))
    expect run_command("{command} --means 3=Kitchen --means 4=Bedside").exit_code == 0
    expect read_file("fixed/scenes.ini") == bedtime(20, 21)

    write_file("scenes.ini", bedtime(20, 21))
    expect_all_right("listings {each("scenes.ini", "fixed/scenes.ini")} --out again", 2)
  })
}

test "an answer for a line that isn't a bulb's is refused" with scenarios {
  in_flat(() => {
    expect_refusal(
      "{first_run} --means 3=Kitchen --means 2=Kitchen",
      `--means "2=Kitchen": the scene file's line 2 isn't a bulb line with an IPv4 address`,
    )
  })
}

test "two runs at once lose neither one's answers" with scenarios {
  in_flat(() => {
    start_record()
    check_concurrent(
      "{command} --means 3=Kitchen",
      "listings scenes.ini --out elsewhere {each("--means 3=Bedside", "--means 4=Bedside", swap_lamps)}",
    )
  })
}

// Leaves the scene's correction in fixed/, reading just as an edit that was undone did.
fn correct_after_an_undone_edit() {
  remove_file("listings/2020-11-09.txt")
  expect_all_right(first_run, 2)
  write_file("listings/2020-11-09.txt", "{after_restart}\n{hall_row}")
  write_file("scenes.ini", bedtime(21, 20))
  expect run_command(command).exit_code == 1
  write_file("scenes.ini", bedtime(20, 21))
  expect run_command(command).stdout.starts_with(swap_report)
}

const line_3_is_left_alone = """
  Bedtime, line 3: 192.168.1.20 is left alone: its scene has been edited since an earlier run, or is too like another, and needs a new saved date
  Bedtime, line 4: 192.168.1.21 is now 192.168.1.20, for Kitchen (d0:73:d5:00:00:02)
  1 corrected, 0 already right, 1 left alone

  """

test "an answer in a corrected copy isn't ignored in the original, after an edit that was undone"
    with scenarios {
  in_flat(() => {
    correct_after_an_undone_edit()
    if each(true, false) { _ = run_command("listings fixed/scenes.ini --out settled") }
    answers = "--means 3=Hall --means 4=Kitchen"
    expect run_command("listings fixed/scenes.ini --out settled {answers}").exit_code == 0
    expect run_command(command) == CommandResult { exit_code: 1, stdout: line_3_is_left_alone }

    expect run_command("{command} --means 3=Hall").exit_code == 0
    expect read_file("fixed/scenes.ini") == bedtime(22, 20)
    expect_all_right("listings settled/scenes.ini --out again", 2)
  })
}

// The program wrote this before it kept lineages, in the runs above as far as the first answers.
const answered_record: [u8] = embed "../golden/answered-repairs.json"

test "an older record's answer in a corrected copy isn't ignored in the original" with scenarios {
  in_flat(() => {
    write_file("listings/2020-11-09.txt", "{after_restart}\n{hall_row}")
    write_file("listings/repairs.json", answered_record.replace("\"2026", "\"2020"))
    expect run_command(command) == CommandResult { exit_code: 1, stdout: line_3_is_left_alone }
    write_file("settled.ini", bedtime(22, 20))
    expect_all_right("listings settled.ini --out again", 2)
  })
}
