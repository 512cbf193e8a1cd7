// The command's main job, run on a simulated machine. command/ has a file for each other subject.
import server/scenarios { CommandResult, read_file, run_command, write_file }
import ./command/helpers {
  after_restart, bedtime, before_restart, command, first_run, hall_row, in_flat,
}

test "a swap is corrected, and each bulb gets a history" with scenarios {
  in_flat(() => {
    expect run_command(first_run) == CommandResult {
      stdout: """
        Bedtime, line 3: 192.168.1.20 is now 192.168.1.21, for Bedside (d0:73:d5:00:00:01)
        Bedtime, line 4: 192.168.1.21 is now 192.168.1.20, for Kitchen (d0:73:d5:00:00:02)
        2 corrected, 0 already right, 0 left alone

        """,
    }

    expect read_file("fixed/scenes.ini") == bedtime(21, 20)
    expect read_file("scenes.ini") == bedtime(20, 21)
    expect read_file("fixed/history.txt") == """
      # Bulbs in your scenes

      Bedside (d0:73:d5:00:00:01)
        2020-11-01 to 2020-11-03: 192.168.1.20
        2020-11-09: 192.168.1.21

      Kitchen (d0:73:d5:00:00:02)
        2020-11-01 to 2020-11-03: 192.168.1.21
        2020-11-09: 192.168.1.20

      """
  })
}

test "a corrected file stays correct, and follows the next restart" with scenarios {
  in_flat(() => {
    _ = run_command(first_run)
    expect run_command("listings fixed/scenes.ini --out again")
      == CommandResult { stdout: "0 corrected, 2 already right, 0 left alone\n" }
    expect read_file("again/scenes.ini") == bedtime(21, 20)

    write_file("listings/2020-11-20.txt", after_restart.replace("1.21", "1.40"))
    expect run_command("listings {each("scenes.ini", "again/scenes.ini")} --out fixed").exit_code
      == 0
    expect read_file("fixed/scenes.ini") == bedtime(40, 20)
  })
}

test "listings in three layouts correct a scene with CR LF, and an edit then holds up its swap"
    with scenarios {
  csv = """
    Name,IP,MAC
    "Bed lamp",192.168.1.20,D0-73-D5-00-00-01
    "Kitchen",192.168.1.21,D0-73-D5-00-00-02
    "Hall",192.168.1.22,D0-73-D5-00-00-03

    """.replace("\n", "\r\n")

  leases = """
    1793800000 d0:73:d5:00:00:01 192.168.1.20 bed 01:d0:73:d5:00:00:01
    1793800000 d0:73:d5:00:00:02 192.168.1.21 kitchen *
    1793800000 d0:73:d5:00:00:03 192.168.1.22 hall *

    """

  page = """
    Device\tAddress\tHardware
    Bed lamp\t192.168.1.21\td0:73:d5:0:0:1
    Kitchen\t192.168.1.20\td0:73:d5:00:00:02
    Hall\t192.168.1.22\td0:73:d5:00:00:03

    """

  heading = "[Evening]\r\nSaved = 2020-11-02 21:30\r\n# bulb = 192.168.1.20\r\n"
  rest = "off ; by the sink\r\nbulb = 192.168.1.22 dim"
  scenes = "{heading}BULB=192.168.1.20,warm\r\nbulb = 192.168.1.21 {rest}"
  corrected = "{heading}BULB=192.168.1.21,warm\r\nbulb = 192.168.1.20 {rest}"
  files: List<(Str, [u8])> = [
    ("listings/export-2020-11-01_0900.csv", csv),
    ("listings/dnsmasq-2020-11-03_0900.leases", leases),
    ("listings/router-2020-11-09_0800.txt", page),
    ("scenes.ini", scenes),
  ]

  scenarios.run(main, autostart: false, files: files, () => {
    expect run_command(first_run) == CommandResult {
      stdout: """
        Evening, line 4: 192.168.1.20 is now 192.168.1.21, for Bed lamp (d0:73:d5:00:00:01)
        Evening, line 5: 192.168.1.21 is now 192.168.1.20, for Kitchen (d0:73:d5:00:00:02)
        2 corrected, 1 already right, 0 left alone

        """,
    }

    expect read_file("fixed/scenes.ini") == corrected
    write_file("scenes.ini", corrected.replace("dim", "bright"))
    expect run_command(command) == CommandResult {
      exit_code: 1,
      stdout: """
        Evening, line 4: 192.168.1.21 is left alone: its scene has been edited since an earlier run, or is too like another, and needs a new saved date
        Evening, line 5: 192.168.1.20 is left alone: its scene has been edited since an earlier run, or is too like another, and needs a new saved date
        0 corrected, 1 already right, 2 left alone

        """,
    }
  })
}

test "an entry that's left alone gives exit code 1" with scenarios {
  in_flat(() => {
    write_file("scenes.ini", bedtime(20, 99))
    expect run_command(first_run).exit_code == 1
    expect read_file("fixed/scenes.ini") == bedtime(21, 99)
  })
}

test "an entry is told whether its bulb's place, the listings or its scene's date is in doubt"
    with scenarios {
  in_flat(() => {
    for day in [1, 3] {
      write_file("listings/2020-11-0{day}.txt", "{before_restart}\n{hall_row}")
    }

    newest = """
      Bed 192.168.1.30 d0:73:d5:00:00:01
      Bed 192.168.1.31 d0:73:d5:00:00:01
      Kitchen 192.168.1.32 d0:73:d5:00:00:02
      Phone 192.168.1.32 3c:22:fb:9e:41:07
      Hall 192.168.1.33 d0:73:d5:00:00:03
      """

    others = """
      [Old]
      saved = 2020-10-01
      bulb = 192.168.1.22 dim
      [New]
      saved = 2020-11-10
      bulb = 192.168.1.33 on
      [Loose]
      bulb = 192.168.1.22 off
      """

    write_file("listings/2020-11-09.txt", newest)
    write_file("scenes.ini", bedtime(20, 21) + others)
    expect run_command(first_run) == CommandResult {
      exit_code: 1,
      stdout: """
        Bedtime, line 3: 192.168.1.20 is left alone: Bed (d0:73:d5:00:00:01) has two addresses in the newest listing, or shares one
        Bedtime, line 4: 192.168.1.21 is left alone: Kitchen (d0:73:d5:00:00:02) has two addresses in the newest listing, or shares one
        Old, line 7: 192.168.1.22 is left alone: no listing from before 2020-10-01 has it
          on 2020-11-01 it was Hall (d0:73:d5:00:00:03), which is now at 192.168.1.33
        New, line 10: 192.168.1.33 is left alone: no listing from after 2020-11-10 has it
          on 2020-11-09 it was Hall (d0:73:d5:00:00:03), which is now at 192.168.1.33
        Loose, line 12: 192.168.1.22 is left alone: its scene needs one line such as "saved = 2026-11-02 21:30"
        0 corrected, 0 already right, 5 left alone

        """,
    }
  })
}

test "a failure to write gives exit code 3" with scenarios {
  in_flat(() => {
    write_file("fixed/scenes.ini/in the way", "")
    expect run_command(first_run).exit_code == 3
  })
}
