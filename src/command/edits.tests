// Scenes that were edited after a repair, or that look like others.
import server/scenarios { read_file, run_command, write_file }
import ./helpers { after_restart, bedtime, before_restart, command, first_run, in_flat }

test "a corrected scene that's edited isn't swapped back" with scenarios {
  in_flat(() => {
    _ = run_command(first_run)
    edited = bedtime(21, 20).replace("20%", "30%")
    write_file("scenes.ini", edited)
    for _ in 0..2 {
      expect run_command(command).stdout.contains("has been edited since an earlier run")
      expect read_file("fixed/scenes.ini") == edited
    }
  })
}

test "a corrected scene isn't swapped back when its name, date and settings are all edited"
    with scenarios {
  in_flat(() => {
    _ = run_command(first_run)
    path = each("scenes.ini", "fixed/scenes.ini")
    edited = bedtime(21, 20)
      .replace("Bedtime", "Night")
      .replace("11-02", "11-01 23:00")
      .replace("off", "on")
    write_file("listings/2020-10-30.txt", before_restart)
    write_file(path, edited)
    for _ in 0..2 {
      expect run_command("listings ./{path} --out again").stdout.contains("has been edited since")
      expect read_file("again/scenes.ini") == edited
    }
  })
}

test "a second scene file with the same bulbs is corrected too" with scenarios {
  in_flat(() => {
    cooking = "[Cooking]\nsaved = 2020-11-02 18:00\nbulb = 192.168.1."
    write_file("tablet/scenes.ini", "{cooking}20 off\nbulb = 192.168.1.21 bright")
    for arguments in [first_run, command] {
      expect run_command(arguments).exit_code == 0
      expect run_command("listings tablet/scenes.ini --out fixed").exit_code == 0
      expect read_file("fixed/scenes.ini") == "{cooking}21 off\nbulb = 192.168.1.20 bright"
    }
  })
}

test "scenes that differ only in their addresses are corrected, and then not mixed up"
    with scenarios {
  in_flat(() => {
    scene = "[Lamp]\nsaved = 2020-11-02\nbulb = 192.168.1."
    (original, repaired) = ("{scene}20\n{scene}21\n", "{scene}21\n{scene}20\n")
    write_file("scenes.ini", original)
    expect run_command(first_run).exit_code == 0
    expect read_file("fixed/scenes.ini") == repaired

    // Each scene now reads as the other did, so neither is moved or called right.
    text = each(original, repaired)
    write_file("scenes.ini", text)
    write_file("listings/2020-11-20.txt", after_restart.replace("1.21", each("1.21", "1.40")))
    expect run_command(command).stdout.ends_with("0 corrected, 0 already right, 2 left alone\n")
    expect read_file("fixed/scenes.ini") == text
  })
}
