// Which files a run may write over.
import server/scenarios { read_file, remove_file, run_command, write_file }
import /src/samples { first_record }
import ./helpers {
  after_restart, bedtime, command, expect_refusal, first_run, holiday, in_flat, not_a_runs,
}

test "nothing is written among the listings" with scenarios {
  in_flat(() => {
    expect_refusal(
      "listings scenes.ini --out {each("listings", "listings/fixed")} --first-run",
      "--out must be outside the folder of listings",
    )
  })
}

test "the scene file isn't written over" with scenarios {
  in_flat(() => {
    expect_refusal(
      "listings scenes.ini --out . --first-run",
      "that would write over the scene file, so choose another --out",
    )

    expect read_file("scenes.ini") == bedtime(20, 21)
  })
}

test "my own scenes.ini isn't replaced by another file's scenes" with scenarios {
  in_flat(() => {
    write_file("holiday.ini", holiday)
    expect_refusal("listings holiday.ini --out . --first-run", not_a_runs("./scenes.ini"))
  })
}

test "a corrected scenes.ini that I've edited isn't replaced" with scenarios {
  in_flat(() => {
    _ = run_command(first_run)
    write_file("fixed/scenes.ini", bedtime(21, 20) + "# my own note\n")
    expect_refusal(command, not_a_runs("fixed/scenes.ini"))
  })
}

test "a scenes.ini that the record can't vouch for is kept, though the run would write the same"
    with scenarios {
  in_flat(() => {
    write_file("fixed/scenes.ini", bedtime(21, 20))
    expect_refusal(first_run, not_a_runs("fixed/scenes.ini"))
    write_file("listings/repairs.json", first_record.replace("2026", "2020"))
    expect_refusal(command, not_a_runs("fixed/scenes.ini"))
  })
}

test "a run's own history is replaced, even if a device's name reads as a bulb line"
    with scenarios {
  in_flat(() => {
    write_file("listings/2020-11-09.txt", after_restart.replace("Kitchen", "bulb = Kitchen"))
    for arguments in [first_run, command] { expect run_command(arguments).exit_code == 0 }
  })
}

test "whatever fails as a run replaces its output, the next can replace that" with scenarios {
  in_flat(() => {
    write_file("holiday.ini", holiday)
    _ = run_command("listings holiday.ini --out fixed --first-run")
    simulate(() => { _ = run_command(command) })
    expect run_command(command).exit_code == 0
    expect read_file("fixed/scenes.ini") == bedtime(21, 20)
  })
}

table Folder | path: Str {
  top        | "."
  fixed      | "fixed"
}

table Output | file_name: Str {
  scenes     | "scenes.ini"
  history    | "history.txt"
}

// What the user can do between two runs, to one of the two names that a run writes.
type Handling = write_scenes | add_a_byte | empty | remove | copy_an_output(u8)

type Deed = run(is_holiday: Bool, Folder) | handle(Folder, Output, Handling)
type Deeds = List<Deed> where it.size <= 8

test "a run replaces just the scenes that some run wrote in that very place" (deeds: Deeds)
    with scenarios {
  in_flat(() => {
    write_file("holiday.ini", holiday)
    write_file("bedtime.ini", bedtime(20, 21))
    _ = run_command("listings holiday.ini --out fixed --first-run")
    first = read_file("fixed/scenes.ini") else panic("the run saved it")
    var written: List<(Folder, Text)> = [(:fixed, first)]
    for deed in deeds + [:run(false, :fixed), :run(true, :top)] {
      match deed {
        :handle(folder, output, handling) => {
          path = "{folder.path}/{output.file_name}".trim_prefix("./")
          match handling {
            :write_scenes => write_file(path, bedtime(20, 21))
            :add_a_byte => write_file(path, ((read_file(path) else "").bytes) + "\n")
            :empty => write_file(path, "")
            :remove => if read_file(path) is not none { remove_file(path) }
            :copy_an_output(choice) => write_file(path, written[Int(choice) % written.size].1)
          }
        }
        :run(is_holiday, folder) => {
          arguments =
            "listings {if is_holiday { "holiday" } else { "bedtime" }}.ini -o {folder.path}"
          (scenes, history) = ("{folder.path}/scenes.ini", "{folder.path}/history.txt")
          if read_file(scenes.trim_prefix("./")) is some(text) and not written.has((folder, text)) {
            expect_refusal(arguments, not_a_runs(scenes))
          } else if read_file(history.trim_prefix("./"))?.contains("bulb =") == true {
            expect_refusal(arguments, not_a_runs(history))
          } else {
            expect run_command(arguments).exit_code == 0
            text = read_file(scenes.trim_prefix("./")) else panic("the run saved it")
            written.push((folder, text))
          }
        }
      }
    }
  })
}
