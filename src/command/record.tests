// Starting, losing and sharing repairs.json, and keeping it true whatever fails.
import server/scenarios {
  CommandResult, check_all_or_nothing, check_concurrent, read_file, remove_file, run_command,
  write_file,
}
import /src/samples { first_record }
import ./helpers {
  after_restart, bedtime, before_restart, command, expect_refusal, first_run, in_flat, not_a_runs,
  start_record,
}

const no_record = "repairs.json isn't among the listings; put it back if there was one, and otherwise give --first-run"

const has_record = "repairs.json is already among the listings, so leave out --first-run"

test "a run with no record is refused, even if it would change nothing" with scenarios {
  in_flat(() => {
    write_file("listings/2020-11-09.txt", each(after_restart, before_restart))
    expect_refusal(command, no_record)
  })
}

test "a repair isn't undone when its record is missing" with scenarios {
  in_flat(() => {
    _ = run_command(first_run)
    record = read_file("listings/repairs.json") else panic("the run saved it")
    remove_file("listings/repairs.json")
    expect_refusal("listings fixed/scenes.ini --out again", no_record)

    write_file("listings/repairs.json", record)
    expect run_command("listings fixed/scenes.ini --out again")
      == CommandResult { stdout: "0 corrected, 2 already right, 0 left alone\n" }
  })
}

test "--first-run is refused once there's a record, whatever that holds" with scenarios {
  in_flat(() => {
    _ = run_command(first_run)
    expect_refusal("listings fixed/scenes.ini --out again --first-run", has_record)
    write_file("listings/repairs.json", each("\{}", "[", ""))
    expect_refusal(first_run, has_record)
  })
}

test "a record from before there was --first-run needs no option" with scenarios {
  in_flat(() => {
    write_file("listings/repairs.json", first_record.replace("2026", "2020"))
    write_file("scenes.ini", "[Bed]\nsaved=2020-11-02\nbulb=192.168.1.21 on\nbulb=192.168.1.20 off")
    expect run_command(command)
      == CommandResult { stdout: "0 corrected, 2 already right, 0 left alone\n" }
  })
}

test "if the record is gone for good, a scene that's saved again starts a new one" with scenarios {
  in_flat(() => {
    _ = run_command(first_run)
    remove_file("listings/repairs.json")
    write_file("listings/2020-11-10_0800.txt", after_restart)
    write_file("scenes.ini", bedtime(21, 20).replace("11-02", "11-10 08:00"))
    expect_refusal(first_run, not_a_runs("fixed/scenes.ini"))
    remove_file("fixed/scenes.ini")
    expect run_command(first_run)
      == CommandResult { stdout: "0 corrected, 2 already right, 0 left alone\n" }
  })
}

test "a damaged record stops the run, and is kept" with scenarios {
  in_flat(() => {
    write_file("listings/repairs.json", "[")
    result = run_command(command)
    expect result.exit_code == 2 and result.stderr.contains("repairs.json is damaged")
    expect read_file("listings/repairs.json") == "[" and read_file("fixed/scenes.ini") is none
  })
}

test "a repair isn't undone when the listing that it came from is missing" with scenarios {
  in_flat(() => {
    _ = run_command(first_run)
    write_file("older/2020-11-01.txt", before_restart)
    write_file("older/2020-11-03.txt", before_restart)
    write_file("older/repairs.json", read_file("listings/repairs.json") else "")
    expect run_command("older fixed/scenes.ini --out again") == CommandResult {
      exit_code: 2,
      stderr: "which-bulb: an earlier run had a listing of 2020-11-09, and all of these are older; put it back, or save a new one\n",
    }

    expect read_file("again/scenes.ini") is none
    write_file("older/2020-11-10.txt", after_restart)
    expect run_command("older fixed/scenes.ini --out again")
      == CommandResult { stdout: "0 corrected, 2 already right, 0 left alone\n" }
  })
}

test "two runs at once act as if one ran after the other" with scenarios {
  in_flat(() => {
    start_record()
    write_file("other.ini", bedtime(21, 20).replace("Bedtime", "Cooking"))
    check_concurrent(command, "listings other.ini --out {each("fixed", "elsewhere")}")
  })
}

test "two runs at once that find no record take turns, and only one can be the first"
    with scenarios {
  in_flat(() => {
    write_file("other.ini", bedtime(21, 20).replace("Bedtime", "Cooking"))
    check_concurrent(first_run, "listings other.ini --out fixed{each("", " --first-run")}")
  })
}

// The second command would swap the bulbs back if the scenes were saved and the ledger wasn't.
test "whatever fails, the scenes are either missing or corrected for good" with scenarios {
  in_flat(() => {
    start_record()
    check_all_or_nothing(command, reads: ["listings fixed/scenes.ini --out again"])
  })
}

// This can't just run the same command again, which is refused once the record has been saved.
test "whatever fails in a first run, the next one finishes the work" with scenarios {
  in_flat(() => {
    var exit_code = 0
    simulate(() => { exit_code = run_command(first_run).exit_code })
    is_recorded = read_file("listings/repairs.json") is not none
    if exit_code == 0 or read_file("fixed/scenes.ini") is not none {
      expect is_recorded and read_file("fixed/scenes.ini") == bedtime(21, 20)
    } else {
      expect run_command(if is_recorded { command } else { first_run }).exit_code == 0
    }

    expect run_command("listings fixed/scenes.ini --out again")
      == CommandResult { stdout: "0 corrected, 2 already right, 0 left alone\n" }
    expect read_file("again/scenes.ini") == bedtime(21, 20)
  })
}
