// Scenes whose names aren't UTF-8, which older records took for the same.
import server/scenarios { CommandResult, read_file, read_file_bytes, run_command, write_file }
import ./helpers { after_restart, hall_row, in_flat }

// These are "Кухня" and "Вечер" in Windows-1251.
const kitchen_1251: [u8] = [0xca, 0xf3, 0xf5, 0xed, 0xff]
const evening_1251: [u8] = [0xc2, 0xe5, 0xf7, 0xe5, 0xf0]

fn one_lamp(name: [u8], address: Int) -> List<u8> {
  concat(["[", name, "]\nsaved = 2020-11-02\nbulb = 192.168.1.{address} on\n"])
}

test "an answer stays with its own scene, though the names aren't UTF-8" with scenarios {
  in_flat(() => {
    write_file("listings/2020-11-09.txt", "{after_restart}\n{hall_row}")
    write_file("a.ini", one_lamp(kitchen_1251, 20))
    write_file("b.ini", one_lamp(evening_1251, 20))
    _ = run_command("listings b.ini --out fixed --first-run")
    _ = run_command("listings a.ini --out fixed --means 3=Hall")
    expect run_command("listings b.ini --out fixed") == CommandResult {
      stdout: """
        {"\u{fffd}".repeat(5)}, line 3: 192.168.1.20 is now 192.168.1.21, for Bedside (d0:73:d5:00:00:01)
        1 corrected, 0 already right, 0 left alone

        """,
    }
  })
}

// Makes these runs as the program did before it kept names exactly, when both were five U+FFFD.
fn with_older_names(runs: [Str]) {
  write_file("listings/2020-11-09.txt", "{after_restart}\n{hall_row}")
  for path in ["a.ini", "b.ini"] { write_file(path, one_lamp("?????", 20)) }
  for at, arguments in runs {
    expect run_command("listings {arguments}{if at == 0 { " --first-run" } else { "" }}").exit_code
      == 0
  }

  record = read_file("listings/repairs.json") else panic("a run saved it")
  write_file("listings/repairs.json", record.replace("?", "\u{fffd}"))
  write_file("a.ini", one_lamp(kitchen_1251, 20))
  write_file("b.ini", one_lamp(evening_1251, 20))
}

fn expect_lamp(arguments: Str, name: [u8], address: Int, exit_code: u8 = 0) {
  expect run_command("listings {arguments} --out again").exit_code == exit_code
  expect read_file_bytes("again/scenes.ini") == one_lamp(name, address)
}

test "an older record knows the repair of a name that isn't UTF-8, and a new answer isn't shared"
    with scenarios {
  in_flat(() => {
    with_older_names(["b.ini --out fixed"])
    write_file("copy.ini", one_lamp(evening_1251, 21))
    if each(true, false) { expect_lamp("copy.ini", evening_1251, 21) }
    expect_lamp("a.ini --means 3=Hall", kitchen_1251, 22)
    for path in ["b.ini", "copy.ini"] { expect_lamp(path, evening_1251, 21) }
  })
}

test "an older record's answer is followed in the one file that had the scene, and its correction"
    with scenarios {
  in_flat(() => {
    with_older_names(["a.ini --out fixed --means 3=Hall"])
    write_file("copy.ini", one_lamp(kitchen_1251, 22))
    write_file("listings/2020-11-10.txt", "{after_restart}\n{hall_row.replace("1.22", "1.30")}")
    for path in each(["a.ini", "copy.ini"], ["copy.ini", "a.ini"]) {
      expect_lamp(path, kitchen_1251, 30)
    }

    expect_lamp("b.ini", evening_1251, 20, exit_code: 1)
  })
}

test "an answer that an older record may have shared between two scenes has to be given again"
    with scenarios {
  in_flat(() => {
    with_older_names(["b.ini --out fixed", "a.ini --out fixed --means 3=Hall"])
    if each(true, false) { expect_lamp("a.ini", kitchen_1251, 20, exit_code: 1) }
    address = each(20, 21)
    write_file("b.ini", one_lamp(evening_1251, address))
    expect_lamp("b.ini", evening_1251, address, exit_code: 1)

    expect_lamp("b.ini --means 3=Bedside", evening_1251, 21)
    expect_lamp("a.ini --means 3=Hall", kitchen_1251, 22)
    expect_lamp("b.ini", evening_1251, 21)
  })
}
