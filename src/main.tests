// These tests run the real main on a simulated machine.
import server/scenarios { CommandResult, read_file, run_command, write_file }

const command = "listings --out fixed"

const before_restart = """
  192.168.1.20  d0:73:d5:00:00:01  Bedside
  192.168.1.21  d0:73:d5:00:00:02  Kitchen
  """

const after_restart = """
  192.168.1.21  d0:73:d5:00:00:01  Bedside
  192.168.1.20  d0:73:d5:00:00:02  Kitchen
  """

fn in_flat(scene: fn()) {
  files: List<(Str, [u8])> = [
    ("listings/2020-11-01.txt", before_restart),
    ("listings/2020-11-03.txt", before_restart),
    ("listings/2020-11-09.txt", after_restart),
    ("listings/.DS_Store", "\0"),
  ]

  scenarios.run(main, autostart: false, files: files, scene)
}

fn expect_refusal(arguments: Str, message: Str) {
  expect run_command(arguments) == CommandResult { exit_code: 2, stderr: "which-bulb: {message}\n" }
  expect read_file("fixed/history.txt") is none
}

test "it writes a history" with scenarios {
  in_flat(() => {
    expect run_command(command) == CommandResult {}
    expect read_file("fixed/history.txt") == """
      Bedside (d0:73:d5:00:00:01)
        2020-11-01 to 2020-11-03: 192.168.1.20
        2020-11-09: 192.168.1.21

      Kitchen (d0:73:d5:00:00:02)
        2020-11-01 to 2020-11-03: 192.168.1.21
        2020-11-09: 192.168.1.20

      """
  })
}

test "a listing that can't be trusted stops the run" with scenarios {
  (name, contents, message) = each(
    (
      "new.txt",
      after_restart,
      "new.txt: a listing's name must end in its date, as in 2026-11-02.txt",
    ),
    ("2920-11-05.txt", after_restart, "2920-11-05.txt: its date is in the future"),
    ("2020-11-05", "10.0.0.1x", `2020-11-05: line 1: "10.0.0.1x" isn't a valid address`),
    ("2020-11-05", "", "2020-11-05: no line has both an IPv4 address and a hardware address"),
    (
      "2020-11-09_0800.txt",
      after_restart,
      "can't tell whether the listing of 2020-11-09 or of 2020-11-09 08:00 came first; give each its own time",
    ),
  )

  in_flat(() => {
    write_file("listings/{name}", contents)
    expect_refusal(command, message)
  })
}

test "a skipped line gets a warning" with scenarios {
  in_flat(() => {
    write_file("listings/2020-11-09.txt", "Gateway 192.168.1.1\n{after_restart}")
    expect run_command(command).stderr
      == "which-bulb: 2020-11-09.txt: line 1: skipped, as it needs both an IPv4 and a hardware address\n"
  })
}

test "nothing is written among the listings" with scenarios {
  in_flat(() => {
    expect_refusal("listings --out listings", "--out must be outside the folder of listings")
  })
}
