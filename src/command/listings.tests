// Listings that stop a run or get a warning, without --skip-damaged.
import server/scenarios { run_command, write_file }
import ./helpers { advice, after_restart, expect_refusal, first_run, in_flat }

test "a listing that can't be trusted stops the run" with scenarios {
  (name, contents, message) = each(
    (
      "new.txt",
      after_restart,
      "new.txt: a listing's name must end in its date, as in 2026-11-02.txt",
    ),
    ("2920-11-05.txt", after_restart, "2920-11-05.txt: its date is in the future"),
    ("2020-11-05", "10.0.0.1x", `2020-11-05: line 1: "10.0.0.1x" isn't a valid address` + advice),
    (
      "2020-11-05",
      "{after_restart}\n192.168.1 d0:73:d5:00:00:03",
      `2020-11-05: line 3: "192.168.1" isn't a valid address` + advice,
    ),
    (
      "2020-11-05",
      "{after_restart} 192.168.1.22",
      "2020-11-05: line 2: it has more than one address of a kind{advice}",
    ),
    ("2020-11-05", "", "2020-11-05: no line has both an IPv4 address and a hardware address"),
    (
      "2020-11-09_0800.txt",
      after_restart,
      "can't tell whether the listing of 2020-11-09 or of 2020-11-09 08:00 came first; give each its own time",
    ),
  )

  in_flat(() => {
    write_file("listings/{name}", contents)
    expect_refusal(first_run, message)
  })
}

test "a line with only one kind of address gets a warning" with scenarios {
  in_flat(() => {
    write_file("listings/2020-11-09.txt", "Gateway 192.168.1.1\n{after_restart}")
    expect run_command(first_run).stderr
      == "which-bulb: 2020-11-09.txt: line 1: skipped, as it needs both an IPv4 and a hardware address\n"
  })
}

test "a line with junk in front of an address isn't overlooked" with scenarios {
  // On the day of the scene, the kitchen had the address that it uses first.
  (line, word) = each(
    ("192.168.1.20 MAC:d0:73:d5:00:00:02", "MAC:d0:73:d5:00:00:02"),
    ("*192.168.1.20 d0:73:d5:00:00:02", "*192.168.1.20"),
    ("ip=192.168.1.20 mac=d0:73:d5:00:00:02", "ip=192.168.1.20"),
  )

  in_flat(() => {
    write_file("listings/2020-11-02.txt", "192.168.1.9 d0:73:d5:00:00:09\n{line}")
    expect_refusal(first_run, "2020-11-02.txt: line 2: \"{word}\" isn't a valid address{advice}")
  })
}
