// What the tests of the whole command share. They run the real main on a simulated machine.
import server/scenarios { CommandResult, main_host, run_command, write_file }
import /src/main

pub const command = "listings scenes.ini --out fixed"
pub const first_run = "{command} --first-run"
pub const skipping = "{first_run} --skip-damaged"

pub const swap_lamps = "--replaced Bedside=Kitchen --replaced Kitchen=Bedside"

pub const before_restart = """
  192.168.1.20  d0:73:d5:00:00:01  Bedside
  192.168.1.21  d0:73:d5:00:00:02  Kitchen
  """

pub const after_restart = """
  192.168.1.21  d0:73:d5:00:00:01  Bedside
  192.168.1.20  d0:73:d5:00:00:02  Kitchen
  """

pub const hall_row = "192.168.1.22 d0:73:d5:00:00:03 Hall"

pub fn bedtime(bedside: Int, kitchen: Int) -> Text {
  """
    [Bedtime]
    saved = 2020-11-02
    bulb = 192.168.1.{bedside} warm 20%
    bulb = 192.168.1.{kitchen} off

    """
}

pub const holiday = "[Holiday]\nsaved = 2020-11-02 18:00\nbulb = 192.168.1.21 bright\n"

// Two bulbs swapped addresses in a restart, after scenes.ini was saved. No run has been made yet.
pub fn in_flat(scene: fn()) {
  scenes = bedtime(20, 21)
  files: List<(Str, [u8])> = [
    ("listings/2020-11-01.txt", before_restart),
    ("listings/2020-11-03.txt", before_restart),
    ("listings/2020-11-09.txt", after_restart),
    ("listings/.DS_Store", "\0"),
    ("scenes.ini", scenes),
  ]

  scenarios.run(main.main, autostart: false, files: files, scene)
}

// Starts a record that knows nothing of scenes.ini.
pub fn start_record() {
  write_file("hall.ini", "[Hall]\nsaved = 2020-11-01 12:00\nbulb = 192.168.1.99")
  expect run_command("listings hall.ini --out hall --first-run").exit_code == 1
}

pub const swap_report = """
  Bedtime, line 3: 192.168.1.20 is now 192.168.1.21, for Bedside (d0:73:d5:00:00:01)
  Bedtime, line 4: 192.168.1.21 is now 192.168.1.20, for Kitchen (d0:73:d5:00:00:02)

  """

pub const advice = "; mend it, or give --skip-damaged"

pub fn crowded(line_number: Int) -> Text {
  "the scene file's line {line_number} has more than one address; give each bulb a line of its own"
}

pub fn not_a_runs(path: Str) -> Text {
  "{path} isn't on record as a run's own output, so move it or choose another --out"
}

// The fake disk only lists a file's folder once a program has run, so those are left out.
pub fn files_and_empty_folders() -> (Map<Text, List<u8>>, Set<Text>) {
  (files, folders) = main_host().edit_disk(disk => (copy disk.files, disk.folders.keys()))
  empty = folders.filter(folder => not files.any((path, _) => path.starts_with("{folder}/")))
  (files, Set.of(empty))
}

pub fn expect_refusal(arguments: Str, message: Str) {
  before = files_and_empty_folders()
  expect run_command(arguments) == CommandResult { exit_code: 2, stderr: "which-bulb: {message}\n" }
  expect files_and_empty_folders() == before
}

pub fn expect_all_right(arguments: Str, count: Int) {
  expect run_command(arguments)
    == CommandResult { stdout: "0 corrected, {count} already right, 0 left alone\n" }
}
