// which-bulb LISTINGS SCENES --out FOLDER [--first-run] [--skip-damaged]
//            [--means LINE=BULB] [--replaced OLD=NEW]
//
// This is the only module that uses files.
import cli
import io
import json
import system
import ./answers { Given }
import ./arguments
import ./history { History }
import ./ledger { Ledger, Output }
import ./listings { Listing }
import ./repair { Plan, Verdict }
import ./report { Report }
import ./scenes { SceneFile }
import ./stamps { Stamp }
import ./timeline { Timeline }

// Follows smart bulbs through dated router listings, and corrects the addresses in a scene file.
data Options {
  listings: cli.File,  // a folder of listings, with names such as router-2026-11-02_2130.txt
  scenes: cli.File,  // the scene file, which is left as it is
  out: cli.File,  // where to write scenes.ini and history.txt
  is_first_run: Bool,  // start repairs.json, since no scene has ever been corrected
  skips_damaged: Bool,  // skip a listing's damaged lines, with a warning for each, and go on
  means: List<cli.AnyText>,  // the entry on that line of the scene file means that bulb
  replaced: List<cli.AnyText>,  // every entry that means the bulb OLD now means NEW
}

Options is cli.Cli {
  listings as "LISTINGS",
  scenes as "SCENES",
  out as "-o --out FOLDER",
  is_first_run as "--first-run",
  skips_damaged as "--skip-damaged",
  means as "--means LINE=BULB",
  replaced as "--replaced OLD=NEW"
}

// A run that's refused has written nothing.
type Failure = refused(Text) | write_failed(Text)

// The ledger is kept among the listings, so that it's found wherever the scene file is copied to.
const ledger_name = "repairs.json"

// No time zone is further ahead of UTC than this.
const max_zone_offset = 14h

fn warn_of_skip(name: Str, line_number: Int, reason: Str) {
  warn("{name}: line {line_number}: skipped, as {reason}")
}

fn read_listing(folder: Path, name: Str, skips_damaged: Bool) -> Listing {
  // A run goes on past a damaged line only if it was asked to, and has warned of that line.
  claim if succeeds {
    every line in result.damaged_lines {
      skips_damaged and any warn_of_skip(listed, number, _) returned _ {
        listed == name and number == line.line_number
      }
    }
  }

  claim if succeeds { not result.devices.is_empty() }

  stamp = Stamp.of_file_name(name)
    else fail Failure.refused("{name}: a listing's name must end in its date, as in 2026-11-02.txt")

  // Such a listing would pass for the newest, and send every scene back to its addresses.
  if stamp.earliest() > (Clock.now() + max_zone_offset).ms() {
    fail Failure.refused("{name}: its date is in the future")
  }

  listing = Listing.parse(stamp, io.read("{folder}/{name}"))
  if skips_damaged {
    for line in listing.damaged_lines { warn_of_skip(name, line.line_number, line.fault.reason()) }
  }

  listing.check(skips_damaged) catch e { fail Failure.refused("{name}: {e}") }
  for line_number in listing.incomplete_lines {
    warn_of_skip(name, line_number, "it needs both an IPv4 and a hardware address")
  }

  listing
}

fn read_timeline(folder: Path, skips_damaged: Bool) -> Timeline {
  names = io.list_names(folder).filter(name => not name.starts_with(".") and name != ledger_name)
  listings = names.map(name => read_listing(folder, name, skips_damaged))
  Timeline(listings) catch e { fail Failure.refused("{e}") }
}

fn read_scenes(path: Path) -> SceneFile {
  claim if succeeds {
    any io.read(from, _) returned contents {
      from.display() == path.display() and result.source == contents
    }
  }

  file = SceneFile.parse(io.read(path))
  if file.entries.is_empty() {
    fail Failure.refused("the scene file has no line such as \"bulb = 192.168.1.20\"")
  }

  if file.entries.first_where(entry => file.is_crowded(entry)) is some(entry) {
    fail Failure.refused(
      "the scene file's line {entry.line_number} has more than one address; give each bulb a line of its own"
    )
  }

  file
}

// Nothing on disk tells a lost ledger from a first run, so the user has to say which it is.
fn read_ledger(path: Path, is_first_run: Bool) -> Ledger {
  // Only a file that's missing passes for an empty ledger.
  claim before io.read(from, _) { from.display() == path.display() }
  claim if succeeds {
    (any io.read failed error { error.reason is :missing }) or any io.read returned contents {
      identical(result, json.decode_saved<Ledger>(contents).with_lineages())
    }
  }

  contents = io.read(path) catch io.Error { reason: :missing, .. } {
    if is_first_run { return Ledger {} }
    fail Failure.refused(
      "{ledger_name} isn't among the listings; put it back if there was one, and otherwise give --first-run"
    )
  }

  if is_first_run {
    fail Failure.refused("{ledger_name} is already among the listings, so leave out --first-run")
  }

  json.decode_saved<Ledger>(contents).with_lineages() catch e {
    fail Failure.refused("{ledger_name} is damaged: {e}")
  }
}

// Without the newest listing, scenes would be sent back to addresses that their bulbs have left.
fn refuse_stale_listings(timeline: Timeline, ledger: Ledger) {
  claim succeeds == ledger.has_nothing_after(timeline.newest().stamp)

  if ledger.listing_after(timeline.newest().stamp) is some(missing) {
    fail Failure.refused(
      "an earlier run had a listing of {missing}, and all of these are older; put it back, or save a new one"
    )
  }
}

fn read_given(options: Options, history: History, file: SceneFile) -> Given {
  claim if succeeds and options.means.is_empty() { result.means.is_empty() }

  Given {
    means: arguments.read_means(history, file, options.means.map(value => value.text())),
    replaced: arguments.read_replaced(history, options.replaced.map(value => value.text())),
  }
}

// A name for the file that's the same from any working folder. A pipe has none but the one given.
fn full_name(path: Path) -> Text {
  io.real_path(path) catch io.Error { reason: :missing, .. } { path.display() }
}

fn save_ledger(path: Path, ledger: Ledger) {
  claim if succeeds {
    any io.save(to, contents, durable) returned _ {
      to.display() == path.display() and json.spells(contents, ledger) and durable
    }
  }

  io.save(path, json.encode(ledger))
}

fn save_scenes(path: Path, file: SceneFile, verdicts: [Verdict]) {
  proved require repair.moves_only_addresses(file, verdicts)
  claim if succeeds { io.save returned _ }
  claim before io.save(to, contents, _) {
    to.display() == path.display() and contents == repair.corrected(file, verdicts)
  }

  io.save(path, repair.corrected(file, verdicts))
}

// Each output is tested by its own path, since it may be a link to an input.
fn refuse_to_overwrite_input(options: Options, output: Path) {
  claim if succeeds {
    any io.is_within(path, folder) returned false {
      path.display() == output.display() and folder.display() == options.listings.path().display()
    }
  }

  claim if succeeds {
    any io.is_same_file(path, scenes) returned false {
      path.display() == output.display() and scenes.display() == options.scenes.path().display()
    }
  }

  if io.is_within(output, options.listings.path()) {
    fail Failure.refused("--out must be outside the folder of listings")
  }

  if io.is_same_file(output, options.scenes.path()) {
    fail Failure.refused("that would write over the scene file, so choose another --out")
  }
}

// An output, in the folder that --out names.
data Target { folder: Path, output: Output }

// A save to this path refuses a link, so the file that's written is the one on record.
fn Target.path(self) -> Path {
  @folder.inside(@output.file_name) else panic("--out isn't empty")
}

fn refuse_to_overwrite_users_file(ledger: Ledger, target: Target) {
  claim if succeeds and target.output is :scenes {
    (any io.stat(path) returned found {
      path.display() == target.path().display() and found?.kind is not some(:file)
    })
      or any io.read(path, _) returned contents {
        path.display() == target.path().display()
          and any full_name returned folder { ledger.wrote(folder, :scenes, contents) }
      }
  }

  // A save fails on anything but a plain file.
  if io.stat(target.path())?.kind is not some(:file) { return }
  contents = io.read(target.path())
  if ledger.wrote(full_name(target.folder), target.output, contents) { return }

  // The user may keep scenes under any name, even the history's.
  if target.output is :scenes or not SceneFile.parse(contents).entries.is_empty() {
    fail Failure.refused(
      "{target.path().display()} isn't on record as a run's own output, so move it or choose another --out"
    )
  }
}

spec fn was_found(path: Path) -> Bool {
  any io.read(from, _) returned _ { from.display() == path.display() }
}

spec fn was_missing(path: Path) -> Bool {
  any io.read(from, _) failed error {
    from.display() == path.display() and error.reason is :missing
  }
}

// Returns true if every entry now points at its bulb.
fn run(options: Options) -> Bool {
  // The verdicts that are saved are for the user's own file, and rest on the ledger that was read.
  claim before repair.plan(_, _, _, ledger, _) {
    last Ledger.with_names_of returned named and identical(ledger, named)
  }

  claim before Ledger.with_names_of(ledger, _, _, _) {
    last read_ledger returned was and identical(ledger, was)
  }

  claim before save_scenes(_, file, verdicts) {
    last read_scenes(from) returned as_read
      and from.display() == options.scenes.path().display()
      and identical(file, as_read)
      and last repair.plan returned planned
      and verdicts == planned.verdicts
  }

  // A run saves without having found the ledger exactly when the user calls it the first.
  claim before io.save(_, _, _) {
    any read_ledger(path) returned _ {
      if options.is_first_run { was_missing(path) } else { was_found(path) }
    }
  }

  // A run that fails has written nothing, unless it's the writing that failed.
  claim if fails and not (fails Failure.write_failed(_)) {
    io.save never called and io.make_folders never called
  }

  // The ledger is saved first, and the corrected scenes last.
  claim if succeeds { save_scenes returned _ }
  claim before io.save(to, _, _) {
    save_scenes never returned _
      and (save_ledger returned _
        or any read_ledger(from) returned _ { from.display() == to.display() })
  }

  // However a run ends, there are no corrected scenes that the ledger doesn't know of.
  claim before save_scenes(_, file, verdicts) {
    last save_ledger(_, kept) returned _
      and any read_timeline returned timeline { repair.is_recorded(kept, timeline, file, verdicts) }
  }

  // The ledger is saved where it was read, and keeps all the versions that it had. Only --means
  // changes one, and only in its answers.
  claim before save_ledger(to, kept) {
    last read_ledger(from) returned was
      and from.display() == to.display()
      and kept.keeps(was)
      and (not options.means.is_empty() or was.versions.is_prefix_of(kept.versions))
  }

  // Nothing is saved from listings that are all older than one that an earlier run had.
  claim before io.save(_, _, _) {
    last read_ledger returned was
      and last read_timeline returned timeline
      and was.has_nothing_after(timeline.newest().stamp)
  }

  // Nothing but the ledger is saved without being checked against the inputs.
  claim never uses files except [files.read, io.lock, io.make_folders, io.save]
  claim before io.save(to, _, _) {
    (any read_ledger(from) returned _ { from.display() == to.display() })
      or any refuse_to_overwrite_input(_, output) returned _ { output.display() == to.display() }
  }

  // Nor without being checked against what earlier runs wrote there.
  claim before io.save(to, _, _) {
    (any read_ledger(from) returned _ { from.display() == to.display() })
      or any refuse_to_overwrite_users_file(_, target) returned _ {
        target.path().display() == to.display()
      }
  }

  claim before refuse_to_overwrite_users_file(known, _) {
    last read_ledger returned was and identical(known.outputs, was.outputs)
  }

  claim before save_scenes(to, _, _) {
    any refuse_to_overwrite_users_file(_, target) returned _ {
      target.output is :scenes and target.path().display() == to.display()
    }
  }

  (folder, out) = (options.listings.path(), options.out.path())
  ledger_path: Path = "{folder}/{ledger_name}"
  scenes_out = Target { folder: out, output: :scenes }
  history_out = Target { folder: out, output: :history }
  refuse_to_overwrite_input(options, scenes_out.path())
  refuse_to_overwrite_input(options, history_out.path())

  _lock = io.lock("{folder}/")  // Runs take turns, so that neither loses the other's record.
  timeline = read_timeline(folder, options.skips_damaged)
  file = read_scenes(options.scenes.path())
  history = History(timeline)
  var ledger = read_ledger(ledger_path, options.is_first_run)
  refuse_stale_listings(timeline, ledger)
  given = read_given(options, history, file) catch e { fail Failure.refused("{e}") }
  source = full_name(options.scenes.path())
  ledger = ledger.with_names_of(timeline, file, source)
  replacements = copy ledger.replacements
  Plan { verdicts, run: recorded } = repair.plan(timeline, file, source, edit ledger, given)
  bulbs = Set.of(verdicts.filter_map(verdict => verdict.bulb()))
  described = history.describe(timeline, bulbs)

  // These come last, to leave the least time for an edit between them and the saves.
  refuse_to_overwrite_users_file(ledger, scenes_out)
  refuse_to_overwrite_users_file(ledger, history_out)

  {
    io.make_folders(out)  // It has no full name until it exists.
    spec planned = ledger
    ledger.record_outputs(recorded, full_name(out), repair.corrected(file, verdicts), described)
    proof repair.is_recorded_by_versions(planned, ledger, timeline, file, verdicts)
    save_ledger(ledger_path, ledger)
    for warning in answers.warnings(given, replacements, ledger.replacements) { warn(warning) }
    io.save(history_out.path(), described)
    save_scenes(scenes_out.path(), file, verdicts)
    io.write_stdout(Report { timeline, history, file }.describe(verdicts))
  } catch e {
    fail Failure.write_failed(e.unquoted())
  }

  verdicts.all(verdict => verdict.is_settled())
}

fn warn(message: Str) { Log.line("which-bulb: {system.unquoted_line(message)}") }

fn report_error(exit_code: u8, message: Str) -> u8 {
  io.report(exit_code, "which-bulb: {system.unquoted_line(message)}")
}

fn main() -> u8 {
  options = cli.read<Options>("which-bulb") catch e { return cli.report(e) }
  is_settled = run(options) catch e {
    return match e {
      io.Error(unreadable) => report_error(2, unreadable.unquoted())
      Failure(:refused(message)) => report_error(2, message)
      Failure(:write_failed(message)) => report_error(3, message)
    }
  }

  if is_settled { 0 } else { 1 }
}
