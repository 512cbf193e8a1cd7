// which-bulb LISTINGS --out FOLDER
//
// This is the only module that uses files.
import cli
import io
import system
import ./history { History }
import ./listings { Listing }
import ./stamps { Stamp }
import ./timeline { Timeline }

// Follows smart bulbs through a folder of dated router listings.
data Options {
  listings: cli.File,  // a folder of listings, with names such as router-2026-11-02_2130.txt
  out: cli.File,       // where to write history.txt
}

Options is cli.Cli { listings as "LISTINGS", out as "-o --out FOLDER" }

// A run that's refused has written nothing.
type Failure = refused(Text) | write_failed(Text)

// No time zone is further ahead of UTC than this.
const max_zone_offset = 14h

fn read_listing(folder: Path, name: Str) -> Listing {
  stamp = Stamp.of_file_name(name)
    else fail Failure.refused("{name}: a listing's name must end in its date, as in 2026-11-02.txt")

  // Such a listing would pass for the newest, and send every scene back to its addresses.
  if stamp.earliest() > (Clock.now() + max_zone_offset).ms() {
    fail Failure.refused("{name}: its date is in the future")
  }

  contents = io.read("{folder}/{name}") catch e { fail Failure.refused(e.unquoted()) }
  listing = Listing.parse(stamp, contents) catch e { fail Failure.refused("{name}: {e}") }
  for line_number in listing.skipped_lines {
    warn("{name}: line {line_number}: skipped, as it needs both an IPv4 and a hardware address")
  }

  listing
}

fn read_timeline(folder: Path) -> Timeline {
  names = io.list_names(folder) catch e { fail Failure.refused(e.unquoted()) }
  listings = names.filter(name => not name.starts_with(".")).map(name => read_listing(folder, name))
  Timeline(listings) catch e { fail Failure.refused("{e}") }
}

fn run(options: Options) {
  (folder, out) = (options.listings.path(), options.out.path())
  is_among_listings = io.is_within(out, folder) catch e { fail Failure.refused(e.unquoted()) }
  if is_among_listings {
    fail Failure.refused("--out must be outside the folder of listings")
  }

  timeline = read_timeline(folder)
  {
    io.make_folders(out)
    io.save("{out}/history.txt", History(timeline).describe(timeline))
  } catch e {
    fail Failure.write_failed(e.unquoted())
  }
}

fn warn(message: Str) { Log.line("which-bulb: {system.unquoted_line(message)}") }

fn main() -> u8 {
  options = cli.read<Options>("which-bulb") catch e { return cli.report(e) }
  run(options) catch failure {
    (exit_code, message) = match failure {
      :refused(message) => (2, message)
      :write_failed(message) => (3, message)
    }

    return io.report(u8(exit_code), "which-bulb: {system.unquoted_line(message)}")
  }

  0
}
