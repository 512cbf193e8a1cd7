import ./samples { daily, first_record, ip, stamp }

fn Ledger.originals(self, file: SceneFile, path: Str) -> List<Ip?> {
  @recall(daily([[(1, 20)]]), file, path).map(slot => slot.original)
}

fn Ledger.meet(edit self, file: SceneFile, slots: [Slot], as_of: Stamp) {
  _ = @remember(file, slots, @lineages(file, "scenes.ini"), as_of)
}

const original =
  "[Bed]\nsaved=2026-11-02\nbulb=192.168.1.20 on\nbulb=192.168.1.21 off\nbulb=192.168.1.22 dim"

const repaired =
  "[Bed]\nsaved=2026-11-02\nbulb=192.168.1.21 on\nbulb=192.168.1.20 off\nbulb=192.168.1.22 dim"

fn slots(addresses: [u8]) -> List<Slot> {
  List.filled_by(3, at => Slot { address: ip(addresses[at]), original: ip(u8(20 + at)) })
}

fn after_swap() -> Ledger {
  var ledger = Ledger {}
  ledger.meet(SceneFile.parse(original), slots([20, 21, 22]), stamp("2026-11-09 08:00"))
  ledger.meet(SceneFile.parse(original), slots([21, 20, 22]), stamp("2026-11-09 08:00"))
  ledger.note_run("scenes.ini", stamp("2026-11-09 08:00"))
  ledger
}

// Reads the text from a file that no run has met.
fn originals(text: Str) -> List<Ip?> { after_swap().originals(SceneFile.parse(text), "new.ini") }

fn originals_in_place(text: Str) -> List<Ip?> {
  after_swap().originals(SceneFile.parse(text), "scenes.ini")
}

test "a scene that's never been met is taken as it's written" {
  expect Ledger {}.originals(SceneFile.parse(repaired), "new.ini") == [ip(21), ip(20), ip(22)]
  expect originals("[Wake]\nsaved=2026-11-03\nbulb=192.168.1.21") == [ip(21)]
}

test "a scene and its repair both lead back to the original, whatever else is in the file" {
  text = each(original, repaired, "# note\r\n" + repaired.replace("\n", " \r\n"))
  expect originals(text) == [ip(20), ip(21), ip(22)]
}

test "after an edit, an address that a repair may have written is unknown" {
  text = each(
    repaired.replace("off", "warm"),
    repaired.replace("Bed", "Night"),
    repaired.replace("2026-11-02", "2026-11-01"),
    "[Bed]\nsaved=2026-11-02\nbulb=192.168.1.20 off\nbulb=192.168.1.21 on\nbulb=192.168.1.22 dim",
  )

  expect originals(text) == [none, none, ip(22)]
  expect originals_in_place(text) == [none, none, ip(22)]
}

test "in another file, a repaired address is unknown if the scene keeps its name, date or lines" {
  (renamed, redated) = (repaired.replace("Bed", "Night"), repaired.replace("11-02", "11-01"))
  text = each(
    renamed.replace("11-02", "11-01"),
    renamed.replace("off", "warm"),
    redated.replace("off", "warm"),
  )

  expect originals(text) == [none, none, ip(22)]
  expect originals_in_place(text) == [none, none, none]
}

test "in its own file, a repaired address is unknown though the name, date and lines all change" {
  text = repaired.replace("Bed", "Night").replace("off", "warm").replace("11-02", "11-01")
  expect originals_in_place(text) == [none, none, none]
  expect originals_in_place(text.replace("saved", "#")) == [none, none, ip(22)]
}

test "an address that was put in by hand is unknown" {
  expect originals(repaired.replace("1.22", "1.30")) == [none, none, none]
}

test "two addresses that were swapped by hand are unknown" {
  var ledger = Ledger {}
  ledger.meet(SceneFile.parse(original), slots([20, 21, 22]), stamp("2026-11-03"))
  expect ledger.originals(SceneFile.parse(repaired), "new.ini") == [none, none, ip(22)]
}

test "an address is unknown if it was changed by hand to read as another scene, and renamed" {
  (one, other) =
    ("[A]\nsaved=2026-11-02\nbulb=192.168.1.20", "[B]\nsaved=2026-11-02\nbulb=192.168.1.21")
  var ledger = Ledger {}
  ledger.meet(SceneFile.parse("{one}\n{other}"), slots([20, 21, 22])[..2], stamp("2026-11-03"))
  ledger.note_run("scenes.ini", stamp("2026-11-03"))
  expect ledger.originals(SceneFile.parse(one.replace("A", "C")), "scenes.ini") == [none]
}

test "an address is unknown if a repair freed it, and it was then used for another bulb" {
  var ledger = Ledger {}
  for first in [u8(20), 25] {
    ledger.meet(SceneFile.parse(original), slots([first, 21, 22]), stamp("2026-11-09"))
  }

  reused = original.replace("1.20", "1.25").replace("1.22", "1.20")
  expect ledger.originals(SceneFile.parse(reused), "new.ini") == [none, ip(21), none]
}

test "a scene that had no date can be given one from before a repair" {
  undated = "[Wake]\nbulb=192.168.1.21"
  var ledger = Ledger {}
  ledger.meet(SceneFile.parse(undated), slots([21, 21, 22])[1..2], stamp("2026-11-09 08:00"))
  ledger = Ledger { ..after_swap(), versions: ledger.versions + after_swap().versions }
  dated = SceneFile.parse(undated + "\nsaved=2026-11-03")
  expect ledger.originals(dated, "scenes.ini") == [ip(21)]
}

test "the date of the original can be corrected" {
  text = original.replace("2026-11-02", "2026-11-01")
  expect originals(text) == [ip(20), ip(21), ip(22)]
  expect originals_in_place(text) == [ip(20), ip(21), ip(22)]
}

test "an edit that makes a later version read as the original did isn't a corrected date" {
  later = original.replace("11-02", "11-05").replace("on", "warm")
  var ledger = after_swap()
  unknown = slots([20, 21, 22]).map(slot => Slot { ..slot, original: none })
  ledger.meet(SceneFile.parse(later), unknown, stamp("2026-11-10"))
  expect ledger.originals(SceneFile.parse(later.replace("warm", "on")), "scenes.ini")
    == [none, none, none]
}

test "a scene's date can't be moved to before a run met it with any address changed by hand" {
  by_hand = original.replace("1.22", "1.30")
  var ledger = Ledger {}
  ledger.meet(SceneFile.parse(original), slots([20, 21, 22]), stamp("2026-11-03"))
  changed = slots([20, 21, 22])[..2] + [Slot { address: ip(30), original: none }]
  ledger.meet(SceneFile.parse(by_hand), changed, stamp("2026-11-09 08:00"))
  ledger.note_run("scenes.ini", stamp("2026-11-09 08:00"))

  (text, path) = (each(by_hand, original), each("scenes.ini", "new.ini"))
  expect ledger.originals(SceneFile.parse(text.replace("11-02", "11-05")), path)
    == [none, none, none]
  saved_again = SceneFile.parse(text.replace("11-02", "11-09 08:00"))
  expect ledger.originals(saved_again, path) == saved_again.entries.map(entry => entry.ip)
}

test "a scene that's saved again makes a fresh start" {
  date = each("2026-11-09 08:00", "2026-11-09", "2026-11-10")
  text = repaired.replace("2026-11-02", date).replace("Bed", each("Bed", "Night"))
  expect originals(text) == [ip(21), ip(20), ip(22)]
  expect originals_in_place(text) == [ip(21), ip(20), ip(22)]
}

test "a version is kept once" {
  var ledger = after_swap()
  ledger.meet(SceneFile.parse(repaired), slots([21, 20, 22]), stamp("2026-12-01"))
  expect ledger == after_swap()
}

test "a repair that writes a version again is kept, but only once for each listing" {
  var ledger = after_swap()
  written = slots([21, 20, 22]).map(slot => Slot { ..slot, is_written: slot.address != ip(22) })
  for _ in 0..2 {
    ledger.meet(SceneFile.parse(repaired), written, stamp("2026-12-01"))
  }

  expect ledger.versions.size == 3
  redated = SceneFile.parse(repaired.replace("11-02", "11-20"))
  expect ledger.originals(redated, "scenes.ini") == [none, none, ip(22)]
}

test "a file's last run never goes back" {
  var ledger = after_swap()
  ledger.note_run("scenes.ini", stamp("2026-11-03"))
  expect ledger == after_swap()
}

test "a listing isn't missing when its name gains or loses its time of day" {
  expect after_swap().listing_after(stamp(each("2026-11-09", "2026-11-09 08:00"))) is none
  expect after_swap().listing_after(stamp("2026-11-09 07:59")) == stamp("2026-11-09 08:00")

  var ledger = Ledger {}
  ledger.note_run("scenes.ini", stamp("2026-11-09"))
  expect ledger.listing_after(stamp("2026-11-09 00:00")) is none
}

test "a ledger reads back from JSON" {
  expect json.decode_saved<Ledger>(json.encode(after_swap())) == after_swap()
}

// If the hash of the settings changed, no scene would be recognized.
test "an old ledger still leads a corrected scene back" {
  file = SceneFile.parse(repaired.cut_last('\n').0)
  expect json.decode_saved<Ledger>(first_record).originals(file, "scenes.ini") == [ip(20), ip(21)]
}
