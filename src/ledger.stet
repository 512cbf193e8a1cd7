// Remembers each version of a scene that a run has read or written.
//
// A corrected scene keeps its saved date, but has addresses from later. Looking those up at that
// date would name the wrong bulbs, and undo a swap. So the ledger keeps the addresses that the
// scene had at first, and every run identifies bulbs from those.
import codec
import json { Json }
import sha256
import ./addresses { Ip }
import ./answers { Replacement }
import ./scenes { Entry, SceneFile }
import ./stamps { Stamp }

pub data Slot {
  address: Ip?,
  original: Ip?,  // The entry's address when its scene was saved, or none if that's unknown.
  is_written: Bool = false,  // The repair that made this version put the address there.
}

pub data Version {
  name: Text,
  saved: Stamp?,
  settings: Text,  // A hash, which tells a swap of addresses from a swap of whole lines.
  slots: List<Slot>,
  as_of: Stamp,  // The newest listing when this version was first met, or was written.
}

pub data Ledger {
  versions: List<Version> = [],
  // The newest listing when each scene file was last read or written, by the file's full path.
  last_runs: Map<Text, Stamp> = Map(),
  replacements: List<Replacement> = [],  // Those in force, in the order that they were given.
}

pub Ledger is Json { is_saved = true }

fn hash_settings(settings: [List<u8>]) -> Text {
  claim never panics
  claim terminates

  var hash = sha256.Sha256.new()
  for line in settings {
    hash.add(line)
    hash.add("\n")
  }

  codec.hex(hash.digest())
}

// A scene as a file has it now.
data Reading { name: Text, saved: Stamp?, settings: Text, addresses: List<Ip?> }

// Reads the scene whose first entry is in this position.
fn Reading.new(file: SceneFile, start: Int) -> Reading {
  entries = file.entries[start..file.scene_end(start)]
  scene = file.scenes[entries[0].scene]
  Reading {
    name: scene.name,
    saved: scene.saved,
    settings: hash_settings(entries.map(entry => copy entry.settings)),
    addresses: entries.map(entry => entry.ip),
  }
}

// A scene with no date may be from any time.
fn Reading.predates(self, stamp: Stamp) -> Bool {
  saved = @saved else return true
  saved.latest() < stamp.earliest()
}

fn Version.has_lines_of(self, scene: Reading) -> Bool {
  @settings == scene.settings and @slots.map(slot => slot.address) == scene.addresses
}

// Whether the scene is this version, but perhaps for its date.
fn Version.is_twin_of(self, scene: Reading) -> Bool { @name == scene.name and @has_lines_of(scene) }

// Whether the scene could have been made by editing this version. A scene that's been saved again
// since the version was written makes a fresh start.
fn Version.may_precede(self, scene: Reading, is_edited: Bool) -> Bool {
  @saved == scene.saved
    or (scene.predates(@as_of) and (is_edited or @name == scene.name or @has_lines_of(scene)))
}

spec fn settings_of(file: SceneFile, start: Int) -> [List<u8>] {
  if not (0 <= start < file.entries.size) { return [] }
  file.entries[start..file.scene_end(start)].map(entry => entry.settings)
}

// The version has the name, the date and the settings of the scene that begins at `start`.
spec fn Version.is_of(self, file: SceneFile, start: Int) -> Bool {
  if not (0 <= start < file.entries.size) { return false }
  scene = file.scenes[file.entries[start].scene]
  @name == scene.name
    and @saved == scene.saved
    and @settings == hash_settings(settings_of(file, start))
    and @slots.size == file.scene_end(start) - start
}

// It also has that scene's part of the file's slots. If one of them was written, the version is
// from no earlier than `as_of`.
spec fn Version.records(self, file: SceneFile, start: Int, slots: [Slot], as_of: Stamp) -> Bool {
  @is_of(file, start) and slots.size == file.entries.size and every at, kept in @slots {
    kept.address == slots[start + at].address
      and kept.original == slots[start + at].original
      and if slots[start + at].is_written {
        kept.is_written and @as_of.earliest() >= as_of.earliest()
      }
  }
}

// If the version reads just as the scene that begins at `start` does, it disputes none of these.
spec fn Version.allows(self, file: SceneFile, start: Int, originals: [Ip?]) -> Bool {
  if @is_of(file, start)
      and every at, slot in @slots { slot.address == file.entries[start + at].ip } {
    originals.size == @slots.size
      and every at, original in originals { original is none or original == @slots[at].original }
  }
}

// Each of the file's scenes is on record, with these slots in place of its addresses.
pub spec fn Ledger.knows(self, file: SceneFile, slots: [Slot], as_of: Stamp) -> Bool {
  slots.size == file.entries.size and every start in 0..file.entries.size {
    if file.begins_scene(start) {
      any version in @versions { version.records(file, start, slots, as_of) }
    }
  }
}

pub spec fn has_addresses(file: SceneFile, slots: [Slot]) -> Bool {
  slots.size == file.entries.size
    and every at, slot in slots { slot.address == file.entries[at].ip }
}

// Returns the address that each entry had when its scene was saved, if that's known.
pub fn Ledger.originals(self, file: SceneFile, path: Str) -> List<Ip?> {
  claim result.size == file.entries.size
  claim every start in 0..file.entries.size {
    if file.begins_scene(start) {
      result[start..file.scene_end(start)] == @scene_originals(Reading(file, start), path)
    }
  }

  claim every start in 0..file.entries.size {
    if file.begins_scene(start) {
      every version in @versions {
        version.allows(file, start, result[start..file.scene_end(start)])
      }
    }
  }

  var originals = List<Ip?>()
  while originals.size < file.entries.size {
    invariant originals.size == file.entries.size or file.begins_scene(originals.size)
    invariant every start in 0..originals.size {
      if file.begins_scene(start) {
        file.scene_end(start) <= originals.size
          and originals[start..file.scene_end(start)]
            == @scene_originals(Reading(file, start), path)
      }
    }

    invariant every start in 0..originals.size {
      if file.begins_scene(start) {
        every version in @versions {
          version.allows(file, start, originals[start..file.scene_end(start)])
        }
      }
    }

    next = originals.size
    scene = Reading(file, next)
    found = @scene_originals(scene, path)
    prove scene.settings == hash_settings(settings_of(file, next))
    prove every version in @versions { version.allows(file, next, found) }
    originals.append(found)
  }

  originals
}

// The two files have the same scenes and settings, whatever their addresses.
pub spec fn differ_only_in_addresses(file: SceneFile, other: SceneFile) -> Bool {
  file.scenes == other.scenes
    and file.entries.size == other.entries.size
    and every at, entry in file.entries {
      entry.scene == other.entries[at].scene and entry.settings == other.entries[at].settings
    }
}

// However much has been added to the ledger since, and wherever the file now is, an entry leads
// back to the original that was recorded for it, or to none.
pub proof fn a_record_is_never_contradicted(
  ledger: Ledger,
  file: SceneFile,
  slots: [Slot],
  as_of: Stamp,
  later: Ledger,
  again: SceneFile,
  path: Str,
  at: Size,
) {
  require ledger.knows(file, slots, as_of), ledger.versions.is_prefix_of(later.versions)
  require differ_only_in_addresses(file, again), has_addresses(again, slots), at < slots.size
  claim later.originals(again, path)[at] is none
    or later.originals(again, path)[at] == slots[at].original

  start = scene_start(file, at)
  end = file.scene_end(start)
  prove again.begins_scene(start) and again.scene_end(start) == end
  prove any version in ledger.versions { version.records(file, start, slots, as_of) }
  prove any version in later.versions { version.records(file, start, slots, as_of) }
  prove every version in later.versions {
    if version.records(file, start, slots, as_of) { version.is_of(again, start) }
  }
}

// The position of the first entry in this entry's scene.
spec fn scene_start(file: SceneFile, at: Size) -> Size {
  require at < file.entries.size
  claim result <= at and file.begins_scene(result)
  claim every between in result..at + 1 { file.entries[between].scene == file.entries[at].scene }

  if file.begins_scene(at) { at } else { scene_start(file, at - 1) }
}

fn Ledger.scene_originals(self, scene: Reading, path: Str) -> List<Ip?> {
  claim result.size == scene.addresses.size

  // A scene that's on record never gets an original that any of its records would dispute.
  claim every version in @versions {
    if version.is_twin_of(scene) and version.saved == scene.saved {
      every at, original in result { original is none or original == version.slots[at].original }
    }
  }

  // An edited scene, which has no twin, is never trusted for an address that a repair wrote after
  // its date, once a run on this file has seen that repair's listing.
  claim if @last_runs.get(path) is some(last_run)
      and @versions.all(
        version => version.name != scene.name
          or version.settings != scene.settings
          or version.slots.map(slot => slot.address) != scene.addresses
      ) {
    every version in @versions {
      if (if scene.saved is some(saved) { saved.latest() < version.as_of.earliest() })
          and version.as_of.earliest() <= last_run.earliest() {
        every slot in version.slots {
          if slot.is_written {
            every original in result { original is none or original != slot.address }
          }
        }
      }
    }
  }

  // With an empty ledger, it's taken as it's written.
  claim if @versions.is_empty() and @last_runs.is_empty() { result == scene.addresses }

  matches = @versions.filter(version => version.is_twin_of(scene) and version.saved == scene.saved)
  if matches.is_empty() { return @unmatched_originals(scene, path) }
  List.filled_by(scene.addresses.size, at => agreed_original(matches, at))
}

// For a scene that's new, or has been edited.
fn Ledger.unmatched_originals(self, scene: Reading, path: Str) -> List<Ip?> {
  // If a run has read this file since the scene's date, it would have met the scene as it was then.
  is_edited = @last_runs.get(path) is some(last_run) and scene.predates(last_run)
  if is_edited and scene.saved is not none and not @can_trace(scene) {
    return List.filled(scene.addresses.size, none)
  }

  // If it was renamed, it may have been any scene of its date that has its settings.
  earlier = @versions.filter(version => {
    version.saved == scene.saved
      and (version.name == scene.name or (is_edited and version.settings == scene.settings))
  })

  // A scene that was put right by hand may have kept some addresses by chance. So if its date is
  // moved to before that edit, none of them is known to be from then.
  if earlier.is_empty() and @versions.any(version => version.is_later_edit_of(scene)) {
    return List.filled(scene.addresses.size, none)
  }

  // If only its date can have been edited, nothing that came after its twin went into it.
  twin = @versions.find_last_where(version => version.is_twin_of(scene))
  candidates = if earlier.is_empty() and twin is some(at) {
    @versions[..at + 1]
  } else {
    @versions[..]
  }

  sources = candidates.filter(version => version.may_precede(scene, is_edited))
  List.filled_by(scene.addresses.size, at => {
    address = scene.addresses[at]
    is_original = earlier.all(version => version.has_at(at, address))
      and not sources.any(version => version.may_have_written(address))

    if is_original { address } else { none }
  })
}

// Whether some version differs from the scene in just one of its name, its date and its lines. If
// not, there's nothing to compare it with, to find an address that was moved by hand.
fn Ledger.can_trace(self, scene: Reading) -> Bool {
  @versions.any(version => {
    version.is_twin_of(scene)
      or (version.saved == scene.saved
        and (version.name == scene.name or version.has_lines_of(scene)))
  })
}

// Whether this version is from after the scene's date, and has an address of unknown origin.
fn Version.is_later_edit_of(self, scene: Reading) -> Bool {
  @name == scene.name
    and scene.saved is not none
    and scene.predates(@as_of)
    and @slots.any(slot => slot.address is not none and slot.original is none)
}

// Two scenes can come to read alike and mean different bulbs, and then neither's are known.
fn agreed_original(matches: [Version], at: Int) -> Ip? {
  original = matches[0].slots[at].original
  if matches.all(version => version.slots[at].original == original) { original } else { none }
}

// If an earlier version had another address in this position, someone may have changed it by hand.
fn Version.has_at(self, at: Int, address: Ip?) -> Bool {
  @slots.get(at) is some(slot) and slot.address == address
}

// Whether this version has the address anywhere that it's not known to have been from the start.
fn Version.may_have_written(self, address: Ip?) -> Bool {
  @slots.any(slot => slot.address == address and (slot.is_written or slot.original != address))
}

// Records the file's scenes as they are with these slots, one for each entry.
pub fn Ledger.remember(edit self, file: SceneFile, slots: [Slot], as_of: Stamp) {
  require slots.size == file.entries.size
  claim @knows(file, slots, as_of)
  claim (old @versions).is_prefix_of(@versions) and identical(@last_runs, old @last_runs)

  var start: Size = 0
  while start < file.entries.size {
    invariant start == file.entries.size or file.begins_scene(start)

    end = file.scene_end(start)
    Reading { name, saved, settings, .. } = Reading(file, start)
    @add(Version { name, saved, settings, slots: slots[start..end], as_of })
    start = end
  }
}

// Returns a turn that's after all those on record.
pub fn Ledger.next_turn(self) -> Size {
  (@replacements.map(replacement => replacement.turn).max() else 0) + 1
}

pub spec fn Ledger.has_run(self, path: Str, as_of: Stamp) -> Bool {
  @last_runs.get(path) is some(last_run) and last_run.earliest() >= as_of.earliest()
}

// No listing that the ledger knows of is surely from after this date.
pub spec fn Ledger.has_nothing_after(self, stamp: Stamp) -> Bool {
  (every version in @versions { version.as_of.earliest() <= stamp.latest() })
    and every _, last_run in @last_runs { last_run.earliest() <= stamp.latest() }
}

// Returns the date of the newest listing that any run had, if that's surely after this one.
pub fn Ledger.listing_after(self, stamp: Stamp) -> Stamp? {
  claim (result is none) == @has_nothing_after(stamp)

  dates = @versions.map(version => version.as_of) + @last_runs.values()
  newest = try dates.max_by(date => date.earliest())
  if newest.earliest() > stamp.latest() { newest } else { none }
}

// The date never goes back, though a listing's name may have lost its time of day.
pub fn Ledger.note_run(edit self, path: Str, as_of: Stamp) {
  claim identical(@versions, old @versions) and @has_run(path, as_of)
  claim every other: Text {
    if (old self).has_run(other, as_of) { @has_run(other, as_of) }
  }

  if @last_runs.get(path) is some(last_run) and last_run.earliest() >= as_of.earliest() { return }
  @last_runs[path] = as_of
}

// A version is never replaced, since some file may still hold it.
fn Ledger.add(edit self, take new: Version) {
  claim (old @versions).is_prefix_of(@versions) and identical(@last_runs, old @last_runs)
  claim any version in @versions { version.covers(new) }

  if not @versions.any(version => version.covers(new)) { @versions.push(new) }
}

// Whether this version says all that the new one does. A repair that writes an old version again is
// news, since the scene may later be given a date from between the two.
fn Version.covers(self, new: Version) -> Bool {
  @saved == new.saved
    and @name == new.name
    and @settings == new.settings
    and @slots.size == new.slots.size
    and every at, slot in new.slots {
      @slots[at].address == slot.address
        and @slots[at].original == slot.original
        and (not slot.is_written
          or (@slots[at].is_written and @as_of.earliest() >= new.as_of.earliest()))
    }
}
