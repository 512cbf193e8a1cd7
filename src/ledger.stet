// Remembers each version of a scene that a run has read or written.
//
// A corrected scene keeps its saved date, but has addresses from later. Looking those up at that
// date would name the wrong bulbs, and undo a swap. So the ledger keeps the addresses that the
// scene had at first, and every run identifies bulbs from those.
import codec
import json { Json }
import sha256
import ./addresses { Ip }
import ./scenes { Entry, SceneFile }
import ./stamps { Stamp }

pub data Slot {
  address: Ip?,
  original: Ip?,  // The entry's address when its scene was saved, or none if that's unknown.
  is_written: Bool = false,  // The repair that made this version put the address there.
}

pub data Version {
  name: Text,
  saved: Stamp?,
  settings: Text,  // A hash, which tells a swap of addresses from a swap of whole lines.
  slots: List<Slot>,
  as_of: Stamp,  // The newest listing when this version was first met, or was written.
}

pub data Ledger {
  versions: List<Version> = [],
  // The newest listing when each scene file was last read or written, by the file's full path.
  last_runs: Map<Text, Stamp> = Map(),
}

pub Ledger is Json { is_saved = true }

fn hash_settings(entries: [Entry]) -> Text {
  codec.hex(sha256.sha256(entries.flat_map(entry => concat([entry.settings, "\n"]))))
}

// A scene as a file has it now.
data Reading { name: Text, saved: Stamp?, settings: Text, addresses: List<Ip?> }

fn Reading.new(file: SceneFile, entries: [Entry]) -> Reading {
  scene = file.scenes[entries[0].scene]
  Reading {
    name: scene.name,
    saved: scene.saved,
    settings: hash_settings(entries),
    addresses: entries.map(entry => entry.ip),
  }
}

// A scene with no date may be from any time.
fn Reading.predates(self, stamp: Stamp) -> Bool {
  saved = @saved else return true
  saved.latest() < stamp.earliest()
}

fn Version.has_lines_of(self, scene: Reading) -> Bool {
  @settings == scene.settings and @slots.map(slot => slot.address) == scene.addresses
}

// Whether the scene is this version, but perhaps for its date.
fn Version.is_twin_of(self, scene: Reading) -> Bool { @name == scene.name and @has_lines_of(scene) }

// Whether the scene could have been made by editing this version. A scene that's been saved again
// since the version was written makes a fresh start.
fn Version.may_precede(self, scene: Reading, is_edited: Bool) -> Bool {
  @saved == scene.saved
    or (scene.predates(@as_of) and (is_edited or @name == scene.name or @has_lines_of(scene)))
}

// Returns the address that each entry had when its scene was saved, if that's known.
pub fn Ledger.originals(self, file: SceneFile, path: Str) -> List<Ip?> {
  file.entries
    .chunks_by(entry => entry.scene)
    .flat_map(entries => { @scene_originals(Reading(file, entries), path) })
}

fn Ledger.scene_originals(self, scene: Reading, path: Str) -> List<Ip?> {
  matches = @versions.filter(version => version.is_twin_of(scene) and version.saved == scene.saved)
  if matches.is_empty() { return @unmatched_originals(scene, path) }
  List.filled_by(scene.addresses.size, at => agreed_original(matches, at))
}

// For a scene that's new, or has been edited.
fn Ledger.unmatched_originals(self, scene: Reading, path: Str) -> List<Ip?> {
  // If a run has read this file since the scene's date, it would have met the scene as it was then.
  is_edited = @last_runs.get(path) is some(last_run) and scene.predates(last_run)
  if is_edited and scene.saved is not none and not @can_trace(scene) {
    return List.filled(scene.addresses.size, none)
  }

  // If it was renamed, it may have been any scene of its date that has its settings.
  earlier = @versions.filter(version => {
    version.saved == scene.saved
      and (version.name == scene.name or (is_edited and version.settings == scene.settings))
  })

  // If only its date can have been edited, nothing that came after its twin went into it.
  twin = @versions.find_last_where(version => version.is_twin_of(scene))
  candidates = if earlier.is_empty() and twin is some(at) {
    @versions[..at + 1]
  } else {
    @versions[..]
  }

  sources = candidates.filter(version => version.may_precede(scene, is_edited))
  List.filled_by(scene.addresses.size, at => {
    address = scene.addresses[at]
    is_original = earlier.all(version => version.has_at(at, address))
      and not sources.any(version => version.may_have_written(address))

    if is_original { address } else { none }
  })
}

// Whether some version differs from the scene in just one of its name, its date and its lines. If
// not, there's nothing to compare it with, to find an address that was moved by hand.
fn Ledger.can_trace(self, scene: Reading) -> Bool {
  @versions.any(version => {
    version.is_twin_of(scene)
      or (version.saved == scene.saved
        and (version.name == scene.name or version.has_lines_of(scene)))
  })
}

// Two scenes can come to read alike and mean different bulbs, and then neither's are known.
fn agreed_original(matches: [Version], at: Int) -> Ip? {
  original = matches[0].slots[at].original
  if matches.all(version => version.slots[at].original == original) { original } else { none }
}

// If an earlier version had another address in this position, someone may have changed it by hand.
fn Version.has_at(self, at: Int, address: Ip?) -> Bool {
  @slots.get(at) is some(slot) and slot.address == address
}

// Whether this version has the address anywhere that it's not known to have been from the start.
fn Version.may_have_written(self, address: Ip?) -> Bool {
  @slots.any(slot => slot.address == address and (slot.is_written or slot.original != address))
}

// Records the file's scenes as they are with these slots, one for each entry.
pub fn Ledger.remember(edit self, file: SceneFile, slots: [Slot], as_of: Stamp) {
  require slots.size == file.entries.size

  var done = 0
  for entries in file.entries.chunks_by(entry => entry.scene) {
    Reading { name, saved, settings, .. } = Reading(file, entries)
    @add(Version { name, saved, settings, slots: slots[done..done + entries.size], as_of })
    done += entries.size
  }
}

// The date never goes back, though the newest listing may have been deleted.
pub fn Ledger.note_run(edit self, path: Str, as_of: Stamp) {
  if @last_runs.get(path) is some(last_run) and last_run.earliest() >= as_of.earliest() { return }
  @last_runs[path] = as_of
}

// A version is never replaced, since some file may still hold it.
fn Ledger.add(edit self, take new: Version) {
  if not @versions.any(version => version.covers(new)) { @versions.push(new) }
}

// Whether this version says all that the new one does. A repair that writes an old version again is
// news, since the scene may later be given a date from between the two.
fn Version.covers(self, new: Version) -> Bool {
  @saved == new.saved
    and @name == new.name
    and @settings == new.settings
    and @slots.size == new.slots.size
    and every at, slot in new.slots {
      @slots[at].address == slot.address
        and @slots[at].original == slot.original
        and (not slot.is_written
          or (@slots[at].is_written and @as_of.earliest() >= new.as_of.earliest()))
    }
}
