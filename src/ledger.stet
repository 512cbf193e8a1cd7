// Remembers each version of a scene that a run has read or written.
//
// A corrected scene keeps its saved date, but has addresses from later. Looking those up at that
// date would name the wrong bulbs, and undo a swap. So the ledger keeps the addresses that the
// scene had at first, and every run identifies bulbs from those.
import codec
import json { Json }
import sha256
import ./addresses { Ip }
import ./scenes { Entry, SceneFile }
import ./stamps { Stamp }

// `original` is the address that the entry had when its scene was saved, or none if that's unknown.
pub data Slot { address: Ip?, original: Ip? }

pub data Version {
  name: Text,
  saved: Stamp,
  settings: Text,  // A hash, which tells a swap of addresses from a swap of whole lines.
  slots: List<Slot>,
  as_of: Stamp,  // The newest listing when this version was first met.
}

pub data Ledger { versions: List<Version> = [] }

pub Ledger is Json { is_saved = true }

fn hash_settings(entries: [Entry]) -> Text {
  codec.hex(sha256.sha256(entries.flat_map(entry => concat([entry.settings, "\n"]))))
}

fn Version.reads_as(self, name: Str, settings: Str, addresses: [Ip?]) -> Bool {
  @name == name and @settings == settings and @slots.map(slot => slot.address) == addresses
}

// Whether a scene with this name and date could have been made by editing this version. A scene
// that's been saved again since the version was written makes a fresh start.
fn Version.may_precede(self, name: Str, saved: Stamp) -> Bool {
  @saved == saved or (@name == name and saved.latest() < @as_of.earliest())
}

// Returns the address that each entry had when its scene was saved, if that's known.
pub fn Ledger.originals(self, file: SceneFile) -> List<Ip?> {
  var originals = List<Ip?>()
  for entries in file.entries.chunks_by(entry => entry.scene) {
    scene = file.scenes[entries[0].scene]
    if scene.saved is some(saved) {
      originals.append(@scene_originals(scene.name, saved, entries))
    } else {
      originals.grow_by(entries.size, none)
    }
  }

  originals
}

fn Ledger.scene_originals(self, name: Str, saved: Stamp, entries: [Entry]) -> List<Ip?> {
  (settings, addresses) = (hash_settings(entries), entries.map(entry => entry.ip))
  relatives = @versions.filter(version => version.may_precede(name, saved))
  twins = relatives.filter(version => version.reads_as(name, settings, addresses))
  matches = twins.filter(twin => twin.saved == saved)
  if not matches.is_empty() {
    return List.filled_by(addresses.size, at => agreed_original(matches, at))
  }

  // The scene is new, or has been edited. If only its date was, it's clear what it was made from.
  sources = if twins.is_empty() { relatives } else { twins }
  earlier = sources.filter(version => version.name == name and version.saved == saved)
  List.filled_by(addresses.size, at => {
    is_original = earlier.all(version => version.has_at(at, addresses[at]))
      and not sources.any(version => version.may_have_written(addresses[at]))

    if is_original { addresses[at] } else { none }
  })
}

// Two scenes can come to read alike and mean different bulbs, and then neither's are known.
fn agreed_original(matches: [Version], at: Int) -> Ip? {
  original = matches[0].slots[at].original
  if matches.all(version => version.slots[at].original == original) { original } else { none }
}

// If an earlier version had another address in this position, someone may have changed it by hand.
fn Version.has_at(self, at: Int, address: Ip?) -> Bool {
  @slots.get(at) is some(slot) and slot.address == address
}

// Whether this version has the address anywhere that it's not known to have been from the start.
fn Version.may_have_written(self, address: Ip?) -> Bool {
  @slots.any(slot => slot.address == address and slot.original != address)
}

// Records the file's scenes as they are with these slots, one for each entry.
pub fn Ledger.remember(edit self, file: SceneFile, slots: [Slot], as_of: Stamp) {
  require slots.size == file.entries.size

  var done = 0
  for entries in file.entries.chunks_by(entry => entry.scene) {
    scene = file.scenes[entries[0].scene]
    if scene.saved is some(saved) {
      settings = hash_settings(entries)
      @add(Version {
        name: scene.name,
        saved,
        settings,
        slots: slots[done..done + entries.size],
        as_of,
      })
    }

    done += entries.size
  }
}

// A version is never replaced, since some file may still hold it.
fn Ledger.add(edit self, take new: Version) {
  is_known = @versions.any(version => {
    version.saved == new.saved
      and version.name == new.name
      and version.settings == new.settings
      and version.slots == new.slots
  })

  if not is_known { @versions.push(new) }
}
