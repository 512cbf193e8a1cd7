// Remembers each version of a scene that a run has read or written.
//
// A corrected scene keeps its saved date, but has addresses from later. Looking those up at that
// date would name the wrong bulbs, and undo a swap. So the ledger keeps the addresses that the
// scene had at first, and every run identifies bulbs from those, or from the user's answers.
part ledger/copies, ledger/older, ledger/originals, ledger/specs, ledger/versions

import codec
import json { Json }
import sha256
import ./addresses { Hardware, Ip }
import ./answers { Answer, Replacement, follow }
import ./scenes { Entry, SceneFile }
import ./stamps { Stamp }
import ./timeline { Timeline }

pub data Slot {
  address: Ip?,
  original: Ip?,  // The entry's address when its scene was saved, or none if that's unknown.
  // The run that made this version put the address there, or was told which bulb it means.
  is_written: Bool = false,
  answer: Answer? = none,  // This outranks the original.
}

// Returns the bulb that the entry now means, if that's beyond doubt. `saved` is its scene's date.
pub fn Slot.bulb(
  self,
  timeline: Timeline,
  replacements: [Replacement],
  saved: Stamp?,
) -> Hardware? {
  if @answer is some(answer) { return follow(replacements, answer.bulb, answer.turn, saved) }
  follow(replacements, try timeline.identify(try @original, try saved), 0, saved)
}

pub data Version {
  name: Text,
  saved: Stamp?,
  settings: Text,  // A hash, which tells a swap of addresses from a swap of whole lines.
  slots: List<Slot>,
  as_of: Stamp,  // The newest listing when this version was first met, or was written.
  lineages: Lineages = Set(),
}

// Which scenes a version may be a copy of, among those of its name, date and settings. Each is
// known by the addresses that it was first met with. There are several once two have read the same.
pub type Lineages = Set<Text>

pub data Ledger {
  versions: List<Version> = [],
  // The newest listing when each scene file was last read or written, by the file's full path.
  last_runs: Map<Text, Stamp> = Map(),
  // The positions of the versions that each file had then. They tell an answered scene from
  // another that reads the same.
  last_scenes: Map<Text, List<Size>> = Map(),
  replacements: List<Replacement> = [],  // Those in force, in the order that they were given.
  // A hash of all that was written to each output, by its full path. The latest alone wouldn't do,
  // since a run can be stopped between saving the ledger and saving the file.
  outputs: Map<Text, Set<Text>> = Map(),
}

pub Ledger is Json { is_saved = true }

// Returns what's known of each entry: its address when its scene was saved, and any answer for it.
pub fn Ledger.recall(self, timeline: Timeline, file: SceneFile, path: Str) -> List<Slot> {
  claim has_addresses(file, result)
  claim every start in 0..file.entries.size {
    if file.begins_scene(start) {
      result[start..file.scene_end(start)] == @scene_slots(timeline, Reading(file, start), path)
    }
  }

  claim every start in 0..file.entries.size {
    if file.begins_scene(start) { @allows(file, start, result[start..file.scene_end(start)]) }
  }

  var slots = List<Slot>()
  while slots.size < file.entries.size {
    invariant slots.size == file.entries.size or file.begins_scene(slots.size)
    invariant every at, slot in slots { slot.address == file.entries[at].ip }
    invariant every start in 0..slots.size {
      if file.begins_scene(start) {
        file.scene_end(start) <= slots.size
          and slots[start..file.scene_end(start)]
            == @scene_slots(timeline, Reading(file, start), path)
      }
    }

    invariant every start in 0..slots.size {
      if file.begins_scene(start) { @allows(file, start, slots[start..file.scene_end(start)]) }
    }

    next = slots.size
    scene = Reading(file, next)
    found = @scene_slots(timeline, scene, path)
    prove scene.settings == hash_settings(settings_of(file, next))
    prove @allows(file, next, found)
    slots.append(found)
  }

  slots
}

// Records the file's scenes as they are with these slots, one for each entry, and these lineages,
// one for each scene. Returns the positions of their versions.
pub fn Ledger.remember(
  edit self,
  file: SceneFile,
  slots: [Slot],
  lineages: [Lineages],
  as_of: Stamp,
) -> List<Size> {
  require slots.size == file.entries.size
  claim @knows(file, slots, as_of)
  claim (old @versions).is_prefix_of(@versions)
    and identical(self, Ledger { ..old self, versions: @versions })

  var positions = List<Size>(), start: Size = 0
  while start < file.entries.size {
    invariant start == file.entries.size or file.begins_scene(start)

    version = Version { ..Version(file, start, slots, as_of), lineages: lineages[positions.size] }
    positions.push(@add(version))
    start = file.scene_end(start)
  }

  positions
}

// Returns a turn that's after all those on record.
pub fn Ledger.next_turn(self) -> Size {
  claim every replacement in @replacements { replacement.turn < result }

  max(last_turn(@versions), @replacements.map(replacement => replacement.turn).max() else 0) + 1
}

// Returns the date of the newest listing that any run had, if that's surely after this one.
pub fn Ledger.listing_after(self, stamp: Stamp) -> Stamp? {
  claim (result is none) == @has_nothing_after(stamp)

  dates = @versions.map(version => version.as_of) + @last_runs.values()
  newest = try dates.max_by(date => date.earliest())
  if newest.earliest() > stamp.latest() { newest } else { none }
}

// The date never goes back, though a listing's name may have lost its time of day.
pub fn Ledger.note_run(edit self, path: Str, as_of: Stamp) {
  claim identical(@versions, old @versions) and @has_run(path, as_of)
  claim every other: Text {
    if (old self).has_run(other, as_of) { @has_run(other, as_of) }
  }

  if @last_runs.get(path) is some(last_run) and last_run.earliest() >= as_of.earliest() { return }
  @last_runs[path] = as_of
}

// Notes that a run wrote the scenes that it had read from `source`, once corrected, to `path`.
pub fn Ledger.note_output(edit self, source: Str, path: Str, as_of: Stamp) {
  claim identical(@versions, old @versions) and @replacements == old @replacements

  @note_run(path, as_of)
  scenes = @last_scenes.get(source) else panic("the run has been planned")
  @last_scenes[path] = scenes
}

fn hash_output(contents: [u8]) -> Text { codec.hex(sha256.sha256(contents)) }

pub fn Ledger.note_written(edit self, path: Str, contents: [u8]) {
  claim identical(self, Ledger { ..old self, outputs: @outputs })

  @outputs.get_or_insert(path, Set()).add(hash_output(contents))
}

// Whether some run wrote just these bytes to that path.
pub fn Ledger.wrote(self, path: Str, contents: [u8]) -> Bool {
  @outputs.get(path) is some(hashes) and hashes.has(hash_output(contents))
}

// A version is never dropped, since some file may still hold it. Returns its position.
fn Ledger.add(edit self, take new: Version) -> Size {
  claim (old @versions).is_prefix_of(@versions)
    and identical(self, Ledger { ..old self, versions: @versions })
  claim any version in @versions { version.covers(new) }

  if @versions.find_where(version => version.covers(new)) is some(at) { return at }
  @versions.push(new)
  @versions.size - 1
}

// Whether this version says all that the new one does. A repair that writes an old version again is
// news, since the scene may later be given a date from between the two.
fn Version.covers(self, new: Version) -> Bool {
  @saved == new.saved
    and @name == new.name
    and @settings == new.settings
    and @lineages == new.lineages
    and @slots.size == new.slots.size
    and every at, slot in new.slots {
      @slots[at].address == slot.address
        and @slots[at].original == slot.original
        and @slots[at].answer == slot.answer
        and (not slot.is_written
          or (@slots[at].is_written and @as_of.earliest() >= new.as_of.earliest()))
    }
}
