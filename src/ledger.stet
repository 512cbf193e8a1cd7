// Remembers each version of a scene that a run has read or written.
//
// A corrected scene keeps its saved date, but has addresses from later. Looking those up at that
// date would name the wrong bulbs, and undo a swap. So the ledger keeps the addresses that the
// scene had at first, and every run identifies bulbs from those, or from the user's answers.
//
// A `Version` is a scene on record, and a `Reading` is one as a file has it now. A scene's outline
// is its name, date, settings and number of entries. These words say how a version stands to a
// scene:
//
//   twin      It has the scene's name, settings and addresses, but perhaps another date.
//   match     It's a twin with the scene's date too, so it reads just the same.
//   kin       It's the same scene, before or after any repairs: it has the same outline, and each
//             entry has the same answer, or else the same original. Its addresses may differ.
//   confused  It's a match, and isn't kin, so the two read the same and may mean different bulbs.
//   own       It's a match that the scene is taken for. Those are the ones that are kin to what the
//             scene's file had at its last run, or every match if none is.
//   lineage   This is a mark that a scene gets when it's first met, and that its copies keep.
//             Unlike kinship, it outlasts an answer that reached only some of them.
//   stray     It has the scene's outline, a lineage in common and an answer, but isn't kin to the
//             scene's own versions. So its answer may have been meant for this scene too.
part ledger/versions   // Compares versions and readings.
part ledger/originals  // Judges which addresses are as they were saved, above all after an edit.
part ledger/copies     // Follows answers across the copies of a scene.
part ledger/runs       // Records a run.
part ledger/outputs    // Knows which files a run wrote.
part ledger/older      // Makes use of an older program's ledger.
part ledger/specs      // Has the terms of the claims.

import codec
import json { Json }
import sha256
import ./addresses { Hardware, Ip }
import ./answers { Answer, Given, Replacement, follow }
import ./scenes { Entry, SceneFile }
import ./stamps { Stamp }
import ./timeline { Doubt, Timeline }

pub data Slot {
  address: Ip?,
  original: Ip?,  // The entry's address when its scene was saved, or none if that's unknown.
  // The run that made this version put the address there, or was told which bulb it means.
  is_written: Bool = false,
  answer: Answer? = none,  // This outranks the original.
}

// The bulb that an entry now means, or why that's in doubt.
pub type Meaning =
  | bulb(Hardware)
  | undated
  | no_original
  | unidentified(original: Ip, saved: Stamp, Doubt)

// `saved` is the date of the entry's scene.
pub fn Slot.meaning(
  self,
  timeline: Timeline,
  replacements: [Replacement],
  saved: Stamp?,
) -> Meaning {
  if @answer is some(answer) {
    return :bulb(follow(replacements, answer.bulb, answer.turn, saved))
  }

  when = saved else return :undated
  original = @original else return :no_original
  match timeline.identify(original, when) {
    :sure(bulb) => :bulb(follow(replacements, bulb, 0, saved))
    :doubtful(doubt) => :unidentified(original, when, doubt)
  }
}

pub data Version {
  name: Text,
  saved: Stamp?,
  settings: Text,  // A hash, which tells a swap of addresses from a swap of whole lines.
  slots: List<Slot>,
  as_of: Stamp,  // The newest listing when this version was first met, or was written.
  lineages: Lineages = Set(),
}

// Which scenes a version may be a copy of, among those of its name, date and settings. Each is
// known by the addresses that it was first met with. There are several once two have read the same.
pub type Lineages = Set<Text>

pub data Ledger {
  versions: List<Version> = [],
  // The newest listing when each scene file was last read or written, by the file's full path.
  last_runs: Map<Text, Stamp> = Map(),
  // The positions of the versions that each file had then. They tell an answered scene from
  // another that reads the same.
  last_scenes: Map<Text, List<Size>> = Map(),
  replacements: List<Replacement> = [],  // Those in force, in the order that they were given.
  // A hash of all that was written to each output, by its full path. The latest alone wouldn't do,
  // since a run can be stopped between saving the ledger and saving the file.
  outputs: Map<Text, Set<Text>> = Map(),
}

pub Ledger is Json { is_saved = true }

// Returns what's known of each entry: its address when its scene was saved, and any answer for it.
pub fn Ledger.recall(self, timeline: Timeline, file: SceneFile, path: Str) -> List<Slot> {
  claim has_addresses(file, result)
  claim every start in 0..file.entries.size {
    if file.begins_scene(start) {
      result[start..file.scene_end(start)] == @scene_slots(timeline, Reading(file, start), path)
    }
  }

  claim every start in 0..file.entries.size {
    if file.begins_scene(start) { @allows(file, start, result[start..file.scene_end(start)]) }
  }

  var slots = List<Slot>()
  starts = file.scene_starts()
  for index, next in starts {
    invariant slots.size == (starts.get(index) else file.entries.size)
    invariant every at, slot in slots { slot.address == file.entries[at].ip }
    invariant every start in 0..slots.size {
      if file.begins_scene(start) {
        file.scene_end(start) <= slots.size
          and slots[start..file.scene_end(start)]
            == @scene_slots(timeline, Reading(file, start), path)
      }
    }

    invariant every start in 0..slots.size {
      if file.begins_scene(start) { @allows(file, start, slots[start..file.scene_end(start)]) }
    }

    scene = Reading(file, next)
    found = @scene_slots(timeline, scene, path)
    prove scene.settings == hash_settings(settings_of(file, next))
    prove @allows(file, next, found)
    slots.append(found)
  }

  slots
}

// Does that for one scene. An entry whose answers are in doubt gets neither.
fn Ledger.scene_slots(self, timeline: Timeline, scene: Reading, path: Str) -> List<Slot> {
  claim result.size == scene.addresses.size
  claim every at, slot in result {
    slot.address == scene.addresses[at]
      and (slot.original is none or slot.original == @scene_originals(scene, path)[at])
  }

  claim every version in @versions {
    if version.reads_as(scene) {
      every at, slot in result { version.slots[at].allows(slot) }
    }
  }

  claim every at, slot in result {
    slot.answer is none or any version in @versions {
      version.reads_as(scene) and version.slots[at].answer == slot.answer
    }
  }

  // With no answer on record, a scene is judged by its originals alone.
  claim if @versions.all(version => version.slots.all(slot => slot.answer is none)) {
    every at, slot in result { slot.original == @scene_originals(scene, path)[at] }
  }

  originals = @scene_originals(scene, path)
  copies = @copies_of(scene, path)
  List.filled_by(scene.addresses.size, at => {
    address = scene.addresses[at]
    slot = Slot { address, original: originals[at], answer: latest_answer(copies.own, at) }
    is_doubtful = @is_disputed(timeline, copies, at, slot)
      or @is_outdated(timeline, copies, at, slot)
      or copies.overruled.has(address)

    if is_doubtful { Slot { address, original: none } } else { slot }
  })
}
