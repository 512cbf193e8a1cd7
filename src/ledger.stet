// Remembers each version of a scene that a run has read or written.
//
// A corrected scene keeps its saved date, but has addresses from later. Looking those up at that
// date would name the wrong bulbs, and undo a swap. So the ledger keeps the addresses that the
// scene had at first, and every run identifies bulbs from those, or from the user's answers.
part ledger/older, ledger/originals, ledger/specs, ledger/versions

import codec
import json { Json }
import sha256
import ./addresses { Hardware, Ip }
import ./answers { Answer, Replacement, follow }
import ./scenes { Entry, SceneFile }
import ./stamps { Stamp }
import ./timeline { Timeline }

pub data Slot {
  address: Ip?,
  original: Ip?,  // The entry's address when its scene was saved, or none if that's unknown.
  // The run that made this version put the address there, or was told which bulb it means.
  is_written: Bool = false,
  answer: Answer? = none,  // This outranks the original.
}

// Returns the bulb that the entry now means, if that's beyond doubt. `saved` is its scene's date.
pub fn Slot.bulb(
  self,
  timeline: Timeline,
  replacements: [Replacement],
  saved: Stamp?,
) -> Hardware? {
  if @answer is some(answer) { return follow(replacements, answer.bulb, answer.turn, saved) }
  follow(replacements, try timeline.identify(try @original, try saved), 0, saved)
}

pub data Version {
  name: Text,
  saved: Stamp?,
  settings: Text,  // A hash, which tells a swap of addresses from a swap of whole lines.
  slots: List<Slot>,
  as_of: Stamp,  // The newest listing when this version was first met, or was written.
  lineages: Lineages = Set(),
}

// Which scenes a version may be a copy of, among those of its name, date and settings. Each is
// known by the addresses that it was first met with. There are several once two have read the same.
pub type Lineages = Set<Text>

fn new_lineage(addresses: [Ip?]) -> Lineages {
  Set.of([addresses.map(address => address.map(ip => "{ip}") else "?").join(" ")])
}

fn all_lineages(versions: [Version]) -> Lineages {
  Set.of(versions.flat_map(version => version.lineages.keys()))
}

pub data Ledger {
  versions: List<Version> = [],
  // The newest listing when each scene file was last read or written, by the file's full path.
  last_runs: Map<Text, Stamp> = Map(),
  // The positions of the versions that each file had then. They tell an answered scene from
  // another that reads the same.
  last_scenes: Map<Text, List<Size>> = Map(),
  replacements: List<Replacement> = [],  // Those in force, in the order that they were given.
  // A hash of all that was written to each output, by its full path. The latest alone wouldn't do,
  // since a run can be stopped between saving the ledger and saving the file.
  outputs: Map<Text, Set<Text>> = Map(),
}

pub Ledger is Json { is_saved = true }

// Returns what's known of each entry: its address when its scene was saved, and any answer for it.
pub fn Ledger.recall(self, timeline: Timeline, file: SceneFile, path: Str) -> List<Slot> {
  claim has_addresses(file, result)
  claim every start in 0..file.entries.size {
    if file.begins_scene(start) {
      result[start..file.scene_end(start)] == @scene_slots(timeline, Reading(file, start), path)
    }
  }

  claim every start in 0..file.entries.size {
    if file.begins_scene(start) { @allows(file, start, result[start..file.scene_end(start)]) }
  }

  var slots = List<Slot>()
  while slots.size < file.entries.size {
    invariant slots.size == file.entries.size or file.begins_scene(slots.size)
    invariant every at, slot in slots { slot.address == file.entries[at].ip }
    invariant every start in 0..slots.size {
      if file.begins_scene(start) {
        file.scene_end(start) <= slots.size
          and slots[start..file.scene_end(start)]
            == @scene_slots(timeline, Reading(file, start), path)
      }
    }

    invariant every start in 0..slots.size {
      if file.begins_scene(start) { @allows(file, start, slots[start..file.scene_end(start)]) }
    }

    next = slots.size
    scene = Reading(file, next)
    found = @scene_slots(timeline, scene, path)
    prove scene.settings == hash_settings(settings_of(file, next))
    prove @allows(file, next, found)
    slots.append(found)
  }

  slots
}

fn Ledger.scene_slots(self, timeline: Timeline, scene: Reading, path: Str) -> List<Slot> {
  claim result.size == scene.addresses.size
  claim every at, slot in result {
    slot.address == scene.addresses[at]
      and (slot.original is none or slot.original == @scene_originals(scene, path)[at])
  }

  claim every version in @versions {
    if version.reads_as(scene) {
      every at, slot in result { version.slots[at].allows(slot) }
    }
  }

  claim every at, slot in result {
    slot.answer is none or any version in @versions {
      version.reads_as(scene) and version.slots[at].answer == slot.answer
    }
  }

  // With no answer on record, a scene is judged by its originals alone.
  claim if @versions.all(version => version.slots.all(slot => slot.answer is none)) {
    every at, slot in result { slot.original == @scene_originals(scene, path)[at] }
  }

  originals = @scene_originals(scene, path)
  matches = @versions.filter(version => version.reads_as(scene))
  at_home = matches.filter(version => @last_had(path, version))

  // An answer needn't change an address, so an edit can make its scene read as it did before.
  overruled = if at_home.is_empty() { @answered_since(last_turn(matches), scene, path) } else { [] }

  // An answer holds in its own file, whatever some other scene that reads the same may mean.
  own = if at_home.is_empty() { matches[..] } else { at_home[..] }
  strays = @answered_strays(scene, path, own)

  List.filled_by(scene.addresses.size, at => {
    address = scene.addresses[at]
    answer = latest_answer(own, at)
    is_agreed = if answer is some(given) {
      own.all(version => @agrees(timeline, version.slots[at], scene.saved, given))
    } else {
      matches.all(version => version.slots[at].answer is none)
    }

    // A stray's later answer may have been for this very scene.
    slot = Slot { address, original: originals[at], answer }
    is_outdated = strays.any(stray => {
      stray.slots[at].answer is some(later)
        and own.any(version => later.turn > (version.slots[at].answer?.turn else 0))
        and not @agrees(timeline, slot, scene.saved, later)
    })

    if is_agreed and not overruled.has(address) and not is_outdated {
      slot
    } else {
      Slot { address, original: none }
    }
  })
}

// Returns the answered versions that may be copies of this scene, though they aren't kin to its
// `own`. An answer that's given where a scene is confused with another reaches no other copy.
fn Ledger.answered_strays(self, scene: Reading, path: Str, own: [Version]) -> List<Version> {
  lineages = @lineages_of(scene, path)
  @versions.filter(version => {
    version.name == scene.name
      and version.saved == scene.saved
      and version.settings == scene.settings
      and version.slots.size == scene.addresses.size
      and version.slots.any(slot => slot.answer is not none)
      and version.lineages.has_any(lineages)
      and not own.any(mine => mine.is_kin_of(version))
      and not @are_side_by_side(version, own)
  })
}

// Whether some file has this version beside those, which shows that it's another scene.
fn Ledger.are_side_by_side(self, version: Version, others: [Version]) -> Bool {
  @last_scenes.any(
    (path, _) => @last_had(path, version) and others.all(other => @last_had(path, other))
  )
}

// A scene is taken for the one that its file had at the last run, if it can be.
fn Ledger.lineages_of(self, scene: Reading, path: Str) -> Lineages {
  matches = @versions.filter(version => version.reads_as(scene))
  if matches.is_empty() { return new_lineage(scene.addresses) }

  var lineages = Set<Text>()
  if @last_scenes.get(path) is some(positions) {
    for at in positions {
      if @versions.get(at) is some(had) and matches.any(version => version.is_kin_of(had)) {
        lineages.add_all(had.lineages)
      }
    }
  }

  if lineages.is_empty() { all_lineages(matches) } else { lineages }
}

// Returns the lineages of each of the file's scenes that has an entry.
pub fn Ledger.lineages(self, file: SceneFile, path: Str) -> List<Lineages> {
  var lineages = List<Lineages>(), start: Size = 0
  while start < file.entries.size {
    lineages.push(@lineages_of(Reading(file, start), path))
    start = file.scene_end(start)
  }

  lineages
}

fn latest_answer(versions: [Version], at: Int) -> Answer? {
  claim result is none or any version in versions { version.slots[at].answer == result }

  versions.max_by(version => version.slots[at].answer?.turn else 0)?.slots[at].answer
}

// Whether the slot means the answer's bulb, and will whichever replacements are cancelled.
fn Ledger.agrees(self, timeline: Timeline, slot: Slot, saved: Stamp?, answer: Answer) -> Bool {
  slot.answer == answer
    or (slot.bulb(timeline, [], saved) == answer.bulb
      and not @replacements.any(
        earlier => earlier.from == answer.bulb and earlier.turn <= answer.turn
      ))
}

// Whether the file had this scene at its last run, before or after any repairs.
fn Ledger.last_had(self, path: Str, scene: Version) -> Bool {
  positions = @last_scenes.get(path) else return false
  positions.any(at => @versions.get(at) is some(version) and version.is_kin_of(scene))
}

// Returns the addresses that were answered for after that turn, in any version that may have been
// edited into this scene. It's for a scene that wasn't in its file at the last run.
fn Ledger.answered_since(self, turn: Size, scene: Reading, path: Str) -> List<Ip?> {
  claim if @versions.all(version => version.slots.all(slot => slot.answer is none)) {
    result.is_empty()
  }

  is_known_file = @last_scenes.has(path)
  var addresses = List<Ip?>()
  for version in @versions {
    is_source = if version.saved == scene.saved {
      is_known_file or version.name == scene.name
    } else {
      is_known_file and version.name == scene.name and scene.predates(version.as_of)
    }

    if not is_source { continue }
    for slot in version.slots {
      if slot.answer is some(answer) and answer.turn > turn { addresses.push(slot.address) }
    }
  }

  addresses
}

// Returns the turn of the latest answer in these versions, or 0 if they have none.
fn last_turn(versions: [Version]) -> Size {
  versions.flat_map(version => version.slots.filter_map(slot => slot.answer?.turn)).max() else 0
}

// Records the file's scenes as they are with these slots, one for each entry, and these lineages,
// one for each scene. Returns the positions of their versions.
pub fn Ledger.remember(
  edit self,
  file: SceneFile,
  slots: [Slot],
  lineages: [Lineages],
  as_of: Stamp,
) -> List<Size> {
  require slots.size == file.entries.size
  claim @knows(file, slots, as_of)
  claim (old @versions).is_prefix_of(@versions)
    and identical(self, Ledger { ..old self, versions: @versions })

  var positions = List<Size>(), start: Size = 0
  while start < file.entries.size {
    invariant start == file.entries.size or file.begins_scene(start)

    version = Version { ..Version(file, start, slots, as_of), lineages: lineages[positions.size] }
    positions.push(@add(version))
    start = file.scene_end(start)
  }

  positions
}

// Gives the answers that are new in `now` to each version of their scenes, so that they replace the
// old ones for good. `was` is what `recall` returned for the file.
pub fn Ledger.revise(
  edit self,
  file: SceneFile,
  was: [Slot],
  now: [Slot],
  lineages: [Lineages],
  as_of: Stamp,
) {
  require was.size == file.entries.size, now.size == file.entries.size
  claim @keeps(old self) and identical(self, Ledger { ..old self, versions: @versions })
  claim if was == now { @versions == old @versions }

  if was == now { return }
  var scenes = List<(Version, List<Answer?>)>(), start: Size = 0
  while start < file.entries.size {
    end = file.scene_end(start)
    scene = Version { ..Version(file, start, was, as_of), lineages: lineages[scenes.size] }
    scenes.push((scene, now[start..end].map(slot => slot.answer)))
    start = end
  }

  // If the file has a scene twice, an answer for just one of them makes that a scene of its own. So
  // does the first answer for a scene that has been confused with another, and any answer for one
  // that may be a copy of several.
  answered = scenes.filter(((scene, answers)) => {
    answers != scene.answers()
      and scene.lineages.size == 1
      and (scene.slots.any(slot => slot.answer is not none)
        or not @versions.any(version => version.is_confused_with(scene)))
      and scenes.all(((other, theirs)) => not other.is_kin_of(scene) or theirs == answers)
  })

  for edit version in @versions {
    (_, answers) = answered.first_where(((scene, _)) => {
      scene.is_kin_of(version) and scene.lineages == version.lineages
    }) else continue

    version.set_answers(answers)
  }
}

fn Version.set_answers(edit self, answers: [Answer?]) {
  claim @keeps(old self)

  for at, edit slot in @slots {
    if answers[at] is some(answer) { slot.answer = answer }
  }
}

// Returns a turn that's after all those on record.
pub fn Ledger.next_turn(self) -> Size {
  claim every replacement in @replacements { replacement.turn < result }

  max(last_turn(@versions), @replacements.map(replacement => replacement.turn).max() else 0) + 1
}

// Returns the date of the newest listing that any run had, if that's surely after this one.
pub fn Ledger.listing_after(self, stamp: Stamp) -> Stamp? {
  claim (result is none) == @has_nothing_after(stamp)

  dates = @versions.map(version => version.as_of) + @last_runs.values()
  newest = try dates.max_by(date => date.earliest())
  if newest.earliest() > stamp.latest() { newest } else { none }
}

// The date never goes back, though a listing's name may have lost its time of day.
pub fn Ledger.note_run(edit self, path: Str, as_of: Stamp) {
  claim identical(@versions, old @versions) and @has_run(path, as_of)
  claim every other: Text {
    if (old self).has_run(other, as_of) { @has_run(other, as_of) }
  }

  if @last_runs.get(path) is some(last_run) and last_run.earliest() >= as_of.earliest() { return }
  @last_runs[path] = as_of
}

// Notes that a run wrote the scenes that it had read from `source`, once corrected, to `path`.
pub fn Ledger.note_output(edit self, source: Str, path: Str, as_of: Stamp) {
  claim identical(@versions, old @versions) and @replacements == old @replacements

  @note_run(path, as_of)
  scenes = @last_scenes.get(source) else panic("the run has been planned")
  @last_scenes[path] = scenes
}

fn hash_output(contents: [u8]) -> Text { codec.hex(sha256.sha256(contents)) }

pub fn Ledger.note_written(edit self, path: Str, contents: [u8]) {
  claim identical(self, Ledger { ..old self, outputs: @outputs })

  @outputs.get_or_insert(path, Set()).add(hash_output(contents))
}

// Whether some run wrote just these bytes to that path.
pub fn Ledger.wrote(self, path: Str, contents: [u8]) -> Bool {
  @outputs.get(path) is some(hashes) and hashes.has(hash_output(contents))
}

// A version is never dropped, since some file may still hold it. Returns its position.
fn Ledger.add(edit self, take new: Version) -> Size {
  claim (old @versions).is_prefix_of(@versions)
    and identical(self, Ledger { ..old self, versions: @versions })
  claim any version in @versions { version.covers(new) }

  if @versions.find_where(version => version.covers(new)) is some(at) { return at }
  @versions.push(new)
  @versions.size - 1
}

// Whether this version says all that the new one does. A repair that writes an old version again is
// news, since the scene may later be given a date from between the two.
fn Version.covers(self, new: Version) -> Bool {
  @saved == new.saved
    and @name == new.name
    and @settings == new.settings
    and @lineages == new.lineages
    and @slots.size == new.slots.size
    and every at, slot in new.slots {
      @slots[at].address == slot.address
        and @slots[at].original == slot.original
        and @slots[at].answer == slot.answer
        and (not slot.is_written
          or (@slots[at].is_written and @as_of.earliest() >= new.as_of.earliest()))
    }
}
