// The terms that the claims about the ledger are stated in, and the proof that a record is never
// contradicted. These mustn't call the comparisons in versions.stet, which they check.
part of ledger

spec fn settings_of(file: SceneFile, start: Int) -> [List<u8>] {
  if not (0 <= start < file.entries.size) { return [] }
  file.entries[start..file.scene_end(start)].map(entry => entry.settings)
}

// The position of the first entry in this entry's scene.
spec fn scene_start(file: SceneFile, at: Size) -> Size {
  require at < file.entries.size
  claim result <= at and file.begins_scene(result)
  claim every between in result..at + 1 { file.entries[between].scene == file.entries[at].scene }

  if file.begins_scene(at) { at } else { scene_start(file, at - 1) }
}

pub spec fn has_addresses(file: SceneFile, slots: [Slot]) -> Bool {
  slots.size == file.entries.size
    and every at, slot in slots { slot.address == file.entries[at].ip }
}

// The two files have the same scenes and settings, whatever their addresses.
pub spec fn differ_only_in_addresses(file: SceneFile, other: SceneFile) -> Bool {
  file.scenes == other.scenes
    and file.entries.size == other.entries.size
    and every at, entry in file.entries {
      entry.scene == other.entries[at].scene and entry.settings == other.entries[at].settings
    }
}

// The version has the name, the date and the settings of the scene that begins at `start`.
spec fn Version.is_of(self, file: SceneFile, start: Int) -> Bool {
  if not (0 <= start < file.entries.size) { return false }
  scene = file.scenes[file.entries[start].scene]
  @name == scene.name
    and @saved == scene.saved
    and @settings == hash_settings(settings_of(file, start))
    and @slots.size == file.scene_end(start) - start
}

// The version has the addresses of the scene that begins at `start` too, so it reads just the same.
pub spec fn Version.is_just(self, file: SceneFile, start: Int) -> Bool {
  @is_of(file, start) and every at, slot in @slots { slot.address == file.entries[start + at].ip }
}

// It also has that scene's part of the file's slots. If one of them was written, the version is
// from no earlier than `as_of`.
spec fn Version.records(self, file: SceneFile, start: Int, slots: [Slot], as_of: Stamp) -> Bool {
  @is_of(file, start) and slots.size == file.entries.size and every at, kept in @slots {
    kept.address == slots[start + at].address
      and kept.original == slots[start + at].original
      and kept.answer == slots[start + at].answer
      and if slots[start + at].is_written {
        kept.is_written and @as_of.earliest() >= as_of.earliest()
      }
  }
}

// Each of the file's scenes is on record, with these slots in place of its addresses.
pub spec fn Ledger.knows(self, file: SceneFile, slots: [Slot], as_of: Stamp) -> Bool {
  slots.size == file.entries.size and every start in 0..file.entries.size {
    if file.begins_scene(start) {
      any version in @versions { version.records(file, start, slots, as_of) }
    }
  }
}

// The recalled slot has the kept one's original or none, and doesn't go by it past an answer.
spec fn Slot.allows(self, recalled: Slot) -> Bool {
  recalled.original is none
    or (recalled.original == @original and (@answer is none or recalled.answer is not none))
}

// No version that reads just as the scene at `start` disputes these slots, and each of their
// answers comes from such a version.
spec fn Ledger.allows(self, file: SceneFile, start: Int, slots: [Slot]) -> Bool {
  (every version in @versions {
    if version.is_just(file, start) {
      slots.size == version.slots.size
        and every at, slot in slots { version.slots[at].allows(slot) }
    }
  })
    and every at, slot in slots {
      slot.answer is none or any version in @versions {
        version.is_just(file, start)
          and at < version.slots.size
          and version.slots[at].answer == slot.answer
      }
    }
}

// Some scene on record reads just as this entry's does, and has this answer in its place.
pub spec fn Ledger.has_answer(self, file: SceneFile, at: Size, answer: Answer) -> Bool {
  at < file.entries.size and any version in @versions {
    start = scene_start(file, at)
    version.is_just(file, start) and version.slots.get(at - start)?.answer == answer
  }
}

// It has every version that the earlier ledger had. Only their answers may have been given anew.
pub spec fn Ledger.keeps(self, earlier: Ledger) -> Bool {
  earlier.versions.size <= @versions.size
    and every at, version in earlier.versions { @versions[at].keeps(version) }
}

spec fn Version.keeps(self, earlier: Version) -> Bool {
  @name == earlier.name
    and @saved == earlier.saved
    and @settings == earlier.settings
    and @as_of == earlier.as_of
    and @slots.size == earlier.slots.size
    and every at, slot in earlier.slots {
      @slots[at].address == slot.address
        and @slots[at].original == slot.original
        and @slots[at].is_written == slot.is_written
        and (slot.answer is none or @slots[at].answer is not none)
    }
}

pub spec fn Ledger.has_run(self, path: Str, as_of: Stamp) -> Bool {
  @last_runs.get(path) is some(last_run) and last_run.earliest() >= as_of.earliest()
}

// No listing that the ledger knows of is surely from after this date.
pub spec fn Ledger.has_nothing_after(self, stamp: Stamp) -> Bool {
  (every version in @versions { version.as_of.earliest() <= stamp.latest() })
    and every _, last_run in @last_runs { last_run.earliest() <= stamp.latest() }
}

// However much has been added to the ledger since, and wherever the file now is, an entry leads
// back to the original that was recorded for it, or to none. If it was answered for, the listings
// never decide its bulb. Nor does any answer but one for a scene that reads just the same.
pub proof fn a_record_is_never_contradicted(
  timeline: Timeline,
  ledger: Ledger,
  file: SceneFile,
  slots: [Slot],
  as_of: Stamp,
  later: Ledger,
  again: SceneFile,
  path: Str,
  at: Size,
) {
  require ledger.knows(file, slots, as_of), later.keeps(ledger)
  require differ_only_in_addresses(file, again), has_addresses(again, slots), at < slots.size

  // The later run gets its slots, and doesn't run out of memory.
  require later.recall(timeline, again, path) returns _

  spec recalled = later.recall(timeline, again, path)[at]
  claim recalled.original is none or recalled.original == slots[at].original
  claim slots[at].answer is none or recalled.answer is not none or recalled.original is none
  claim if recalled.answer is some(answer) { later.has_answer(again, at, answer) }

  start = scene_start(file, at)
  end = file.scene_end(start)
  prove again.begins_scene(start) and again.scene_end(start) == end
  prove any version in ledger.versions { version.records(file, start, slots, as_of) }
  prove settings_of(again, start) == settings_of(file, start)
  prove any version in later.versions {
    version.is_just(again, start)
      and version.slots[at - start].original == slots[at].original
      and (slots[at].answer is none or version.slots[at - start].answer is not none)
  }

  prove if later.recall(timeline, again, path) returns found {
    found.size == slots.size
      and later.allows(again, start, found[start..end])
      and found[start..end][at - start] == found[at]
  }
}
