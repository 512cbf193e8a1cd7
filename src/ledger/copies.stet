// Follows an answer to the other copies of its scene, and keeps it from scenes that only read the
// same.
part of ledger

fn Ledger.scene_slots(self, timeline: Timeline, scene: Reading, path: Str) -> List<Slot> {
  claim result.size == scene.addresses.size
  claim every at, slot in result {
    slot.address == scene.addresses[at]
      and (slot.original is none or slot.original == @scene_originals(scene, path)[at])
  }

  claim every version in @versions {
    if version.reads_as(scene) {
      every at, slot in result { version.slots[at].allows(slot) }
    }
  }

  claim every at, slot in result {
    slot.answer is none or any version in @versions {
      version.reads_as(scene) and version.slots[at].answer == slot.answer
    }
  }

  // With no answer on record, a scene is judged by its originals alone.
  claim if @versions.all(version => version.slots.all(slot => slot.answer is none)) {
    every at, slot in result { slot.original == @scene_originals(scene, path)[at] }
  }

  originals = @scene_originals(scene, path)
  matches = matches_among(@versions, scene)
  at_home = matches.filter(version => @last_had(path, version))

  // An answer needn't change an address, so an edit can make its scene read as it did before.
  overruled = if at_home.is_empty() { @answered_since(last_turn(matches), scene, path) } else { [] }

  // An answer holds in its own file, whatever some other scene that reads the same may mean.
  own = if at_home.is_empty() { matches[..] } else { at_home[..] }
  strays = @answered_strays(scene, path, own)

  List.filled_by(scene.addresses.size, at => {
    address = scene.addresses[at]
    answer = latest_answer(own, at)
    is_agreed = if answer is some(given) {
      own.all(version => @agrees(timeline, version.slots[at], scene.saved, given))
    } else {
      matches.all(version => version.slots[at].answer is none)
    }

    // A stray's later answer may have been for this very scene.
    slot = Slot { address, original: originals[at], answer }
    is_outdated = strays.any(stray => {
      stray.slots[at].answer is some(later)
        and own.any(version => later.turn > (version.slots[at].answer?.turn else 0))
        and not @agrees(timeline, slot, scene.saved, later)
    })

    if is_agreed and not overruled.has(address) and not is_outdated {
      slot
    } else {
      Slot { address, original: none }
    }
  })
}

fn latest_answer(versions: [Version], at: Int) -> Answer? {
  claim result is none or any version in versions { version.slots[at].answer == result }

  versions.max_by(version => version.slots[at].answer?.turn else 0)?.slots[at].answer
}

// Whether the slot means the answer's bulb, and will whichever replacements are cancelled.
fn Ledger.agrees(self, timeline: Timeline, slot: Slot, saved: Stamp?, answer: Answer) -> Bool {
  slot.answer == answer
    or (slot.bulb(timeline, [], saved) == answer.bulb
      and not @replacements.any(
        earlier => earlier.from == answer.bulb and earlier.turn <= answer.turn
      ))
}

// Whether the file had this scene at its last run, before or after any repairs.
fn Ledger.last_had(self, path: Str, scene: Version) -> Bool {
  positions = @last_scenes.get(path) else return false
  positions.any(at => @versions.get(at) is some(version) and version.is_kin_of(scene))
}

// Returns the addresses that were answered for after that turn, in any version that may have been
// edited into this scene. It's for a scene that wasn't in its file at the last run.
fn Ledger.answered_since(self, turn: Size, scene: Reading, path: Str) -> List<Ip?> {
  claim if @versions.all(version => version.slots.all(slot => slot.answer is none)) {
    result.is_empty()
  }

  is_known_file = @last_scenes.has(path)
  var addresses = List<Ip?>()
  for version in @versions {
    is_source = if version.saved == scene.saved {
      is_known_file or version.name == scene.name
    } else {
      is_known_file and version.name == scene.name and scene.predates(version.as_of)
    }

    if not is_source { continue }
    for slot in version.slots {
      if slot.answer is some(answer) and answer.turn > turn { addresses.push(slot.address) }
    }
  }

  addresses
}

// Returns the turn of the latest answer in these versions, or 0 if they have none.
fn last_turn(versions: [Version]) -> Size {
  versions.flat_map(version => version.slots.filter_map(slot => slot.answer?.turn)).max() else 0
}

// Returns the answered versions that may be copies of this scene, though they aren't kin to its
// `own`. An answer that's given where a scene is confused with another reaches no other copy.
fn Ledger.answered_strays(self, scene: Reading, path: Str, own: [Version]) -> List<Version> {
  lineages = @lineages_of(scene, path)
  @versions.filter(version => {
    version.outline() == scene.outline()
      and version.is_answered()
      and version.lineages.has_any(lineages)
      and not own.any(mine => mine.is_kin_of(version))
      and not @are_side_by_side(version, own)
  })
}

// Whether some file has this version beside those, which shows that it's another scene.
fn Ledger.are_side_by_side(self, version: Version, others: [Version]) -> Bool {
  @last_scenes.any(
    (path, _) => @last_had(path, version) and others.all(other => @last_had(path, other))
  )
}

// Returns the lineages of each of the file's scenes that has an entry.
pub fn Ledger.lineages(self, file: SceneFile, path: Str) -> List<Lineages> {
  file.scene_starts().map(start => @lineages_of(Reading(file, start), path))
}

// A scene is taken for the one that its file had at the last run, if it can be.
fn Ledger.lineages_of(self, scene: Reading, path: Str) -> Lineages {
  matches = matches_among(@versions, scene)
  if matches.is_empty() { return new_lineage(scene.addresses) }

  var lineages = Set<Text>()
  if @last_scenes.get(path) is some(positions) {
    for at in positions {
      if @versions.get(at) is some(had) and matches.any(version => version.is_kin_of(had)) {
        lineages.add_all(had.lineages)
      }
    }
  }

  if lineages.is_empty() { all_lineages(matches) } else { lineages }
}

fn new_lineage(addresses: [Ip?]) -> Lineages {
  Set.of([addresses.map(address => address.map(ip => "{ip}") else "?").join(" ")])
}

fn all_lineages(versions: [Version]) -> Lineages {
  Set.of(versions.flat_map(version => version.lineages.keys()))
}

// Gives the answers that are new in `now` to each version of their scenes, so that they replace the
// old ones for good. `was` is what `recall` returned for the file.
pub fn Ledger.revise(
  edit self,
  file: SceneFile,
  was: [Slot],
  now: [Slot],
  lineages: [Lineages],
  as_of: Stamp,
) {
  require was.size == file.entries.size, now.size == file.entries.size
  claim @keeps(old self) and identical(self, Ledger { ..old self, versions: @versions })
  claim if was == now { @versions == old @versions }

  if was == now { return }
  var scenes = List<(Version, List<Answer?>)>()
  for index, start in file.scene_starts() {
    answers = now[start..file.scene_end(start)].map(slot => slot.answer)
    scenes.push((Version(file, start, was, lineages[index], as_of), answers))
  }

  // If the file has a scene twice, an answer for just one of them makes that a scene of its own. So
  // does the first answer for a scene that has been confused with another, and any answer for one
  // that may be a copy of several.
  answered = scenes.filter(((scene, answers)) => {
    answers != scene.answers()
      and scene.lineages.size == 1
      and (scene.is_answered() or not @versions.any(version => version.is_confused_with(scene)))
      and scenes.all(((other, theirs)) => not other.is_kin_of(scene) or theirs == answers)
  })

  for edit version in @versions {
    (_, answers) = answered.first_where(((scene, _)) => {
      scene.is_kin_of(version) and scene.lineages == version.lineages
    }) else continue

    version.set_answers(answers)
  }
}

fn Version.set_answers(edit self, answers: [Answer?]) {
  claim @keeps(old self)

  for at, edit slot in @slots {
    if answers[at] is some(answer) { slot.answer = answer }
  }
}
