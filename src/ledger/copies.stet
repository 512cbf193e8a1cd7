// Follows an answer to the other copies of its scene, and keeps it from scenes that only read the
// same.
part of ledger

// All that's on record of the answers that may be for a scene.
data Copies {
  matches: List<Version>,
  own: List<Version>,
  strays: List<Version>,
  overruled: List<Ip?>,  // Addresses with a later answer, in a scene that this may be an edit of.
}

fn Ledger.copies_of(self, scene: Reading, path: Str) -> Copies {
  matches = matches_among(@versions, scene)

  // An answer holds in its own file, whatever some other scene that reads the same may mean.
  var own = matches.filter(version => @last_had(path, version)), overruled = List<Ip?>()
  if own.is_empty() {
    own = matches

    // An answer needn't change an address, so an edit can make its scene read as it did before.
    overruled = @answered_since(last_turn(matches), scene, path)
  }

  strays = @strays(scene, @lineages_of(scene, matches, path), own)
  Copies { matches, own, strays, overruled }
}

fn latest_answer(versions: [Version], at: Int) -> Answer? {
  claim result is none or any version in versions { version.slots[at].answer == result }

  versions.max_by(version => version.slots[at].answer?.turn else 0)?.slots[at].answer
}

// Whether the scene's own versions differ over the answer that the slot in this position has. If it
// has none, an answer in any match disputes that.
fn Ledger.is_disputed(self, timeline: Timeline, copies: Copies, at: Int, slot: Slot) -> Bool {
  answer =
    slot.answer else return copies.matches.any(version => version.slots[at].answer is not none)

  copies.own.any(version => not @agrees(timeline, version.slots[at], version.saved, answer))
}

// Whether a stray has a later answer in this position, for another bulb than the slot means.
fn Ledger.is_outdated(self, timeline: Timeline, copies: Copies, at: Int, slot: Slot) -> Bool {
  copies.strays.any(stray => {
    stray.slots[at].answer is some(later)
      and copies.own.any(version => later.turn > (version.slots[at].answer?.turn else 0))
      and not @agrees(timeline, slot, stray.saved, later)
  })
}

// Whether the slot means the answer's bulb, and will whichever replacements are cancelled.
fn Ledger.agrees(self, timeline: Timeline, slot: Slot, saved: Stamp?, answer: Answer) -> Bool {
  slot.answer == answer
    or (slot.meaning(timeline, [], saved) == :bulb(answer.bulb)
      and not @replacements.any(
        earlier => earlier.from == answer.bulb and earlier.turn <= answer.turn
      ))
}

// Whether the file had this scene at its last run, before or after any repairs.
fn Ledger.last_had(self, path: Str, scene: Version) -> Bool {
  positions = @last_scenes.get(path) else return false
  positions.any(at => @versions.get(at) is some(version) and version.is_kin_of(scene))
}

// Returns the addresses that were answered for after that turn, in any version that may have been
// edited into this scene. It's for a scene that wasn't in its file at the last run.
fn Ledger.answered_since(self, turn: Size, scene: Reading, path: Str) -> List<Ip?> {
  claim if @versions.all(version => version.slots.all(slot => slot.answer is none)) {
    result.is_empty()
  }

  is_known_file = @last_scenes.has(path)
  var addresses = List<Ip?>()
  for version in @versions {
    is_source = if version.saved == scene.saved {
      is_known_file or version.name == scene.name
    } else {
      is_known_file and version.name == scene.name and scene.predates(version.as_of)
    }

    if not is_source { continue }
    for slot in version.slots {
      if slot.answer is some(answer) and answer.turn > turn { addresses.push(slot.address) }
    }
  }

  addresses
}

// Returns the turn of the latest answer in these versions, or 0 if they have none.
fn last_turn(versions: [Version]) -> Size {
  versions.flat_map(version => version.slots.filter_map(slot => slot.answer?.turn)).max() else 0
}

// A stray comes of an answer that's given where a scene is confused with another, since that
// reaches no other copy.
fn Ledger.strays(self, scene: Reading, lineages: Lineages, own: [Version]) -> List<Version> {
  @versions.filter(version => {
    version.outline() == scene.outline()
      and version.is_answered()
      and version.lineages.has_any(lineages)
      and not own.any(mine => mine.is_kin_of(version))
      and not @are_side_by_side(version, own)
  })
}

// Whether some file has this version beside those, which shows that it's another scene.
fn Ledger.are_side_by_side(self, version: Version, others: [Version]) -> Bool {
  @last_scenes.any(
    (path, _) => @last_had(path, version) and others.all(other => @last_had(path, other))
  )
}

// Returns the lineages of each of the file's scenes that has an entry.
fn Ledger.lineages(self, file: SceneFile, path: Str) -> List<Lineages> {
  file.scene_starts().map(start => {
    scene = Reading(file, start)
    @lineages_of(scene, matches_among(@versions, scene), path)
  })
}

// A scene is taken for the one that its file had at the last run, if it can be.
fn Ledger.lineages_of(self, scene: Reading, matches: [Version], path: Str) -> Lineages {
  if matches.is_empty() { return new_lineage(scene.addresses) }

  var lineages = Set<Text>()
  if @last_scenes.get(path) is some(positions) {
    for at in positions {
      if @versions.get(at) is some(had) and matches.any(version => version.is_kin_of(had)) {
        lineages.add_all(had.lineages)
      }
    }
  }

  if lineages.is_empty() { all_lineages(matches) } else { lineages }
}

fn new_lineage(addresses: [Ip?]) -> Lineages {
  Set.of([addresses.map(address => address.map(ip => "{ip}") else "?").join(" ")])
}

fn all_lineages(versions: [Version]) -> Lineages {
  Set.of(versions.flat_map(version => version.lineages.keys()))
}

// Gives the answers that are new in `now` to each version of their scenes, so that they replace the
// old ones for good. `was` is what `recall` returned for the file.
fn Ledger.revise(
  edit self,
  file: SceneFile,
  was: [Slot],
  now: [Slot],
  lineages: [Lineages],
  as_of: Stamp,
) {
  require was.size == file.entries.size, now.size == file.entries.size
  claim @keeps(old self) and identical(self, Ledger { ..old self, versions: @versions })
  claim if was == now { @versions == old @versions }

  if was == now { return }
  var revisions = List<Revision>()
  for index, start in file.scene_starts() {
    revisions.push(Revision {
      scene: Version(file, start, was, lineages[index], as_of),
      answers: now[start..file.scene_end(start)].map(slot => slot.answer),
    })
  }

  spreading = revisions.filter(revision => revision.is_news() and @can_spread(revision, revisions))
  for edit version in @versions {
    found = spreading.first_where(revision => revision.is_for(version)) else continue
    version.set_answers(found.answers)
  }
}

// A scene as it was recalled, and the answers that it has now.
data Revision { scene: Version, answers: List<Answer?> }

fn Revision.is_news(self) -> Bool { @answers != @scene.answers() }

fn Revision.is_for(self, version: Version) -> Bool {
  @scene.is_kin_of(version) and @scene.lineages == version.lineages
}

// Whether it's sure which copies the answers are for. If not, they make a scene of their own.
fn Ledger.can_spread(self, revision: Revision, whole_file: [Revision]) -> Bool {
  scene = revision.scene

  // It may be a copy of any of several scenes.
  if scene.lineages.size != 1 { return false }

  // This is the first answer for a scene that has been confused with another.
  if not scene.is_answered() and @versions.any(version => version.is_confused_with(scene)) {
    return false
  }

  // If the file has the scene twice, the answers may be for just one of them.
  whole_file.all(other => not other.scene.is_kin_of(scene) or other.answers == revision.answers)
}

fn Version.set_answers(edit self, answers: [Answer?]) {
  claim @keeps(old self)

  for at, edit slot in @slots {
    if answers[at] is some(answer) { slot.answer = answer }
  }
}
