// Adds each run to the ledger.
part of ledger

// Brings the replacements up to date with those that a run was given, and returns that run's turn.
pub fn Ledger.begin_turn(edit self, given: Given, as_of: Stamp) -> Size {
  turn = @next_turn()
  answers.update(edit @replacements, given, turn, as_of)
  turn
}

// Returns a turn that's after all those on record.
fn Ledger.next_turn(self) -> Size {
  claim every replacement in @replacements { replacement.turn < result }

  max(last_turn(@versions), @replacements.map(replacement => replacement.turn).max() else 0) + 1
}

// A run that's on record. `scenes` has the positions of the versions that it read.
pub type Run { scenes: List<Size>, as_of: Stamp }

// Records a run on the file at `path`. Its slots are given as `recall` returned them, then with the
// run's answers, and then as the run corrects them.
pub fn Ledger.record_run(
  edit self,
  file: SceneFile,
  path: Str,
  recalled: [Slot],
  answered: [Slot],
  corrected: [Slot],
  as_of: Stamp,
) -> Run {
  require recalled.size == file.entries.size, answered.size == file.entries.size
  require corrected.size == file.entries.size
  claim @knows(file, answered, as_of) and @knows(file, corrected, as_of) and @has_run(path, as_of)
  claim @keeps(old self)
  claim identical(@replacements, old @replacements) and identical(@outputs, old @outputs)
  claim if recalled == answered { (old @versions).is_prefix_of(@versions) }

  lineages = @lineages(file, path)
  @revise(file, recalled, answered, lineages, as_of)
  run = Run { scenes: @remember(file, answered, lineages, as_of), as_of }
  _ = @remember(file, corrected, lineages, as_of)
  @note_file(path, run)
  run
}

// Notes that the file at this path has the run's scenes, before or after their repairs.
fn Ledger.note_file(edit self, path: Str, run: Run) {
  @last_scenes[path] = run.scenes
  @note_run(path, run.as_of)
}

// Records the file's scenes as they are with these slots, one for each entry, and these lineages,
// one for each scene. Returns the positions of their versions.
fn Ledger.remember(
  edit self,
  file: SceneFile,
  slots: [Slot],
  lineages: [Lineages],
  as_of: Stamp,
) -> List<Size> {
  require slots.size == file.entries.size
  claim @knows(file, slots, as_of)
  claim (old @versions).is_prefix_of(@versions)
    and identical(self, Ledger { ..old self, versions: @versions })

  var positions = List<Size>()
  starts = file.scene_starts()
  for index, start in starts {
    invariant every done in starts[..index] {
      any version in @versions { version.records(file, done, slots, as_of) }
    }

    positions.push(@add(Version(file, start, slots, lineages[index], as_of)))
  }

  positions
}

// A version is never dropped, since some file may still hold it. Returns its position.
fn Ledger.add(edit self, take new: Version) -> Size {
  claim (old @versions).is_prefix_of(@versions)
    and identical(self, Ledger { ..old self, versions: @versions })
  claim any version in @versions { version.covers(new) }

  if @versions.find_where(version => version.covers(new)) is some(at) { return at }
  @versions.push(new)
  @versions.size - 1
}

// Whether this version says all that the new one does. A repair that writes an old version again is
// news, since the scene may later be given a date from between the two.
fn Version.covers(self, new: Version) -> Bool {
  @outline() == new.outline() and @lineages == new.lineages and every at, slot in new.slots {
    @slots[at].address == slot.address
      and @slots[at].original == slot.original
      and @slots[at].answer == slot.answer
      and (not slot.is_written
        or (@slots[at].is_written and @as_of.earliest() >= new.as_of.earliest()))
  }
}

// The date never goes back, though a listing's name may have lost its time of day.
fn Ledger.note_run(edit self, path: Str, as_of: Stamp) {
  claim identical(@versions, old @versions) and @has_run(path, as_of)
  claim every other: Text {
    if (old self).has_run(other, as_of) { @has_run(other, as_of) }
  }

  if @last_runs.get(path) is some(last_run) and last_run.earliest() >= as_of.earliest() { return }
  @last_runs[path] = as_of
}

// Returns the date of the newest listing that any run had, if that's surely after this one.
pub fn Ledger.listing_after(self, stamp: Stamp) -> Stamp? {
  claim (result is none) == @has_nothing_after(stamp)

  dates = @versions.map(version => version.as_of) + @last_runs.values()
  newest = try dates.max_by(date => date.earliest())
  if newest.earliest() > stamp.latest() { newest } else { none }
}
