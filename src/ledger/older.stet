// Makes use of what older versions of the program left in the ledger.
part of ledger

// An older ledger has each name as it's shown, which several names can be. So when one of those is
// first met, it gets its own copy of all that's on record under the shown name.
pub fn Ledger.with_names_of(take self, timeline: Timeline, file: SceneFile, path: Str) -> Ledger {
  claim (old self).versions.is_prefix_of(result.versions)
  claim identical(result, Ledger {
    ..old self,
    versions: result.versions,
    last_scenes: result.last_scenes,
  })

  var ledger = self, by_name = Map<Text, List<Reading>>()
  for start in file.scene_starts() {
    scene = Reading(file, start)
    shown = scenes.shown_name(scene.name)
    if shown != scene.name {
      by_name.get_or_insert(scene.name, []).push(Reading { ..scene, name: shown })
    }
  }

  for name, readings in by_name {
    if ledger.versions.any(version => version.name == name) { continue }
    owned = ledger.versions.filter(version => {
      readings.any(scene => version.reads_as(scene))
        and (ledger.is_only_in(path, version)
          or version.was_sent_by_answers(timeline, ledger.replacements))
    })

    ledger.copy_as(name, owned)
  }

  ledger
}

// An answer may have been for a scene of another name, so it's only copied for those in `owned`.
// Any other entry that has one is left alone until it's answered again.
fn Ledger.copy_as(edit self, name: Str, owned: [Version]) {
  claim (old @versions).is_prefix_of(@versions)
  claim identical(self, Ledger { ..old self, versions: @versions, last_scenes: @last_scenes })

  shown = scenes.shown_name(name)
  var copies = List<Version>(), new_positions = Map<Size, Size>()
  for at, version in @versions {
    if version.name != shown { continue }
    is_owned = owned.any(scene => scene.is_kin_of(version))
    slots = version.slots.map(slot => {
      if is_owned or slot.answer is none {
        slot
      } else {
        Slot { ..slot, original: none, answer: none }
      }
    })

    new_positions[at] = @versions.size + copies.size
    copies.push(Version { ..version, name, slots })
  }

  @versions.append(copies)
  for _, edit positions in @last_scenes {
    positions.append(positions.filter_map(at => new_positions.get(at)))
  }
}

// Whether this file had the scene at its last run, and no other had one that's shown the same,
// apart from that run's input or output.
fn Ledger.is_only_in(self, path: Str, scene: Version) -> Bool {
  files = @last_scenes.keys().filter(file => {
    @last_scenes[file].any(at => {
      @versions.get(at) is some(version)
        and version.saved == scene.saved
        and version.settings == scene.settings
        and scenes.shown_name(version.name) == scene.name
    })
  })

  @last_had(path, scene)
    and (files.size == 1
      or (files.size == 2 and files.any(file => Output.scenes.could_be_at(file))))
}

// Whether a repair made this version by following the answers that it now has.
fn Version.was_sent_by_answers(self, timeline: Timeline, replacements: [Replacement]) -> Bool {
  listing = timeline.listings.first_where(listing => listing.stamp == @as_of) else return false
  answered = @slots.filter(slot => slot.answer is not none)
  answered.any(slot => slot.original is not none and slot.original != slot.address)
    and answered.all(slot => {
      :bulb(bulb) = slot.meaning(timeline, replacements, @saved) else return false
      listing.devices.any(device => device.ip == slot.address and device.hardware == bulb)
    })
}

// An older ledger has no lineages. A version takes those of its first kin. If it's the first, it
// may be a copy of any earlier one that reads the same.
pub fn Ledger.with_lineages(take self) -> Ledger {
  claim identical(result, Ledger { ..old self, versions: result.versions })
  claim result.versions.size == (old self).versions.size
    and every at, version in (old self).versions {
      identical(result.versions[at], Version { ..version, lineages: result.versions[at].lineages })
    }

  var ledger = self
  for at in 0..ledger.versions.size {
    if not ledger.versions[at].lineages.is_empty() { continue }
    lineages = ledger.versions[at].guess_lineages(ledger.versions[..at])
    ledger.versions[at].lineages = lineages
  }

  ledger
}

fn Version.guess_lineages(self, earlier: [Version]) -> Lineages {
  if earlier.first_where(version => version.is_kin_of(self)) is some(kin) { return kin.lineages }
  scene = @reading()
  matches = matches_among(earlier, scene)
  if matches.is_empty() { new_lineage(scene.addresses) } else { all_lineages(matches) }
}
