// Compares the versions on record with each other, and with a scene as a file has it now.
part of ledger

// A scene as a file has it now.
data Reading { name: Text, saved: Stamp?, settings: Text, addresses: List<Ip?> }

// Reads the scene whose first entry is in this position.
fn Reading.new(file: SceneFile, start: Int) -> Reading {
  entries = file.entries[start..file.scene_end(start)]
  scene = file.scenes[entries[0].scene]
  Reading {
    name: scene.name,
    saved: scene.saved,
    settings: hash_settings(entries.map(entry => copy entry.settings)),
    addresses: entries.map(entry => entry.ip),
  }
}

fn hash_settings(settings: [List<u8>]) -> Text {
  claim never panics
  claim terminates

  var hash = sha256.Sha256.new()
  for line in settings {
    hash.add(line)
    hash.add("\n")
  }

  codec.hex(hash.digest())
}

// A scene with no date may be from any time.
fn Reading.predates(self, stamp: Stamp) -> Bool {
  saved = @saved else return true
  saved.latest() < stamp.earliest()
}

// All of a scene that a repair leaves as it was. `size` is its number of entries.
data Outline { name: Str, saved: Stamp?, settings: Str, size: Size }

fn Reading.outline(self) -> Outline {
  Outline { name: @name, saved: @saved, settings: @settings, size: @addresses.size }
}

fn Version.outline(self) -> Outline {
  Outline { name: @name, saved: @saved, settings: @settings, size: @slots.size }
}

// The scene that begins at `start`, with its part of the file's slots.
fn Version.new(
  file: SceneFile,
  start: Int,
  slots: [Slot],
  lineages: Lineages,
  as_of: Stamp,
) -> Version {
  Reading { name, saved, settings, .. } = Reading(file, start)
  Version { name, saved, settings, slots: slots[start..file.scene_end(start)], as_of, lineages }
}

fn Version.reading(self) -> Reading {
  Reading {
    name: @name,
    saved: @saved,
    settings: @settings,
    addresses: @slots.map(slot => slot.address),
  }
}

fn Version.answers(self) -> List<Answer?> { @slots.map(slot => slot.answer) }

fn Version.is_answered(self) -> Bool { @slots.any(slot => slot.answer is not none) }

fn Version.has_lines_of(self, scene: Reading) -> Bool {
  @settings == scene.settings and @slots.map(slot => slot.address) == scene.addresses
}

// Whether the scene is this version, but perhaps for its date.
fn Version.is_twin_of(self, scene: Reading) -> Bool { @name == scene.name and @has_lines_of(scene) }

fn Version.reads_as(self, scene: Reading) -> Bool { @is_twin_of(scene) and @saved == scene.saved }

fn matches_among(versions: [Version], scene: Reading) -> List<Version> {
  versions.filter(version => version.reads_as(scene))
}

// Whether the two are one scene, before or after any repairs. An entry with neither an answer nor
// an original is never repaired, so it's known by its address.
fn Version.is_kin_of(self, other: Version) -> Bool {
  @outline() == other.outline() and every at, slot in other.slots {
    @slots[at].answer == slot.answer
      and (slot.answer is not none
        or (@slots[at].original == slot.original
          and (slot.original is not none or @slots[at].address == slot.address)))
  }
}

// Whether the two read the same, and aren't one scene.
fn Version.is_confused_with(self, other: Version) -> Bool {
  @reads_as(other.reading()) and not @is_kin_of(other)
}
