// Works out which address each entry had when its scene was saved. That's on record for a scene
// that a run has met. In an edited one, it's unknown wherever a repair or the user may have put
// another address there since.
part of ledger

fn Ledger.scene_originals(self, scene: Reading, path: Str) -> List<Ip?> {
  claim result.size == scene.addresses.size

  // A scene that's on record never gets an original that any of its records would dispute.
  claim every version in @versions {
    if version.is_twin_of(scene) and version.saved == scene.saved {
      every at, original in result { original is none or original == version.slots[at].original }
    }
  }

  // An edited scene, which has no twin, is never trusted for an address that a repair wrote after
  // its date, once a run on this file has seen that repair's listing.
  claim if @last_runs.get(path) is some(last_run)
      and @versions.all(
        version => version.name != scene.name
          or version.settings != scene.settings
          or version.slots.map(slot => slot.address) != scene.addresses
      ) {
    every version in @versions {
      if (if scene.saved is some(saved) { saved.latest() < version.as_of.earliest() })
          and version.as_of.earliest() <= last_run.earliest() {
        every slot in version.slots {
          if slot.is_written {
            every original in result { original is none or original != slot.address }
          }
        }
      }
    }
  }

  // Nor is one ever trusted for an address that an answered entry of its date has had.
  claim if @versions.all(version => not version.is_twin_of(scene)) {
    every version in @versions {
      every slot in version.slots {
        if version.saved == scene.saved and slot.answer is not none {
          every original in result { original is none or original != slot.address }
        }
      }
    }
  }

  // With an empty ledger, it's taken as it's written.
  claim if @versions.is_empty() and @last_runs.is_empty() { result == scene.addresses }

  matches = matches_among(@versions, scene)
  if matches.is_empty() { return @unmatched_originals(scene, path) }
  List.filled_by(scene.addresses.size, at => agreed_original(matches, at))
}

// Two scenes can come to read alike and mean different bulbs, and then neither's are known.
fn agreed_original(matches: [Version], at: Int) -> Ip? {
  original = matches[0].slots[at].original
  if matches.all(version => version.slots[at].original == original) { original } else { none }
}

// For a scene that's new, or has been edited. An address is its original if each of the scene's
// earlier forms has it in that position, and none of its sources may have written it.
fn Ledger.unmatched_originals(self, scene: Reading, path: Str) -> List<Ip?> {
  is_edited = @would_have_met(scene, path)
  if is_edited and not @can_trace(scene) { return List.filled(scene.addresses.size, none) }

  earlier = @earlier_forms(scene, is_edited)
  has_new_date = earlier.is_empty()
  if has_new_date and @is_backdated(scene) { return List.filled(scene.addresses.size, none) }

  sources = @sources(scene, is_edited, has_new_date)
  List.filled_by(scene.addresses.size, at => {
    address = scene.addresses[at]
    is_original = earlier.all(version => version.has_at(at, address))
      and not sources.any(version => version.may_have_written(address))

    if is_original { address } else { none }
  })
}

// If a run has read this file since the scene's date, it would have met the scene as it was then.
fn Ledger.would_have_met(self, scene: Reading, path: Str) -> Bool {
  @last_runs.get(path) is some(last_run) and scene.predates(last_run)
}

// Whether some version differs from the scene in just one of its name, its date and its lines. If
// not, there's nothing to compare it with, to find an address that was moved by hand. An undated
// scene needs no such version.
fn Ledger.can_trace(self, scene: Reading) -> Bool {
  scene.saved is none or @versions.any(version => {
    version.is_twin_of(scene)
      or (version.saved == scene.saved
        and (version.name == scene.name or version.has_lines_of(scene)))
  })
}

// Returns the versions with the scene's date and name. An edited scene may have been renamed, so it
// may also have been any of its date that has its settings.
fn Ledger.earlier_forms(self, scene: Reading, is_edited: Bool) -> List<Version> {
  @versions.filter(version => {
    version.saved == scene.saved
      and (version.name == scene.name or (is_edited and version.settings == scene.settings))
  })
}

// Whether the scene is dated before a run met one of its name with an address of unknown origin. If
// that was put right by hand, it may have kept some addresses by chance, so none of them is known
// to be from this date.
fn Ledger.is_backdated(self, scene: Reading) -> Bool {
  scene.saved is not none and @versions.any(version => {
    version.name == scene.name
      and scene.predates(version.as_of)
      and version.slots.any(slot => slot.address is not none and slot.original is none)
  })
}

// Returns the versions that the scene's addresses may have come from.
fn Ledger.sources(self, scene: Reading, is_edited: Bool, has_new_date: Bool) -> List<Version> {
  // If only its date can have been edited, nothing that came after its twin went into it.
  twin = @versions.find_last_where(version => version.is_twin_of(scene))
  end = if has_new_date and twin is some(at) { at + 1 } else { @versions.size }
  @versions[..end].filter(version => version.may_precede(scene, is_edited))
}

// Whether the scene could have been made by editing this version. A scene that's been saved again
// since the version was written makes a fresh start.
fn Version.may_precede(self, scene: Reading, is_edited: Bool) -> Bool {
  @saved == scene.saved
    or (scene.predates(@as_of) and (is_edited or @name == scene.name or @has_lines_of(scene)))
}

// If an earlier version had another address in this position, someone may have changed it by hand.
fn Version.has_at(self, at: Int, address: Ip?) -> Bool {
  @slots.get(at) is some(slot) and slot.address == address
}

// Whether this version has the address anywhere that it's not known to have been from the start, or
// where an answer gives it its meaning.
fn Version.may_have_written(self, address: Ip?) -> Bool {
  @slots.any(
    slot => slot.address == address
      and (slot.is_written or slot.original != address or slot.answer is not none)
  )
}
