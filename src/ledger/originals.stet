// Works out which address each entry had when its scene was saved. That's on record for a scene
// that a run has met. In an edited one, it's unknown wherever a repair or the user may have put
// another address there since.
part of ledger

fn Ledger.scene_originals(self, scene: Reading, path: Str) -> List<Ip?> {
  claim result.size == scene.addresses.size

  // A scene that's on record never gets an original that any of its records would dispute.
  claim every version in @versions {
    if version.is_twin_of(scene) and version.saved == scene.saved {
      every at, original in result { original is none or original == version.slots[at].original }
    }
  }

  // An edited scene, which has no twin, is never trusted for an address that a repair wrote after
  // its date, once a run on this file has seen that repair's listing.
  claim if @last_runs.get(path) is some(last_run)
      and @versions.all(
        version => version.name != scene.name
          or version.settings != scene.settings
          or version.slots.map(slot => slot.address) != scene.addresses
      ) {
    every version in @versions {
      if (if scene.saved is some(saved) { saved.latest() < version.as_of.earliest() })
          and version.as_of.earliest() <= last_run.earliest() {
        every slot in version.slots {
          if slot.is_written {
            every original in result { original is none or original != slot.address }
          }
        }
      }
    }
  }

  // Nor is one ever trusted for an address that an answered entry of its date has had.
  claim if @versions.all(version => not version.is_twin_of(scene)) {
    every version in @versions {
      every slot in version.slots {
        if version.saved == scene.saved and slot.answer is not none {
          every original in result { original is none or original != slot.address }
        }
      }
    }
  }

  // With an empty ledger, it's taken as it's written.
  claim if @versions.is_empty() and @last_runs.is_empty() { result == scene.addresses }

  matches = matches_among(@versions, scene)
  if matches.is_empty() { return @unmatched_originals(scene, path) }
  List.filled_by(scene.addresses.size, at => agreed_original(matches, at))
}

// Two scenes can come to read alike and mean different bulbs, and then neither's are known.
fn agreed_original(matches: [Version], at: Int) -> Ip? {
  original = matches[0].slots[at].original
  if matches.all(version => version.slots[at].original == original) { original } else { none }
}

// For a scene that's new, or has been edited.
fn Ledger.unmatched_originals(self, scene: Reading, path: Str) -> List<Ip?> {
  // If a run has read this file since the scene's date, it would have met the scene as it was then.
  is_edited = @last_runs.get(path) is some(last_run) and scene.predates(last_run)
  if is_edited and scene.saved is not none and not @can_trace(scene) {
    return List.filled(scene.addresses.size, none)
  }

  // If it was renamed, it may have been any scene of its date that has its settings.
  earlier = @versions.filter(version => {
    version.saved == scene.saved
      and (version.name == scene.name or (is_edited and version.settings == scene.settings))
  })

  // A scene that was put right by hand may have kept some addresses by chance. So if its date is
  // moved to before that edit, none of them is known to be from then.
  if earlier.is_empty() and @versions.any(version => version.is_later_edit_of(scene)) {
    return List.filled(scene.addresses.size, none)
  }

  // If only its date can have been edited, nothing that came after its twin went into it.
  twin = @versions.find_last_where(version => version.is_twin_of(scene))
  candidates = if earlier.is_empty() and twin is some(at) {
    @versions[..at + 1]
  } else {
    @versions[..]
  }

  sources = candidates.filter(version => version.may_precede(scene, is_edited))
  List.filled_by(scene.addresses.size, at => {
    address = scene.addresses[at]
    is_original = earlier.all(version => version.has_at(at, address))
      and not sources.any(version => version.may_have_written(address))

    if is_original { address } else { none }
  })
}

// Whether some version differs from the scene in just one of its name, its date and its lines. If
// not, there's nothing to compare it with, to find an address that was moved by hand.
fn Ledger.can_trace(self, scene: Reading) -> Bool {
  @versions.any(version => {
    version.is_twin_of(scene)
      or (version.saved == scene.saved
        and (version.name == scene.name or version.has_lines_of(scene)))
  })
}

// Whether this version is from after the scene's date, and has an address of unknown origin.
fn Version.is_later_edit_of(self, scene: Reading) -> Bool {
  @name == scene.name
    and scene.saved is not none
    and scene.predates(@as_of)
    and @slots.any(slot => slot.address is not none and slot.original is none)
}

// Whether the scene could have been made by editing this version. A scene that's been saved again
// since the version was written makes a fresh start.
fn Version.may_precede(self, scene: Reading, is_edited: Bool) -> Bool {
  @saved == scene.saved
    or (scene.predates(@as_of) and (is_edited or @name == scene.name or @has_lines_of(scene)))
}

// If an earlier version had another address in this position, someone may have changed it by hand.
fn Version.has_at(self, at: Int, address: Ip?) -> Bool {
  @slots.get(at) is some(slot) and slot.address == address
}

// Whether this version has the address anywhere that it's not known to have been from the start, or
// where an answer gives it its meaning.
fn Version.may_have_written(self, address: Ip?) -> Bool {
  @slots.any(
    slot => slot.address == address
      and (slot.is_written or slot.original != address or slot.answer is not none)
  )
}
