// What the user has said that the listings can't show: which bulb an entry means, and which bulb
// replaced which.
import ./addresses { Hardware }
import ./stamps { Stamp }

// What one run was told.
pub data Given {
  means: Map<Int, Hardware> = Map(),          // By the entry's line number.
  replaced: Map<Hardware, Hardware> = Map(),  // The new bulb, by the old one.
}

// A turn is the same for all that one run was told, and higher for a later run.
pub data Answer { bulb: Hardware, turn: Size }

pub data Replacement {
  from: Hardware,
  to: Hardware,
  turn: Size,
  as_of: Stamp,  // The newest listing in that turn.
}

// The old bulb may have been put to a new use in a scene that's surely from later.
fn Replacement.touches(self, saved: Stamp?) -> Bool {
  when = saved else return true
  when.earliest() <= @as_of.latest()
}

// Some of these replacements, all from after turn `since`, lead from the one bulb to the other.
pub spec fn leads(replacements: [Replacement], from: Hardware, since: Size, to: Hardware) -> Bool {
  last = replacements.last() else return to == from
  earlier = replacements[..replacements.size - 1]
  leads(earlier, from, since, to)
    or (last.turn > since and last.to == to and leads(earlier, from, since, last.from))
}

// Returns the bulb that has taken this one's place in a scene of that date, or else the bulb
// itself. The replacements are in the order that they were given, and only those after turn `since`
// count.
pub fn follow(replacements: [Replacement], bulb: Hardware, since: Size, saved: Stamp?) -> Hardware {
  claim leads(replacements, bulb, since, result)
  claim if replacements.all(next => next.turn <= since) { result == bulb }
  claim if saved is some(when) and replacements.all(next => next.as_of.latest() < when.earliest()) {
    result == bulb
  }

  var now = bulb, turn = since
  for at, next in replacements {
    invariant turn >= since and leads(replacements[..at], bulb, since, now)

    // It takes one step in each turn, so that two bulbs can change lamps.
    if next.turn > turn and next.from == now and next.touches(saved) {
      (now, turn) = (next.to, next.turn)
    }
  }

  now
}

// Brings the replacements that are in force up to date with those of one run.
pub fn update(edit replacements: List<Replacement>, given: Given, turn: Size, as_of: Stamp) {
  // No replacement comes into force unless the user named it.
  claim every kept in replacements {
    (old replacements).has(kept) or (given.replaced.get(kept.from) == kept.to and kept.turn == turn)
  }

  // One from the time of another listing is lost only if the user takes it back.
  claim every kept in old replacements {
    if kept.as_of != as_of and given.replaced.get(kept.from) != kept.from { replacements.has(kept) }
  }

  // Repeating those that are in force changes nothing.
  claim if given.replaced.all(
    (from, to) => (old replacements).any(kept => kept.from == from and kept.to == to)
  ) {
    replacements == old replacements
  }

  for from, to in given.replaced {
    if replacements.any(kept => kept.from == from and kept.to == to) { continue }

    // With the same listing, another new bulb mends a mistake. With a later one, the old bulb may
    // have been reused since.
    replacements.retain(kept => kept.from != from or (to != from and kept.as_of != as_of))
    if to != from { replacements.push(Replacement { from, to, turn, as_of }) }
  }
}

// Says what became of each replacement whose old bulb the run named with another new one.
pub fn warnings(given: Given, before: [Replacement], after: [Replacement]) -> List<Text> {
  before.filter_map(earlier => {
    to = try given.replaced.get(earlier.from)
    if to == earlier.to { return none }
    fate = if after.has(earlier) { "still in force" } else { "cancelled" }
    "the earlier replacement of {earlier.from} by {earlier.to} is {fate}"
  })
}
