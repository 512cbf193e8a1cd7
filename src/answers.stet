// What the user has said that the listings can't show: which bulb an entry means, and which bulb
// replaced which.
import ./addresses { Hardware }
import ./stamps { Stamp }

// What one run was told.
pub data Given {
  means: Map<Int, Hardware> = Map(),          // By the entry's line number.
  replaced: Map<Hardware, Hardware> = Map(),  // The new bulb, by the old one.
}

// A turn is the same for all that one run was told, and higher for a later run.
pub data Answer { bulb: Hardware, turn: Size }

pub data Replacement {
  from: Hardware,
  to: Hardware,
  turn: Size,
  as_of: Stamp,  // The newest listing in that turn.
}

// The old bulb may have been put to a new use in a scene that's surely from later.
fn Replacement.touches(self, saved: Stamp?) -> Bool {
  when = saved else return true
  when.earliest() <= @as_of.latest()
}

// Returns the bulb that has taken this one's place in a scene of that date, or else the bulb
// itself. The replacements are in the order that they were given, and only those after turn `since`
// count.
pub fn follow(replacements: [Replacement], bulb: Hardware, since: Size, saved: Stamp?) -> Hardware {
  var now = bulb, turn = since
  for next in replacements {
    // It takes one step in each turn, so that two bulbs can change lamps.
    if next.turn > turn and next.from == now and next.touches(saved) {
      (now, turn) = (next.to, next.turn)
    }
  }

  now
}

// Brings the replacements that are in force up to date with those of one run.
pub fn update(edit replacements: List<Replacement>, given: Given, turn: Size, as_of: Stamp) {
  for from, to in given.replaced {
    if replacements.any(kept => kept.from == from and kept.to == to) { continue }
    replacements.retain(kept => kept.from != from)
    if to != from { replacements.push(Replacement { from, to, turn, as_of }) }
  }
}
