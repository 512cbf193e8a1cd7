// Guesses which new device took the place of a bulb that has vanished. A guess is only ever shown.
import ./addresses { Hardware, Ip }
import ./history { History }
import ./timeline { Timeline }

// A clue outweighs all of those below it together.
pub table Clue | weight: Int | description: Str {
  name         | 4           | "the same name"
  maker        | 2           | "the same maker"
  address      | 1           | "its old address"
}

pub data Suggestion { hardware: Hardware, ip: Ip, clues: List<Clue> }

// Returns the likeliest first.
pub fn suggest(timeline: Timeline, history: History, vanished: Hardware) -> List<Suggestion> {
  gone = history.tracks.get(vanished) else return []
  last_stay = gone.stays[gone.stays.size - 1]

  // A name that a third device had too, such as "unknown", says nothing about these two.
  namesakes = timeline.listings[last_stay.last].devices.filter(device => {
    device.hardware != vanished and device.name == gone.name
  })

  var suggestions = List<Suggestion>()
  for hardware, track in history.tracks {
    arrival = track.stays[0].first
    if arrival <= gone.stays[0].first { continue }

    // A router goes on listing a device until its lease ends, so the two may overlap. But without
    // the name, one that shares several listings is likelier to have been in use beside the bulb.
    has_own_name = gone.name is not none and namesakes.all(device => device.hardware == hardware)
    has_same_name = has_own_name and track.name == gone.name
    if arrival < last_stay.last and not has_same_name { continue }
    :at(ip) = timeline.locate(hardware) else continue

    var clues = List<Clue>()
    if has_same_name { clues.push(:name) }
    if hardware.maker() == vanished.maker() { clues.push(:maker) }

    // The router may give a free address to any phone, so that can only add to another clue.
    if clues.is_empty() { continue }
    if last_stay.ips.has(ip) { clues.push(:address) }
    suggestions.push(Suggestion { hardware, ip, clues })
  }

  suggestions.sorted_by(suggestion => -suggestion.clues.sum(clue => clue.weight))
}
