// Follows each device through the listings by its hardware address.
import printf
import ./addresses { Hardware, Ip }
import ./timeline { Timeline }

// A run of listings, by position, that all have a device at the same addresses. It has more than
// one address only if the router listed it twice.
pub data Stay { first: Size, last: Size, ips: List<Ip> }

pub data Track {
  hardware: Hardware,
  name: Text? = none,  // The latest that it was given.
  stays: List<Stay> = [],
}

// Its devices are in the order in which they first appeared.
pub type History { pub readonly tracks: Map<Hardware, Track> }

pub fn History.new(timeline: Timeline) -> History {
  var tracks = Map<Hardware, Track>()
  for at, listing in timeline.listings {
    var addresses = Map<Hardware, List<Ip>>()
    for device in listing.devices {
      addresses.get_or_insert(device.hardware, []).push_unique(device.ip)
      edit track = tracks.get_or_insert(device.hardware, Track { hardware: device.hardware })
      if device.name is some(name) { track.name = name }
    }

    for hardware, ips in addresses { tracks[hardware].record(at, ips.sorted_by(ip => ip.bits)) }
  }

  History { tracks }
}

// A bulb that the user once named may be in none of the listings that are left.
pub fn History.track(self, hardware: Hardware) -> Track {
  @tracks.get(hardware) else Track { hardware }
}

fn Track.record(edit self, at: Size, take ips: List<Ip>) {
  if edit @stays.last() is some(stay) and stay.last + 1 == at and stay.ips == ips {
    stay.last = at
  } else {
    @stays.push(Stay { first: at, last: at, ips })
  }
}

// A device chooses its own name, so that's made safe to show.
pub fn Track.shown_name(self) -> Text? { printf.replace_control_chars(try @name) }

pub Track is Shown {
  fn text(self) -> Text {
    name = @shown_name() else return "{@hardware}"
    "{name} ({@hardware})"
  }
}

// Returns a heading, and then a line for each stay and each absence.
fn Track.describe(self, timeline: Timeline) -> Text {
  var text = "{self}\n"
  for at, stay in @stays {
    text.add(
      "  {period(timeline, stay.first, stay.last)}: {stay.ips.map(ip => "{ip}").join(" and ")}\n"
    )
    next = @stays.get(at + 1)?.first else timeline.listings.size
    if stay.last + 1 < next {
      text.add("  {period(timeline, stay.last + 1, next - 1)}: not listed\n")
    }
  }

  text
}

fn period(timeline: Timeline, first: Int, last: Int) -> Text {
  start = "{timeline.listings[first].stamp}"
  if first == last { start } else { "{start} to {timeline.listings[last].stamp}" }
}

// A listing doesn't say which devices are bulbs, so the others follow those that scenes use.
pub fn History.describe(self, timeline: Timeline, bulbs: Set<Hardware>) -> Text {
  var used = List<Text>(), others = List<Text>()
  for hardware, track in @tracks {
    edit section = if bulbs.has(hardware) { used } else { others }
    section.push(track.describe(timeline))
  }

  for hardware in bulbs {
    if @tracks.has(hardware) { continue }
    used.push("{hardware}\n  {period(timeline, 0, timeline.listings.size - 1)}: not listed\n")
  }

  if not used.is_empty() { used.insert(0, "# Bulbs in your scenes\n") }
  if not others.is_empty() { others.insert(0, "# Other devices\n") }
  (used + others).join("\n")
}
