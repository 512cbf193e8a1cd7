// The listings in order of time, and what they establish about who had which address.
import ./addresses { Hardware, Ip }
import ./listings { Listing }
import ./stamps { Stamp }

pub type Timeline { pub readonly listings: List<Listing> }
  claim @listings.size > 0
  claim every later in 0..@listings.size {
    every earlier in 0..later {
      @listings[earlier].stamp.latest() < @listings[later].stamp.earliest()
    }
  }

pub type Problem = no_listings | unordered(Stamp, Stamp)

pub Problem is Shown {
  fn text(self) -> Text {
    match self {
      :no_listings => "there are no listings"
      :unordered(first, second) => "can't tell whether the listing of {first} or of {second} came first; give each its own time"
    }
  }
}

pub fn Timeline.new(take listings: List<Listing>) -> Timeline {
  // Any one of them may be the one that casts doubt.
  claim if succeeds { is_permutation(result.listings, old listings) }

  if listings.is_empty() { fail Problem.no_listings }
  listings.sort_by(listing => listing.stamp.earliest())
  for at in 1..listings.size {
    (previous, next) = (listings[at - 1].stamp, listings[at].stamp)
    if previous.latest() >= next.earliest() { fail Problem.unordered(previous, next) }
  }

  Timeline { listings }
}

pub fn Timeline.newest(self) -> read Listing { @listings[@listings.size - 1] }

// The listing has the bulb at this address.
pub spec fn shows(listing: Listing, ip: Ip, bulb: Hardware) -> Bool {
  any device in listing.devices { device.ip == ip and device.hardware == bulb }
}

// The listing has neither another device at this address, nor the bulb at another address, nor a
// damaged line that may have said so.
pub spec fn is_consistent(listing: Listing, ip: Ip, bulb: Hardware) -> Bool {
  (every device in listing.devices { (device.ip == ip) == (device.hardware == bulb) })
    and not obscures(listing, ip, bulb)
}

spec fn obscures(listing: Listing, ip: Ip, bulb: Hardware) -> Bool {
  opaque
  any line in listing.damaged_lines { line.remains.casts_doubt(ip, bulb, shows(listing, ip, bulb)) }
}

// A damaged line has the address beside some hardware address, or the bulb beside some address,
// however garbled that other one is.
spec fn has_either_on_damaged_line(listing: Listing, ip: Ip, bulb: Hardware) -> Bool {
  any line in listing.damaged_lines {
    left = line.remains
    (left.ips.has(ip) and left.hardware.size + left.garbled_hardware.size > 0)
      or (left.hardware.has(bulb) and left.ips.size + left.garbled_ips.size > 0)
  }
}

// These two listings show the bulb at the address on both sides of the moment, and nothing from
// the one to the other says otherwise.
spec fn attest(
  listings: [Listing],
  first: Int,
  last: Int,
  ip: Ip,
  when: Stamp,
  bulb: Hardware,
) -> Bool {
  0 <= first <= last < listings.size
    and listings[first].stamp.is_surely_by(when)
    and shows(listings[first], ip, bulb)
    and when.is_surely_by(listings[last].stamp)
    and shows(listings[last], ip, bulb)
    and every at in first..last + 1 { is_consistent(listings[at], ip, bulb) }
}

// What "beyond doubt" means.
pub spec fn surely_held(listings: [Listing], ip: Ip, when: Stamp, bulb: Hardware) -> Bool {
  any first: Int {
    any last: Int { attest(listings, first, last, ip, when, bulb) }
  }
}

fn holder(listing: Listing, ip: Ip) -> Hardware? {
  listing.devices.first_where(device => device.ip == ip)?.hardware
}

fn disputes(listing: Listing, ip: Ip, bulb: Hardware) -> Bool {
  listing.devices.any(device => (device.ip == ip) != (device.hardware == bulb))
}

// Returns the number of a damaged line that may have disputed it.
fn doubtful_line(listing: Listing, ip: Ip, bulb: Hardware) -> Int? {
  claim (result is not none) == obscures(listing, ip, bulb)

  if listing.damaged_lines.is_empty() { return none }
  is_shown = listing.devices.any(device => device.ip == ip and device.hardware == bulb)
  listing.line_to_mend(line => line.remains.casts_doubt(ip, bulb, is_shown))?.line_number
}

// Returns the positions of the nearest listings on each side of the moment that have the address.
// A bulb that's switched off at the wall isn't listed, so these may not be the nearest of all.
fn Timeline.witnesses(self, ip: Ip, when: Stamp) -> (Size?, Size?) {
  (
    @listings.find_last_where(
      listing => listing.stamp.is_surely_by(when) and holder(listing, ip) is not none
    ),
    @listings.find_where(
      listing => when.is_surely_by(listing.stamp) and holder(listing, ip) is not none
    ),
  )
}

pub type Identity = sure(Hardware) | doubtful(Doubt)

// Why the listings don't say which bulb had an address at some moment.
pub type Doubt =
  | unlisted_before
  | unlisted_after
  | unlisted  // It's on neither side.
  | disputed
  | obscured(listing: Stamp, line_number: Int)  // Only damaged lines, such as this, may dispute it.

// Says which bulb had the address at that moment, or why that's in doubt.
pub fn Timeline.identify(self, ip: Ip, when: Stamp) -> Identity {
  claim if result is :sure(bulb) { surely_held(@listings, ip, when, bulb) }
  claim every bulb: Hardware {
    if surely_held(@listings, ip, when, bulb) { result == :sure(bulb) }
  }

  // It never names a bulb against the word of a listing that could be from that very moment.
  claim if result is :sure(bulb) {
    every listing in @listings {
      if listing.stamp.earliest() <= when.latest() and when.earliest() <= listing.stamp.latest() {
        is_consistent(listing, ip, bulb)
      }
    }
  }

  // Nor while a damaged line in such a listing has the address or the bulb, and may be a device's.
  claim if result is :sure(bulb) {
    every listing in @listings {
      if listing.stamp.earliest() <= when.latest() and when.earliest() <= listing.stamp.latest() {
        not has_either_on_damaged_line(listing, ip, bulb)
      }
    }
  }

  (first, last) = match @witnesses(ip, when) {
    (some(before), some(after)) => (before, after)
    (none, some(_)) => return :doubtful(:unlisted_before)
    (some(_), none) => return :doubtful(:unlisted_after)
    (none, none) => return :doubtful(:unlisted)
  }

  prove holder(@listings[first], ip) is not none  // So the next line never panics.
  bulb = holder(@listings[first], ip) else panic("a witness has the address")
  between = @listings[first..last + 1]
  if between.any(listing => disputes(listing, ip, bulb)) { return :doubtful(:disputed) }
  for listing in between {
    if doubtful_line(listing, ip, bulb) is some(line_number) {
      return :doubtful(:obscured(listing.stamp, line_number))
    }
  }

  prove attest(@listings, first, last, ip, when, bulb)
  :sure(bulb)
}

// For when `identify` is in doubt. Returns each device that the listings around that moment have
// at the address, with the date of the first such listing.
pub fn Timeline.suspects(self, ip: Ip, when: Stamp) -> Map<Hardware, Stamp> {
  (first, last) = @witnesses(ip, when)
  var suspects = Map<Hardware, Stamp>()
  for listing in @listings[(first else 0)..(last else @listings.size - 1) + 1] {
    for device in listing.devices {
      if device.ip == ip { _ = suspects.get_or_insert(device.hardware, listing.stamp) }
    }
  }

  suspects
}

pub type Whereabouts = at(Ip) | unknown(Obstacle)

// Why the newest listing doesn't surely give a bulb one address of its own.
pub type Obstacle =
  | vanished
  | ambiguous  // It's listed at two addresses, or shares one with another device.
  | obscured(line_number: Int)  // A damaged line may have said so.
  | only_on_damaged(line_number: Int)  // This is the first of the damaged lines that have it.

// Says where the newest listing has the bulb.
pub fn Timeline.locate(self, bulb: Hardware) -> Whereabouts {
  spec newest = @listings[@listings.size - 1]
  claim every ip: Ip {
    (result == :at(ip)) == (shows(newest, ip, bulb) and is_consistent(newest, ip, bulb))
  }

  claim if result is :at(ip) { not has_either_on_damaged_line(newest, ip, bulb) }
  claim if result is :unknown(:vanished) {
    every line in newest.damaged_lines { not line.remains.hardware.has(bulb) }
  }

  claim (result is :unknown(:vanished | :only_on_damaged(_)))
    == every device in newest.devices { device.hardware != bulb }

  found = @newest().devices.first_where(device => device.hardware == bulb) else {
    line = @newest().damaged_lines.first_where(damaged => damaged.remains.has_in_full(bulb))
      else return :unknown(:vanished)
    return :unknown(:only_on_damaged(line.line_number))
  }

  if disputes(@newest(), found.ip, bulb) { return :unknown(:ambiguous) }
  if doubtful_line(@newest(), found.ip, bulb) is some(line) {
    :unknown(:obscured(line))
  } else {
    :at(found.ip)
  }
}
