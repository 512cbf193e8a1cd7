// One saved listing of a router's devices. Routers lay these out in many ways, so the reader takes
// any text with a device on each line, and finds its addresses among the line's words.
import ./addresses { Hardware, Ip }
import ./remains { Remains }
import ./stamps { Stamp }

pub data Device { ip: Ip, hardware: Hardware, name: Text? = none }

pub data Listing {
  stamp: Stamp,
  devices: List<Device>,
  incomplete_lines: List<Int> = [],       // Each has only one of the two addresses.
  damaged_lines: List<DamagedLine> = [],  // These are in the order of the lines.
}

// It may be the line that would have cast doubt, so it's never just dropped.
pub data DamagedLine { line_number: Int, fault: Fault, remains: Remains }

// An address that's cut short is only suspected, from the other addresses in its listing.
pub type Fault = invalid(word: Text) | cut_short(word: Text) | crowded

pub fn Fault.reason(self) -> Text {
  match self {
    :invalid(word) | :cut_short(word) => "\"{word}\" isn't a valid address"
    :crowded => "it has more than one address of a kind"
  }
}

// Why a listing can't be used.
pub type Problem = damaged(DamagedLine) | no_devices

pub Problem is Shown {
  fn text(self) -> Text {
    match self {
      :damaged(line) =>
        "line {line.line_number}: {line.fault.reason()}; mend it, or give --skip-damaged"
      :no_devices => "no line has both an IPv4 address and a hardware address"
    }
  }
}

const line_ends = ascii_set("\r\n")
const cell_separators = ascii_set(",;|\t\"()")

// Sets the damaged lines aside, and reads the rest. `check` says whether the result will do.
pub fn Listing.parse(stamp: Stamp, contents: [u8]) -> Listing {
  // Text that's copied from a router's web page often has no-break spaces.
  text = contents.utf8_lossy().replace("\u{a0}", " ").replace("\r\n", "\n")

  var lines = List<Line>()
  for index, with_mark in text.split_in(line_ends) {
    // Exports that were joined into one file each begin with a byte order mark.
    line = with_mark.trim_prefix("\u{feff}")
    if line.trim_start().starts_with("#") { continue }
    words = Words(line)
    content = words.content(line)

    // Most of a saved web page is of no interest, and keeping its words would be slow.
    if content is :other and words.fragments.is_empty() { continue }
    lines.push(Line { number: index + 1, content, words })
  }

  mark_cut_addresses(edit lines)
  var listing = Listing { stamp, devices: [] }
  for Line { number, content, words } in take lines {
    match take content {
      :device(device) => listing.devices.push(device)
      :incomplete => listing.incomplete_lines.push(number)
      :damaged(fault) => listing.damaged_lines.push(DamagedLine {
        line_number: number,
        fault,
        remains: words.remains(),
      })
      :other => {}
    }
  }

  listing
}

pub fn Listing.check(self, skips_damaged: Bool) {
  if not skips_damaged and @line_to_mend(_ => true) is some(line) { fail Problem.damaged(line) }
  if @devices.is_empty() { fail Problem.no_devices }
}

// Returns the first of the damaged lines that are in the way, but prefers one that's plainly
// damaged to one that's only suspected.
pub fn Listing.line_to_mend(self, is_in_the_way: fn(DamagedLine) -> Bool) -> read DamagedLine? {
  @damaged_lines.first_where(line => line.fault is not :cut_short(_) and is_in_the_way(line))
    else @damaged_lines.first_where(line => line.fault is :cut_short(_) and is_in_the_way(line))
}

data Line { number: Int, content: Content, words: Words }
type Content = device(Device) | incomplete | damaged(Fault) | other

// A fragment is taken for an address if it begins as some device's address does.
fn mark_cut_addresses(edit lines: [Line]) {
  if lines.all(line => line.words.fragments.is_empty()) { return }
  networks = Set.of(lines.filter_map(line => {
    :device(device) = line.content else return none
    "{device.ip.bits >> 24}.{(device.ip.bits >> 16) & 255}."
  }))

  for edit line in lines {
    if line.content is :damaged(_) { continue }
    cut = line.words.fragments.first_where(word => {
      networks.any(network => word.starts_with(network) or network.starts_with(word))
    }) else continue

    line.content = :damaged(:cut_short(cut))
  }
}

// Whether a dotted or a grouped word is a damaged address depends on what else is listed.
type Word = ip(Ip) | hardware(Hardware) | damaged_ip | dotted | grouped | plain

// A line's words, by their kinds.
data Words {
  ips: List<Ip> = [],
  hardware: List<Hardware> = [],
  damaged_ips: List<Str> = [],
  dotted: List<Str> = [],
  grouped: List<Str> = [],
  plain: List<Str> = [],
  // The dotted words such as 10.0.1, which may be a version or an IPv4 address that's cut short.
  fragments: List<Str> = [],
}

fn Words.new(line: Str) -> Words {
  var words = Words {}
  for cell in line.split_in(cell_separators) {
    for word in cell.words() {
      match classify(word) {
        :ip(ip) => if not ip.is_placeholder() { words.ips.push_unique(ip) }
        :hardware(address) => if not address.is_placeholder() {
          words.hardware.push_unique(address)
        }
        :damaged_ip => words.damaged_ips.push(word)
        :dotted => words.dotted.push(word)
        :grouped => words.grouped.push(word)
        :plain => words.plain.push(word)
      }
    }
  }

  words.fragments = words.dotted.filter(word => may_be_cut(word, words.ips))
  words
}

// Beside a valid address, a word such as 10.0 or 10.0.19045 is far likelier to be a version.
fn may_be_cut(dotted: Str, ips: [Ip]) -> Bool {
  ips.is_empty() or Ip.parse("{dotted}.0") is not none
}

// Says what the line with these words is, as far as it can be judged without the other lines.
fn Words.content(self, line: Str) -> Content {
  if @invalid_word() is some(word) { return :damaged(:invalid(word)) }
  match (@ips.size, @hardware.size) {
    (0, 0) => :other
    (0, _) | (_, 0) => :incomplete
    (1, 1) => :device(Device { ip: @ips[0], hardware: @hardware[0], name: find_name(line) })
    else => :damaged(:crowded)
  }
}

fn Words.invalid_word(self) -> Str? {
  if @damaged_ips.first() is some(word) { return word }
  if @grouped.first_where(word => is_damaged_hardware(word, @ips, @hardware)) is some(word) {
    return word
  }

  if not @ips.is_empty() and not @hardware.is_empty() { return none }
  find_hidden_address(@plain + @dotted + @grouped, @ips, @hardware)
}

// One word is garbled as both kinds of address if the gap between two was lost.
fn Words.remains(self) -> Remains {
  hidden_ips = (@dotted + @grouped + @plain).filter(word => hides_ip(word))
  hidden_hardware = (@damaged_ips + @dotted + @plain).filter(word => hides_hardware(word))
  Remains {
    ips: @ips,
    hardware: @hardware,
    garbled_ips: (@damaged_ips + @fragments + hidden_ips).map(word => Text(word)),
    garbled_hardware: (@grouped + hidden_hardware).map(
      word => word.lower_ascii().replace("-", ":")
    ),
  }
}

// Only a word that's shaped like an address is passed to glibc, which has the last word.
fn classify(word: Str) -> Word {
  if is_shaped_like_ip(word) {
    return if Ip.parse(word) is some(ip) { :ip(ip) } else { :damaged_ip }
  }

  if is_shaped_like_hardware(word) {
    return if Hardware.parse(word) is some(address) { :hardware(address) } else { :grouped }
  }

  if has_hex_groups(word) { return :grouped }
  if word.has('.') and word[0].is_digit() { :dotted } else { :plain }
}

fn is_shaped_like_ip(word: Str) -> Bool {
  word.cut('.').0.parse_digits(10) is not none and word.count(".") >= 3
}

// This leaves out IPv6 addresses, which have seven colons or a pair, and names with many dashes.
fn is_shaped_like_hardware(word: Str) -> Bool {
  separator = if word.has(':') { ":" } else { "-" }
  5 <= word.count(separator) <= 6
    and not word.contains("::")
    and word.cut_text(separator).0.size <= 2
}

const group_separators = ascii_set(":-")

fn is_hex_group(group: Str) -> Bool { group.size <= 2 and group.parse_digits(16) is not none }

// Whether the word has too many short groups of hex digits to be a name, a time or a date. An IPv6
// address begins with a longer group, or with a pair of colons.
fn has_hex_groups(word: Str) -> Bool {
  if (word.find_in(group_separators) else word.size) > 2 or word.starts_with("::") { return false }
  groups = word.split_in(group_separators).filter(group => is_hex_group(group))
  pairs = groups.filter(group => group.size == 2)
  groups.size >= 5 or (pairs.size >= 3 and pairs.any(pair => pair.parse_digits(10) is none))
}

// Judges a grouped word by the valid addresses on its line. A lease file has DHCP client ids, which
// are written as hardware addresses are, but have a type in front of one, or are much longer.
fn is_damaged_hardware(word: Str, ips: [Ip], hardware: [Hardware]) -> Bool {
  groups = word.split_in(group_separators)
  is_well_formed = groups.all(group => is_hex_group(group))
  if is_well_formed and groups.size > 8 { return hardware.is_empty() and not ips.is_empty() }
  if hardware.is_empty() { return true }
  if not is_well_formed { return has_hex_groups(word) }

  address = Hardware.parse(groups[1..].join(":")) else return true
  groups[0] is not ("01" | "1") and not hardware.has(address)
}

// Returns a word such as MAC:d0:73:d5:00:00:01, if the line would have both kinds of address
// without the junk in such words. A heading such as http://192.168.1.1/devices has only one.
fn find_hidden_address(words: [Str], ips: [Ip], hardware: [Hardware]) -> Str? {
  hidden_ip = words.first_where(word => hides_ip(word))
  hidden_hardware = words.first_where(word => hides_hardware(word))
  if not ips.is_empty() { return hidden_hardware }
  if not hardware.is_empty() or hidden_hardware is not none { hidden_ip } else { none }
}

// Junk runs into an address's first and last groups, so these two look for the ones between.
fn hides_ip(word: Str) -> Bool {
  groups = word.split('.').list()
  any at in 1..groups.size - 2 {
    groups[at..at + 2].all(group => group.parse_digits(10) is not none)
  }
}

fn hides_hardware(word: Str) -> Bool {
  groups = word.split_in(group_separators)
  any at in 1..groups.size - 4 { groups[at..at + 4].all(group => is_hex_group(group)) }
}

// The name is the first run of words that begins with a letter. It ends with its cell, at a wide
// gap, or at an address or a time. It's only used to describe devices and to make suggestions.
fn find_name(line: Str) -> Text? {
  for cell in line.split_in(cell_separators) {
    var words = List<Str>()
    for word in cell.split(' ') {
      if words.is_empty() and not starts_with_letter(word) { continue }
      if can_be_in_name(word) { words.push(word) } else if not words.is_empty() { break }
    }

    if not words.is_empty() { return words.join(" ") }
  }

  none
}

fn starts_with_letter(word: Str) -> Bool {
  word.get(0) is some(first) and (first.is_letter() or first >= 0x80)
}

fn can_be_in_name(word: Str) -> Bool {
  word is not ("" | "*")
    and not word.has(':')
    and not is_shaped_like_ip(word)
    and not is_shaped_like_hardware(word)
}
