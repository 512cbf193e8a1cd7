// What can still be made out on a listing's damaged line. It can only cast doubt, and never says
// where a device was.
import ./addresses { Hardware, Ip }

pub data Remains {
  ips: List<Ip> = [],
  hardware: List<Hardware> = [],
  garbled_ips: List<Text> = [],
  garbled_hardware: List<Text> = [],  // These are in lower case, with colons.
}

// A line with no trace of one kind of address, such as a heading, would be no device if it were
// mended.
pub fn Remains.may_be_a_device(self) -> Bool {
  not (@ips.is_empty() and @garbled_ips.is_empty())
    and not (@hardware.is_empty() and @garbled_hardware.is_empty())
}

// Whether the line may have had another device at the address, or the bulb somewhere else. If a
// sound line has the bulb there, as `is_shown` says, it takes more than a likeness to doubt that.
pub fn Remains.casts_doubt(self, ip: Ip, bulb: Hardware, is_shown: Bool) -> Bool {
  claim never panics
  claim terminates

  @may_be_a_device() and (@spells(ip, bulb) or (not is_shown and @resembles(ip, bulb)))
}

// Whether either address is there in full, with or without junk around it.
fn Remains.spells(self, ip: Ip, bulb: Hardware) -> Bool {
  @ips.has(ip) or @garbled_ips.any(word => has_whole_ip(word, "{ip}")) or @has_in_full(bulb)
}

// Whether the bulb is there in any form that a listing allows, with or without junk around it.
pub fn Remains.has_in_full(self, bulb: Hardware) -> Bool {
  claim if @hardware.has(bulb) { result }

  @hardware.has(bulb) or @garbled_hardware.any(word => has_whole_hardware(word, bulb))
}

// Junk runs into an address's first and last groups, so only the four between stand alone.
fn has_whole_hardware(word: Str, bulb: Hardware) -> Bool {
  groups = word.bytes.split(':').list()
  bytes = u64(bulb.bits).be_bytes()
  any at in 0..groups.size - 5 {
    (every inner in 1..5 { is_group(groups[at + inner], bytes[2 + inner]) })
      and ends_with_group(groups[at], bytes[2])
      and begins_with_group(groups[at + 5], bytes[7])
  }
}

fn is_group(digits: [u8], byte: u8) -> Bool {
  digits.size <= 2 and digits.parse_digits(16) == u64(byte)
}

fn begins_with_group(text: [u8], byte: u8) -> Bool {
  is_group(text.first_items(2), byte)
    or (is_group(text.first_items(1), byte) and not is_second_digit(text.get(1), text.get(2)))
}

fn ends_with_group(text: [u8], byte: u8) -> Bool {
  is_group(text.last_items(2), byte)
    or (is_group(text.last_items(1), byte)
      and not is_second_digit(text.get(text.size - 2), text.get(text.size - 3)))
}

// Whether what's beside a lone digit makes another group with it, going by what lies beyond that.
// It does in "1a" and "12x", but "1expired" and "100" may be 1 with junk.
fn is_second_digit(beside: u8?, beyond: u8?) -> Bool {
  digit = beside else return false
  next = beyond else return digit.to_digit(16) is not none
  digit.is_digit() and next.to_digit(16) is none
}

// 192.168.1.2 isn't whole in 192.168.1.20x.
fn has_whole_ip(word: Str, ip: Str) -> Bool {
  any end in ip.size..word.size + 1 {
    word.bytes[..end].ends_with(ip) and (end == word.size or not word[end].is_digit())
  }
}

fn Remains.resembles(self, ip: Ip, bulb: Hardware) -> Bool {
  @garbled_ips.any(word => are_alike(ip_digits(word), ip_digits("{ip}")))
    or @garbled_hardware.any(word => are_alike(hex_digits(word), hex_digits("{bulb}")))
}

const not_digits = ascii_set_where(byte => not byte.is_digit())

// A number such as 992 or 092 has a wrong digit, and nothing says which, so it's left out.
fn ip_digits(word: Str) -> List<u8> {
  numbers = word.split_in(not_digits).filter(run => {
    run.parse_digits(10) is some(number) and number <= 255 and run == "{number}"
  })

  numbers.join("").into_bytes()
}

fn hex_digits(word: Str) -> List<u8> { word.bytes.filter(byte => byte.to_digit(16) is not none) }

// Whether the one is the other with some digits lost, or with some added.
fn are_alike(one: [u8], other: [u8]) -> Bool { is_within(one, other) or is_within(other, one) }

fn is_within(part: [u8], whole: [u8]) -> Bool {
  var found = 0
  for digit in whole {
    if part.get(found) == digit { found += 1 }
  }

  found == part.size
}
