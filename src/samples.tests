// Short ways for tests to write addresses, dates and listings.
import ./addresses { Hardware, Ip }
import ./glibc { Bits48, Glibc }
import ./listings { Device, Listing }
import ./stamps { Stamp }
import ./timeline { Timeline }

// Returns 192.168.1.N.
pub fn ip(last: u8) -> Ip { Ip { bits: 0xc0a8_0100 + u32(last) } }

// Returns d0:73:d5:00:00:N.
pub fn bulb(last: u8) -> Hardware { Hardware { bits: 0xd073_d500_0000 + Int(last) } }

pub fn stamp(text: Str) -> Stamp { Stamp.parse(text) else panic("the test's date is valid") }

// Each pair is the number of a bulb and the number of its address.
pub fn listing(date: Str, pairs: [(u8, u8)]) -> Listing {
  devices = pairs.map(((number, address)) => Device { ip: ip(address), hardware: bulb(number) })
  Listing { stamp: stamp(date), devices }
}

fn day(at: Int) -> Text { "2026-11-{(at + 1).zero_pad(2)}" }

// Makes a listing for each day from 2026-11-01 on.
pub fn daily(days: [List<(u8, u8)>]) -> Timeline {
  Timeline(List.filled_by(days.size, at => listing(day(at), days[at])))
}

// Reads a listing for each day from 2026-11-01 on.
pub fn daily_texts(texts: [Str]) -> Timeline {
  Timeline(List.filled_by(texts.size, at => Listing.parse(stamp(day(at)), texts[at])))
}

// The first version of the program wrote this repairs.json, as it corrected a swap in [Bed].
pub const first_record: [u8] = embed "golden/first-repairs.json"

// This reads only addresses such as those above, and is far quicker than a call to the sandbox.
pub data FakeGlibc {}

pub FakeGlibc is Glibc {
  fn parse_ipv4(self, word: [u8]) -> u32? { u32(0xc0a8_0100 + try word.cut_last('.').1?.to_int()) }
  fn parse_ether(self, word: [u8]) -> Bits48? {
    0xd073_d500_0000 + try word.cut_last(':').1?.to_int()
  }
}
