// A device's two addresses: the one that the router lends it, and the one that it's made with.
import json { Json }
import ./glibc { Bits48, Glibc }

// An IPv4 address, which may pass from one device to another.
pub data Ip { bits: u32 }

pub Ip is Json

// A hardware (MAC) address, which stays with its device.
pub data Hardware { bits: Bits48 }

pub Hardware is Json

pub fn Ip.parse(word: [u8]) -> Ip? {
  // The word is the address and nothing more. The port checks that of each answer from C.
  claim if result is some(ip) { word == "{ip}".bytes }

  Ip { bits: try Glibc.parse_ipv4(word) }
}

// Some routers write dashes between the groups, and glibc only reads colons.
pub fn Hardware.parse(word: [u8]) -> Hardware? {
  with_colons = if word.has(':') { copy word } else { word.replace("-", ":") }
  Hardware { bits: try Glibc.parse_ether(with_colons) }
}

pub Ip is Shown {
  fn text(self) -> Text { @bits.be_bytes().map(byte => "{byte}").join(".") }
}

pub Hardware is Shown {
  fn text(self) -> Text {
    u64(@bits).be_bytes()[2..].map(byte => byte.hex(2)).join(":")
  }
}

// Routers list these in place of an address that they don't know.
pub fn Ip.is_placeholder(self) -> Bool { @bits == 0 or @bits == 0xffff_ffff }
pub fn Hardware.is_placeholder(self) -> Bool { @bits == 0 or @bits == 0xffff_ffff_ffff }

// The first three bytes are assigned to the device's maker.
pub fn Hardware.maker(self) -> Int { @bits >> 24 }
