// Short ways for tests to write addresses and dates.
import ./addresses { Hardware, Ip }
import ./stamps { Stamp }

// Returns 192.168.1.N.
pub fn ip(last: u8) -> Ip { Ip { bits: 0xc0a8_0100 + u32(last) } }

// Returns d0:73:d5:00:00:N.
pub fn bulb(last: u8) -> Hardware { Hardware { bits: 0xd073_d500_0000 + Int(last) } }

pub fn stamp(text: Str) -> Stamp { Stamp.parse(text) else panic("the test's date is valid") }
