// glibc's address parsers. glibc.c answers the port.
import ./addresses { Ip }

// Each operation returns none unless the whole of `word` is one address.
pub port Glibc {
  // Reads a dotted IPv4 address by inet_pton. The first number is the result's highest byte.
  parse_ipv4(word: [u8]) readonly -> u32?
    guarded claim if result is some(bits) { word == "{Ip { bits }}".bytes }

  // Reads six groups of hex digits by ether_aton_r. The first is the highest of the 48 bits.
  parse_ether(word: [u8]) readonly -> Bits48?
}

pub type Bits48 = Int where 0 <= it < 1 << 48
