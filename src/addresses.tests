// These tests call the real glibc.

test "an IPv4 address is read" {
  expect Ip.parse("192.168.1.23") == Ip { bits: 0xc0a8_0117 }
  expect "{Ip { bits: 0xc0a8_0117 }}" == "192.168.1.23"
}

test "a hardware address is read however it's spelled" {
  word = each("d0:73:d5:01:0a:ff", "D0:73:D5:01:0A:FF", "d0:73:d5:1:a:ff", "D0-73-D5-01-0A-FF")
  expect Hardware.parse(word) == Hardware { bits: 0xd073_d501_0aff }
  expect "{Hardware { bits: 0x0073_d501_0aff }}" == "00:73:d5:01:0a:ff"
}

test "what isn't an address is refused" {
  word = each(
    "",
    "lamp",
    "192.168.1",
    "192.168.1.256",
    "192.168.01.5",
    "0x7f.0.0.1",
    " 10.0.0.1",
    "fe80::1",
    "d0:73:d5:01:0a",
    "d0:73:d5:01:0a:",
    "d0:73:d5:01:0g:ff",
    "d0:73:d5-01-0a-ff",
    ":::::",
  )

  expect Ip.parse(word) is none and Hardware.parse(word) is none
}

test "trailing junk is refused" {
  junk = each("x", "0", " ", " x", "\n", ":00", "-00", ".1", ":80", "/24", "\0", "\0x", "é")
  expect Ip.parse("192.168.1.123{junk}") is none
  expect Hardware.parse("d0:73:d5:01:0a:ff{junk}") is none
}

test "junk after a last group of one digit is refused" {
  expect Hardware.parse("d0:73:d5:01:0a:f{each(" ", " x", "\t", "x", ":", "\0")}") is none
}

test "an address reads back, and not with any bytes after it" (
  ip: Ip,
  hardware: Hardware,
  junk: List<u8>,
) {
  expect Ip.parse("{ip}") == ip and Hardware.parse("{hardware}") == hardware
  if junk.is_empty() { return }
  expect Ip.parse(concat(["{ip}", junk])) != ip
  expect Hardware.parse(concat(["{hardware}", junk])) is none
}
