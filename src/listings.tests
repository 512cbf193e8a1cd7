import ./samples { bulb, ip, stamp }

fn parse_unchecked(text: [u8]) -> Listing { Listing.parse(stamp("2026-11-02"), text) }

fn parse(text: [u8]) -> Listing {
  listing = parse_unchecked(text)
  listing.check(skips_damaged: false)
  listing
}

// Returns the number and the fault of the line that stops the reading.
fn stopped_by(text: [u8]) -> (Int, Fault)? {
  _ = parse(text) catch :damaged(line) { return (line.line_number, line.fault) }
  none
}

test "a device is found in any of the usual layouts" {
  text = each(
    "192.168.1.20 d0:73:d5:00:00:01 Bedside lamp 2",
    "Name            Address       MAC\nBedside lamp 2  192.168.1.20  D0-73-D5-00-00-01  Wi-Fi\n",
    "\u{feff}\"Bedside lamp 2\",\"d0:73:d5:00:00:01\",\"192.168.1.20\",\"23:59:01\"\r\n",
    "| 1 | d0:73:d5:0:0:1 | 192.168.1.20\u{a0}| Bedside lamp 2 |",
    "1793655000 d0:73:d5:00:00:01 192.168.1.20 Bedside lamp 2 01:d0:73:d5:00:00:01\n",
    "# 192.168.1.9 d0:73:d5:00:00:09\nBedside lamp 2 (192.168.1.20) d0:73:d5:00:00:01 fe80::1:2:3:4",
  )

  expect parse(text).devices == [Device { ip: ip(20), hardware: bulb(1), name: "Bedside lamp 2" }]
}

test "a name may be missing, have many dashes, or not be UTF-8" {
  expect parse("1793655000 d0:73:d5:00:00:01 192.168.1.20 * *").devices[0].name is none
  expect parse("192.168.1.20 d0:73:d5:00:00:01 lamp-by-the-big-red-sofa").devices[0].name
    == "lamp-by-the-big-red-sofa"
  expect parse(concat(["192.168.1.20 d0:73:d5:00:00:01 K", [0xfc], "che"])).devices[0].name
    == "K\u{fffd}che"
}

test "a line with only one of the addresses is skipped and noted" {
  line = each(
    "Gateway 192.168.1.1",
    "d0:73:d5:00:00:02 offline",
    "0.0.0.0 d0:73:d5:00:00:02",
    "192.168.1.21 00:00:00:00:00:00",
    "fd00::5 d0:73:d5:00:00:01",
  )

  listing = parse("192.168.1.20 d0:73:d5:00:00:01\n{line}")
  expect listing.devices.size == 1 and listing.incomplete_lines == [2]
}

test "an address with trailing junk stops the reading" {
  junk = each("x", "00", ":00", "/24", ".5")
  expect stopped_by("\n192.168.1.20{junk} d0:73:d5:00:00:01") is some((2, :invalid(_)))
  expect stopped_by("\n192.168.1.20 d0:73:d5:00:00:01{junk}") is some((2, :invalid(_)))
}

test "an IPv4 address that's cut short stops the reading" {
  network = each("192.168.1", "10.0.0", "172.16.30")
  word = network.first_bytes(each(network.cut('.').0.size + 1..network.size + 1))
  line = each("{word} d0:73:d5:00:00:02", "Lamp,d0:73:d5:00:00:02,{word}", "Lamp {word}")
  whole = "{network}.20 d0:73:d5:00:00:01"
  expect stopped_by("{whole}\n{line}") == (2, :cut_short(word))
  expect stopped_by("{line}\n{whole}") == (1, :cut_short(word))
}

test "an IPv4 address that has lost its last number stops the reading, even beside a whole one" {
  line = "192.168.1.20 d0:73:d5:00:00:01 192.168.1"
  expect stopped_by(line) == (1, :cut_short("192.168.1"))
  expect stopped_by("{line}.") == (1, :invalid("192.168.1."))
}

test "a version, a band or a date isn't an address that's cut short" {
  word = each("2.4", "1.10.2", "10.11.2026", "10.01.26", "100.0")
  listing = parse("Router {word}\n10.0.0.2 d0:73:d5:00:00:01 {word}\nd0:73:d5:00:00:02 {word}")
  expect listing.devices.size == 1 and listing.incomplete_lines == [3]
  expect parse("10.0.0.2 d0:73:d5:00:00:01 Windows {each("10.0", "10.0.19045")}") succeeds
}

test "a damaged hardware address stops the reading, even beside a valid one" {
  word = each(
    "d0:73:d5:00:00:02:03",
    "d0:73:d5:00:00:02:03:04",
    "00:17:88:00:00:02:03:04",
    "d0:73:d5:00:00:01x",
    "d0:73:d5:00:00:002",
    "d0:73:d5:00:0g:02",
    "d0:73:d5::00:02",
    "d0:73:d500:00:02",
    "d0:73:d5:00.00:02",
    "d0:73:d5:00:00:",
    "00:17:88:00:00",
    "d0:73:d5:00",
    "d0:73:d5",
  ).replace(":", each(":", "-"))

  valid = "d0:73:d5:00:00:01"
  line = each("192.168.1.20 {word}", "192.168.1.20 {valid} {word}", "{word},{valid}", "{word}")
  expect stopped_by("192.168.1.9 d0:73:d5:00:00:09\n{line}") == (2, :invalid(word))
}

expect stopped_by("192.168.1.20 d0:73:d5-00-00-02") is some((1, :invalid(_)))
expect stopped_by("192.168.1.20 d0:73:d5:00:00:01:d0:73:d5:00:00:02") is some((1, :invalid(_)))

test "a client id, an IPv6 address, a time or a name isn't a damaged hardware address" {
  word = each(
    "01:d0:73:d5:00:00:02",
    "1:d0:73:d5:0:0:1",
    "00:d0:73:d5:00:00:01",
    "ff:d5:00:00:01:00:01:00:01:2c:5f:1a:9b:d0:73:d5:00:00:01",
    "2001:db8:1:2:3:4:5:6",
    "::1:2:3:4:5",
    "01:23:59:01",
    "2026-11-02T21:30:05-08:00",
    "tv-in-the-big-living-room",
    "LIFX-D5-00-01",
  )

  expect parse("192.168.1.20 d0:73:d5:00:00:01 {word}").devices.map(device => device.hardware)
    == [bulb(1)]
}

test "the IPv6 lines of a lease file are passed over" {
  id = "00:01:00:01:2c:5f:1a:9b:d0:73:d5:00:00:01"
  listing = parse("1793655000 d0:73:d5:00:00:01 192.168.1.20 * *\nduid {id}\n1 77 fd00::5 * {id}")
  expect listing.devices.size == 1 and listing.incomplete_lines.is_empty()
}

// Damage can also leave a valid address, such as 192.168.1.2, which no reader could tell.
test "no slip of one byte, and no cut, loses a line in silence" {
  line = "192.168.1.20 d0:73:d5:00:00:01"
  for at in 0..line.size {
    var damaged: List<Text> = [line[..max(at, "192.".size)], line[..at] + line[at + 1..]]
    for slip in ["0", "f", "x", ".", ":", "-", ",", "\0"] {
      damaged.push(line[..at] + slip + line[at..])
      damaged.push(line[..at] + slip + line[at + 1..])
    }

    for text in damaged {
      both = "192.168.1.9 d0:73:d5:00:00:09\n{text}"
      if stopped_by(both) is some((2, :invalid(_) | :cut_short(_))) { continue }
      listing = parse(both)
      expect listing.devices.size == 2 or listing.incomplete_lines == [2]
    }
  }
}

test "whatever is in front of its addresses, a device's line is read or refused" (
  junk: Text,
  ip: Ip,
  hardware: Hardware,
) {
  if ip.is_placeholder() or hardware.is_placeholder() { return }
  front = junk.replace("\n", "").replace("\r", "") + each("", "=", ":", "a", "1", "\u{200b}")
  address = "{hardware}".replace(":", each(":", "-")).replace(each(":0", "::"), ":")
  line = each("{front}{ip} {address}", "{ip} {front}{address}", "{front}{address},{front}{ip}")
  listing = parse("192.168.1.9 d0:73:d5:00:00:09\nLamp {line}") catch _ { return }
  expect listing.devices.size == 2
}

test "a heading, a version or an IPv6 address isn't a device with junk in front" {
  line = each(
    "http://192.168.1.1/devices",
    "Firmware v1.2.3.4",
    "MAC:d0:73:d5:00:00:09",
    "WAN 192.168.0.2 2001:db8:85a3:1:211:22ff:fe33:4455 2026-11-02T21:30:05-08:00",
  )

  expect parse("{line}\n192.168.1.20 d0:73:d5:00:00:01 http://192.168.1.20").devices.size == 1
}

test "two exports can be joined, each with its byte order mark" {
  text = "\u{feff}192.168.1.20 d0:73:d5:00:00:01\n\u{feff}192.168.1.21 d0:73:d5:00:00:02"
  expect parse(text).devices.map(device => device.ip) == [ip(20), ip(21)]
}

test "a carriage return ends a line" {
  listing = parse("192.168.1.9 d0:73:d5:00:00:09\n192.168.1.30 pending\rd0:73:d5:00:00:01 offline")
  expect listing.devices.map(device => device.ip) == [ip(9)]
  expect parse("# Wi-Fi\r192.168.1.20 d0:73:d5:00:00:01").devices.size == 1
}

type LineKind = device | only_ip | only_hardware | comment | heading

table LineEnd | text: Str {
  lf          | "\n"
  cr_lf       | "\r\n"
  cr          | "\r"
}

test "each line is read by itself, however it ends" (lines: List<(LineKind, u8, LineEnd)>) {
  var text = "192.168.1.9 d0:73:d5:00:00:09\n"
  var expected = parse(text)
  for at, (kind, number, end) in lines {
    device = Device { ip: ip(number), hardware: bulb(number) }
    line: Text = match kind {
      :device => "{device.ip} {device.hardware}"
      :only_ip => "{device.ip}"
      :only_hardware => "{device.hardware}"
      :comment => "# {device.ip} {device.hardware}"
      :heading => "Devices"
    }

    text.add(line + end.text)
    if kind is :device { expected.devices.push(device) }
    if kind is :only_ip | :only_hardware { expected.incomplete_lines.push(at + 2) }
  }

  expect parse(text) == expected
}

test "a line that could mean two devices stops the reading" {
  extra = each("192.168.1.21", "d0:73:d5:00:00:02")
  expect stopped_by("192.168.1.20 d0:73:d5:00:00:01 {extra}") == (1, :crowded)
}

// Otherwise a failed download would make every bulb seem to have vanished.
expect parse("") fails :no_devices
expect parse("Please log in") fails :no_devices

test "a damaged listing is read or refused, and never panics" (position: u8, damage: List<u8>) {
  text = "Lamp, 192.168.1.20, d0:73:d5:00:00:01\n192.168.1.21 d0-73-d5-00-00-02 Hall\n".bytes
  at = Int(position) % text.size
  _ = parse(concat([text[..at], damage, text[at + 1..]])) catch _ { return }
}

table Damage   | line: Str                                     | fault: Fault {
  subnet       | "Subnet 192.168.1.0/24"                       | :invalid("192.168.1.0/24")
  firmware     | "Firmware Version: 3.0.0.4.386_51665"         | :invalid("3.0.0.4.386_51665")
  junk_after   | "192.168.1.50 a4:5d:36:00:00:07x"             | :invalid("a4:5d:36:00:00:07x")
  junk_before  | "*192.168.1.50 a4:5d:36:00:00:07"             | :invalid("*192.168.1.50")
  cut          | "192.168.1 a4:5d:36:00:00:07"                 | :cut_short("192.168.1")
  cut_twice    | "Printer 192.168 192.168.1"                   | :cut_short("192.168")
  cut_beside   | "192.168.1.50 a4:5d:36:00:00:07 192.168.1"    | :cut_short("192.168.1")
  cut_and_junk | "192.168.1 a4:5d:36:00:00:07x"                | :invalid("a4:5d:36:00:00:07x")
  two_ips      | "192.168.1.60 192.168.1.61 00:62:6e:00:00:08" | :crowded
  two_hardware | "192.168.1.60 0:62:6e:0:0:8 0:62:6e:0:0:9"    | :crowded
}

type MixedLine = device(u8) | only_ip(u8) | damaged(Damage)

test "each damaged line is set aside once, and the rest reads as if it were commented out" (
  lines: List<(MixedLine, LineEnd)>,
) {
  var text = "192.168.1.9 d0:73:d5:00:00:09\n"
  var commented = copy text, expected = List<(Int, Fault)>()
  for at, (kind, end) in lines {
    line: Text = match kind {
      :device(number) => "{ip(number)} {bulb(number)}"
      :only_ip(number) => "{ip(number)}"
      :damaged(damage) => damage.line
    }

    if kind is :damaged(damage) {
      expected.push((at + 2, damage.fault))
      commented.add("#")
    }

    text.add(line + end.text)
    commented.add(line + end.text)
  }

  listing = parse_unchecked(text)
  expect Listing { ..listing, damaged_lines: [] } == parse(commented)
  expect listing.damaged_lines.map(line => (line.line_number, line.fault)) == expected
}

// What's plainly damaged is reported before what's only suspected of being cut short.
expect stopped_by("192.168.1.20 d0:73:d5:00:00:01 192.168.1\n10.0.0.1x") is some((2, :invalid(_)))
