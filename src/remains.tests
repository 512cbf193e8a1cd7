import ./listings { DamagedLine, Listing }
import ./samples { bulb, ip, stamp }

fn damaged_lines(line: Str) -> List<DamagedLine> {
  Listing.parse(stamp("2026-11-02"), "192.168.1.9 d0:73:d5:00:00:09\n{line}").damaged_lines
}

// Whether the line casts doubt on bulb 1 being at 192.168.1.20.
fn doubts(line: Str, is_shown: Bool) -> Bool {
  [damaged] = damaged_lines(line) else panic("the test's line is damaged")
  damaged.remains.casts_doubt(ip(20), bulb(1), is_shown)
}

test "a line that has the address or the bulb in full casts doubt, whatever else is listed" {
  line = each(
    "Kitchen 192.168.1.20 d0:73:d5:00:00:02x",
    "Kitchen 192.168.1.20x d0:73:d5:00:00:02",
    "Kitchen 192.168.1.20d0:73:d5:00:00:02",
    "Kitchen ip=192.168.1.20 mac=d0:73:d5:00:00:02",
    "Kitchen,192.168.1.200/192.168.1.20,d0:73:d5:00:00:02",
    "Kitchen 192.168.1.21 192.168.1.20 d0:73:d5:00:00:02",
    "Kitchen 3.0.0.4.386_51665 192.168.1.20 d0:73:d5:00:00:02",
    "Bedside 192.168.1.30x d0:73:d5:0:0:1",
    "Bedside 192.168. d0:73:d5:00:00:01",
    "Bedside 192.168.1.30 MAC:D0-73-D5-00-00-01",
    "Bedside 192.168.1.30 d0:73:d5:00:00:0100",
    "192.168.1.30 D0-73-D5-0-0-1x",
    "Bedside 192.168.1.30 d0:73:d5:00:00:02 d0:73:d5:00:00:01",
    "Bedside 192.168.1.20x d0:73:d5:00:00:01",
  )

  expect doubts(line, each(true, false))
}

test "a word that could have been the address or the bulb casts doubt, unless a sound line has both" {
  line = each(
    "192.168.1 d0:73:d5:00:00:02",
    "192.168.1.2O d0:73:d5:00:00:02",
    "192.168.1.?? d0:73:d5:00:00:02",
    "192.168.1.999 d0:73:d5:00:00:02",
    "192.168.1.200x d0:73:d5:00:00:02",
    "192.168.1.020 d0:73:d5:00:00:02",
    "192.168.1.30 d0:73:d5:00",
    "192.168.1.30 d0:73:d5:00:0g:01",
  )

  expect doubts(line, is_shown: false) and not doubts(line, is_shown: true)
}

test "a heading or another device's line casts no doubt" {
  line = each(
    "Subnet 192.168.1.0/24",
    "Firmware Version: 3.0.0.4.386_51665",
    "Pool 192.168.1.20-192.168.1.99",
    "Offline 0.0.0.0 d0:73:d5:00:00:01x",
    "Printer 192.168.1.50 a4:5d:36:00:00:07x 2.0",
    "Printer 192.168.1.50 a4:5d:36",
    "Printer 192.168.1.50x a4:5d:36:00:00:07",
    "Kitchen ip=192.168.1.21 mac=d0:73:d5:00:00:02",
    "Camera 192.168.1.200 192.168.1.2 00:62:6e:00:00:08",
  )

  expect not doubts(line, each(true, false))
}

// Each line has just one of the two, as its second word.
test "no slip of one byte, and no cut in it, hides the address or the bulb on a damaged line" {
  line = each("d0:73:d5:00:00:02 192.168.1.20", "192.168.1.30 d0:73:d5:00:00:01")
  for at in 0..line.size {
    var texts: List<Text> = [line[..at] + line[at + 1..]]
    if at > line.find_or_end(' ') { texts.push(line[..at]) }
    for slip in ["0", "9", "f", "x", ".", ":", "-", ",", "\0"] {
      texts.push(line[..at] + slip + line[at..])
      texts.push(line[..at] + slip + line[at + 1..])
    }

    for text in texts {
      expect damaged_lines(text).is_empty() or doubts(text, is_shown: false)
    }
  }
}

table Junk | text: Str {
  nothing  | ""
  letter   | "x"
  label    | "MAC:"
  setting  | "mac="
  word     | "expired"
  zeros    | "00"
  group    | "-00"
  foreign  | "é"
}

test "any form of the bulb that a sound line allows is in full on a skipped one, whatever its junk" (
  groups: [(u8, Bool, Bool); 6],
  has_dashes: Bool,
) {
  // Half of the bytes are small, since only those have two forms.
  form = groups
    .map(
      ((byte, is_small, is_short)) => (if is_small { byte % 16 } else { byte }).hex(
        if is_short { 1 } else { 2 }
      )
    )
    .join(if has_dashes { "-" } else { ":" })

  for cased in [form, form.upper_ascii()] {
    [device] = Listing.parse(stamp("2026-11-02"), "192.168.1.30 {cased}").devices else return
    for before in Junk.all {
      for after in Junk.all {
        [line] =
          damaged_lines("192.168.1.30x {before.text}{cased}{after.text}") else panic("it's damaged")
        expect line.remains.casts_doubt(ip(20), device.hardware, is_shown: true)
      }
    }
  }
}

test "a group of one digit isn't found in another group of two" {
  other = each("d0:73:d5:00:00:10x", "d0:73:d5:0:0:12x", "MAC:d0:73:d5:0:0:1a", "d0:73:d5:0:10:1x")
  expect not doubts("192.168.1.30 {other}", is_shown: true)
}
