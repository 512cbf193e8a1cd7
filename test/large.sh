#!/bin/sh
# Repairs 1,000 scenes from ten years of daily listings of 250 devices, whose addresses all move
# along by one every 30 days. It runs in an empty folder.
set -eu

mkdir listings
seq 0 3649 | sed 's/.*/2015-01-01 + & days/' | date -u -f - +%F > dates
awk '
  function address(device, day) { return "192.168.1." (2 + (device + int(day / 30)) % 250) }
  {
    date[NR - 1] = $0
    file = "listings/" $0 ".txt"
    for (device = 0; device < 250; device++)
      printf "%s d0:73:d5:00:00:%02x lamp-%d\n", address(device, NR - 1), device, device > file
    close(file)
  }
  END {
    for (scene = 0; scene < 1000; scene++) {
      day = (scene % 120) * 30 + 1 + scene % 28
      heading = "[Scene " scene "]\nsaved = " date[day]
      print heading > "scenes.ini"
      print heading > "expected"
      for (device = scene % 240; device < scene % 240 + 10; device++) {
        print "bulb = " address(device, day) " on" > "scenes.ini"
        print "bulb = " address(device, NR - 1) " on" > "expected"
      }
    }
  }
' dates

"$PROGRAM" listings scenes.ini --out fixed --first-run > report
cmp expected fixed/scenes.ini
test "$(tail -n 1 report)" = '10000 corrected, 0 already right, 0 left alone'

"$PROGRAM" listings fixed/scenes.ini --out again > report
cmp expected again/scenes.ini
test "$(cat report)" = '0 corrected, 10000 already right, 0 left alone'

# Every entry is answered with the next lamp along, and then each lamp is replaced by the one before.
means=$(awk '/^.Scene/ { device = ($2 + 0) % 240 } /^bulb/ { print "--means " NR "=lamp-" ++device % 250 }' scenes.ini)
"$PROGRAM" listings again/scenes.ini --out answered $means > report
test "$(tail -n 1 report)" = '10000 corrected, 0 already right, 0 left alone'

replaced=$(seq 0 249 | awk '{ print "--replaced lamp-" ($1 + 1) % 250 "=lamp-" $1 }')
"$PROGRAM" listings answered/scenes.ini --out replaced $replaced > report
cmp expected replaced/scenes.ini

# Every listing gets two headings and a printer's garbled row, each of which is warned of once.
for listing in listings/*.txt; do
  printf 'Subnet 192.168.1.0/24\nFirmware 3.0.0.4.386_51665\n192.168.1.254x a4:5d:36:00:00\n' >> "$listing"
done

cat listings/*.txt | cksum > kept
"$PROGRAM" listings scenes.ini --out skipped --skip-damaged > report 2> warnings
cmp expected skipped/scenes.ini
test "$(wc -l < warnings)" = 10950
test "$(sort -u warnings | grep -c ': line 25[123]: skipped, as ')" = 10950
cat listings/*.txt | cksum | cmp kept -
