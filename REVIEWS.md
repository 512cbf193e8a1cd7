# Reviews

## 2027-01-07, of commit 10815ab
Two small bugs, and some deliberate rules that can send a scene to the wrong lamp.

**Tried,** on the built program:
- Listings from `arp -a`, `ip neigh`, Windows, dnsmasq, CSV and HTML, with repeated, cut and garbled rows, with and without `--skip-damaged`.
- Scene files with odd bytes, line ends, headings and dates.
- Links, pipes, `..` and names that aren't UTF-8 in paths, a full standard output, a cut or older repairs.json, and eight runs at once.
- Swaps, chains and repeats of `--replaced`.
- Over a thousand random lives of restarts, edits and answers, against known true bulbs. The wrong lamps that I traced came from limits that README.md gives (6 and 7 below).
- 150 repairs in a row of 100 scenes. The last took 0.1 s, with repairs.json at 12 MB.

Below, A is d0:73:d5:00:00:01, B is d0:73:d5:00:00:02, and C and D are other bulbs. Unless it says otherwise, the listings of 2026-11-01 and 2026-11-03 have Bed (A) at 192.168.1.20 and Kitchen (B) at 192.168.1.21, and the scene is:

    [Bedtime]
    saved = 2026-11-02
    bulb = 192.168.1.20 warm
    bulb = 192.168.1.21 off

### Bugs
**1. A skipped line casts no doubt if its bulb has junk and groups of one digit.** Run with `--skip-damaged`, and with this as 2026-11-09.txt:

    Bed  192.168.1.21  d0:73:d5:00:00:01
    Kitchen  192.168.1.20  d0:73:d5:00:00:02
    Bed  192.168.1.22  d0:73:d5:0:0:1x

- Right: the scene's line 3 is left alone, with exit 1. README.md says that a skipped line casts doubt if it has "the bulb in full, with or without junk", and NOTES.md allows groups of one digit. That's what happens with `d0:73:d5:00:00:01x`, and with `d0:73:d5:0:0:1`.
- Seen: it warns of the skip, changes line 3 to 192.168.1.21, and exits with 0.
- `MAC:d0:73:d5:0:0:1` does the same. It also fails to hold up the identification: add 2026-11-02.txt, with Kitchen's usual row and `Bed 192.168.1.22 MAC:d0:73:d5:0:0:1`, and drop the third row above. Line 3 is changed, though with `MAC:d0:73:d5:00:00:01` it's left alone.

**2. Ordinary names are cut, so different lamps get the same name.** Give the two early listings the CSV row `"1st floor",192.168.1.20,d0:73:d5:00:00:01`, and give 2026-11-09.txt only `"2nd floor",192.168.1.24,3c:22:fb:00:00:09`.

- Right: the report and the history say "1st floor" and "2nd floor", and nothing is suggested, since the two share neither a name nor a maker. README.md says that a CSV export works, and no rule there or in NOTES.md shortens a name.
- Seen: both are called "floor", and the report says `perhaps replaced by floor (3c:22:fb:00:00:09) at 192.168.1.24: the same name`. `--means "3=2nd floor"` is refused, as no listing has it.
- Likewise, `"Lamp (left)"` and `"Lamp (right)"` both become "Lamp". A table whose first column is a status names every device "Online". An `arp -a` row with `?` for a name renames Bed to "at". No address is changed because of this, unless the user accepts the suggestion.

### For the owner to decide
Each of these follows a written rule or a known limit, and I saw each one. They end with exit 0 and no warning, unless it says otherwise. The first three aren't in README.md's list of what can send an entry to the wrong lamp.

1. **Accepting the program's own suggestion can cancel an earlier replacement, and move another lamp's entries.** Two bulbs change lamps (`--replaced A=B --replaced B=A`). Later B dies, the report suggests C, and the user gives `--replaced B=C`. That cancels B=A, so *both* of Bedtime's lines go to C, and A's lamp drops out of the scene. Reusing an old bulb ends the same way: after A=C, A goes to the hall, dies there, and A=D sends Bedtime to the hall. Should a run say what it cancels, or should a later replacement leave the earlier one in force?
2. **Changing two bulbs back does nothing.** A second `--replaced A=B --replaced B=A`, after a new listing, is a repeat. It says "2 already right", with both lines on the wrong lamp.
3. **Adding the forgotten half of a swap undoes the first half.** After `--replaced A=B`, a run with `--replaced A=B --replaced B=A` sends both lines to A, although "one run's replacements apply at once". Similarly, after `--means 3=A` and then `--replaced A=C`, a run that repeats both sends line 3 back to A.
4. **A scene that was put right by hand before the first run is swapped back,** if it kept its date. That's likely for a new user, who has been mending scenes by hand until now.
5. **A newest listing that's cut short in its last address is believed.** `Kitchen d0:73:d5:00:00:02 192.168.1.2` sends line 4 to 192.168.1.2.
6. **An edit that makes a scene read as it once did passes for that older scene.** That happens if an address is changed back by hand, or if lines with the same settings are reordered. The entry is then sent to the bulb that was in that position before.
7. **A renamed scene with a line added by hand is trusted,** if the file's last run had no listing from after the scene's date. That's the state just after a fresh start. The new line went to the bulb that had its address on that date.
8. **A scene with the newest listing's own date is caught by a replacement.** The old bulb's new scene, saved just as a fresh start says to, goes to the new bulb.
9. **A second bulb on a line can be lost.** After a swap, `bulb = 192.168.1.20;192.168.1.21` has 192.168.1.21 twice. So does a line whose second address has a port, or follows a no-break space.
10. **`#` in a listing.** A row for `#2 lamp` that shares the bulb's address casts no doubt. `Bed offline d0:73:d5:00:00:01 # was 192.168.1.30` sends line 3 to 192.168.1.30.
11. **Some skipped rows at the bulb's address cast no doubt,** beyond the warning that they were skipped. Beside a sound row for the bulb at 192.168.1.21, those are another device's rows with `192.168.1.021` or `192.168.1.2?`, or with a hardware address that's cut to `d0:73` or `30:52:53:00`. The last two don't need `--skip-damaged`.
12. **A repairs.json that holds just `{}` swaps a corrected scene back,** without `--first-run`.

Two things do no harm to a scene. A listing that's a link to a file outside the folder is refused, with advice about package.stet that a user can't follow. And the corrected copy of a scene file with mode 600 gets mode 644.
