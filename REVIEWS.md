# Reviews

## 2027-01-07, of commit 10815ab
Two small bugs, and some deliberate rules that can send a scene to the wrong lamp.

**Tried,** on the built program:
- Listings from `arp -a`, `ip neigh`, Windows, dnsmasq, CSV and HTML, with repeated, cut and garbled rows, with and without `--skip-damaged`.
- Scene files with odd bytes, line ends, headings and dates.
- Links, pipes, `..` and names that aren't UTF-8 in paths, a full standard output, a cut or older repairs.json, and eight runs at once.
- Swaps, chains and repeats of `--replaced`.
- Over a thousand random lives of restarts, edits and answers, against known true bulbs. The wrong lamps that I traced came from limits that README.md gives (6 and 7 below).
- 150 repairs in a row of 100 scenes. The last took 0.1 s, with repairs.json at 12 MB.

Below, A is d0:73:d5:00:00:01, B is d0:73:d5:00:00:02, and C and D are other bulbs. Unless it says otherwise, the listings of 2026-11-01 and 2026-11-03 have Bed (A) at 192.168.1.20 and Kitchen (B) at 192.168.1.21, and the scene is:

    [Bedtime]
    saved = 2026-11-02
    bulb = 192.168.1.20 warm
    bulb = 192.168.1.21 off

### Bugs
**1. A skipped line casts no doubt if its bulb has junk and groups of one digit.** Run with `--skip-damaged`, and with this as 2026-11-09.txt:

    Bed  192.168.1.21  d0:73:d5:00:00:01
    Kitchen  192.168.1.20  d0:73:d5:00:00:02
    Bed  192.168.1.22  d0:73:d5:0:0:1x

- Right: the scene's line 3 is left alone, with exit 1. README.md says that a skipped line casts doubt if it has "the bulb in full, with or without junk", and NOTES.md allows groups of one digit. That's what happens with `d0:73:d5:00:00:01x`, and with `d0:73:d5:0:0:1`.
- Seen: it warns of the skip, changes line 3 to 192.168.1.21, and exits with 0.
- `MAC:d0:73:d5:0:0:1` does the same. It also fails to hold up the identification: add 2026-11-02.txt, with Kitchen's usual row and `Bed 192.168.1.22 MAC:d0:73:d5:0:0:1`, and drop the third row above. Line 3 is changed, though with `MAC:d0:73:d5:00:00:01` it's left alone.

**2. Ordinary names are cut, so different lamps get the same name.** Give the two early listings the CSV row `"1st floor",192.168.1.20,d0:73:d5:00:00:01`, and give 2026-11-09.txt only `"2nd floor",192.168.1.24,3c:22:fb:00:00:09`.

- Right: the report and the history say "1st floor" and "2nd floor", and nothing is suggested, since the two share neither a name nor a maker. README.md says that a CSV export works, and no rule there or in NOTES.md shortens a name.
- Seen: both are called "floor", and the report says `perhaps replaced by floor (3c:22:fb:00:00:09) at 192.168.1.24: the same name`. `--means "3=2nd floor"` is refused, as no listing has it.
- Likewise, `"Lamp (left)"` and `"Lamp (right)"` both become "Lamp". A table whose first column is a status names every device "Online". An `arp -a` row with `?` for a name renames Bed to "at". No address is changed because of this, unless the user accepts the suggestion.

### For the owner to decide
Each of these follows a written rule or a known limit, and I saw each one. They end with exit 0 and no warning, unless it says otherwise. The first three aren't in README.md's list of what can send an entry to the wrong lamp.

1. **Accepting the program's own suggestion can cancel an earlier replacement, and move another lamp's entries.** Two bulbs change lamps (`--replaced A=B --replaced B=A`). Later B dies, the report suggests C, and the user gives `--replaced B=C`. That cancels B=A, so *both* of Bedtime's lines go to C, and A's lamp drops out of the scene. Reusing an old bulb ends the same way: after A=C, A goes to the hall, dies there, and A=D sends Bedtime to the hall. Should a run say what it cancels, or should a later replacement leave the earlier one in force?
2. **Changing two bulbs back does nothing.** A second `--replaced A=B --replaced B=A`, after a new listing, is a repeat. It says "2 already right", with both lines on the wrong lamp.
3. **Adding the forgotten half of a swap undoes the first half.** After `--replaced A=B`, a run with `--replaced A=B --replaced B=A` sends both lines to A, although "one run's replacements apply at once". Similarly, after `--means 3=A` and then `--replaced A=C`, a run that repeats both sends line 3 back to A.
4. **A scene that was put right by hand before the first run is swapped back,** if it kept its date. That's likely for a new user, who has been mending scenes by hand until now.
5. **A newest listing that's cut short in its last address is believed.** `Kitchen d0:73:d5:00:00:02 192.168.1.2` sends line 4 to 192.168.1.2.
6. **An edit that makes a scene read as it once did passes for that older scene.** That happens if an address is changed back by hand, or if lines with the same settings are reordered. The entry is then sent to the bulb that was in that position before.
7. **A renamed scene with a line added by hand is trusted,** if the file's last run had no listing from after the scene's date. That's the state just after a fresh start. The new line went to the bulb that had its address on that date.
8. **A scene with the newest listing's own date is caught by a replacement.** The old bulb's new scene, saved just as a fresh start says to, goes to the new bulb.
9. **A second bulb on a line can be lost.** After a swap, `bulb = 192.168.1.20;192.168.1.21` has 192.168.1.21 twice. So does a line whose second address has a port, or follows a no-break space.
10. **`#` in a listing.** A row for `#2 lamp` that shares the bulb's address casts no doubt. `Bed offline d0:73:d5:00:00:01 # was 192.168.1.30` sends line 3 to 192.168.1.30.
11. **Some skipped rows at the bulb's address cast no doubt,** beyond the warning that they were skipped. Beside a sound row for the bulb at 192.168.1.21, those are another device's rows with `192.168.1.021` or `192.168.1.2?`, or with a hardware address that's cut to `d0:73` or `30:52:53:00`. The last two don't need `--skip-damaged`.
12. **A repairs.json that holds just `{}` swaps a corrected scene back,** without `--first-run`.

Two things do no harm to a scene. A listing that's a link to a file outside the folder is refused, with advice about package.stet that a user can't follow. And the corrected copy of a scene file with mode 600 gets mode 644.

## 2027-01-07, a second review, of commit c160861
Three more bugs. Two can send an entry to the wrong lamp with exit 0, though each takes an unusual start, and one is in the report. The code is as the review above found it, so its findings stand too.

**Tried,** on the built program, where that review didn't:
- Empty, repeated and malformed arguments, dates at their limits, folders and pipes among the listings, a 50 MB word, and a missing .foreign folder.
- Names in older encodings, several scene files with one record, and edits that are undone.
- 9,000 runs with restarts, answers, replacements and unedited copies at other paths, against a separate model. The scenes, exit codes, history and suggestions all matched it exactly.
- 400 first runs, killed at random moments. The next run was always right.
- Three years of hourly listings, with two skipped lines and a new phone in each, and 1,000 entries. It took 7 s.

A, B, the early listings and the Bedtime scene, s.ini, are as above. C is d0:73:d5:00:00:03. Unless it says otherwise, this is 2026-11-09.txt:

    Bed  192.168.1.21  d0:73:d5:00:00:01
    Kitchen  192.168.1.20  d0:73:d5:00:00:02
    Hall  192.168.1.22  d0:73:d5:00:00:03

### Bugs
**1. Scenes with different names are taken for one, if the names aren't UTF-8.** These are "Кухня" and "Вечер" in Windows-1251:

    printf '[\xca\xf3\xf5\xed\xff]\nsaved = 2026-11-02\nbulb = 192.168.1.20 on\n' > a.ini
    printf '[\xc2\xe5\xf7\xe5\xf0]\nsaved = 2026-11-02\nbulb = 192.168.1.20 on\n' > b.ini
    which-bulb listings b.ini --out fixed --first-run
    which-bulb listings a.ini --out fixed --means 3=Hall
    which-bulb listings b.ini --out fixed

- Right: the last run sends b.ini's entry to Bed at 192.168.1.21, as the first did. Nobody answered for it (rule 1), and each scene has "a name of its own", as README.md asks. Nothing says that a scene file has to be UTF-8. With the names in UTF-8, the answer stays with its own scene.
- Seen: `line 3: 192.168.1.20 is now 192.168.1.22, for Hall`, with exit 0.
- It does harm with no answer too. Give b.ini 192.168.1.21, and run a.ini and then b.ini. That says "1 already right", with exit 0, though the entry meant Kitchen and now points at Bed. With both scenes in one file, the swap is corrected, and the next run leaves both alone as edited.
- The headings `[Bedtime] a` and `[Bedtime] b` share an answer in the same way. And two devices with the Windows-1251 names above are said to have "the same name".

**2. After an edit by hand that was undone, an answer doesn't reach the scene as it was before its repair.**
1. Run s.ini with `--first-run`, before there's a 2026-11-09.txt. Then add that listing.
2. Swap the two addresses in s.ini by hand, and run it. Both are left alone, as they should be. Undo the edit.
3. Run s.ini with `--out fixed`. Both are corrected.
4. Run fixed/scenes.ini with `--out settled --means 3=Hall --means 4=Kitchen`. Line 3 goes to Hall.
5. Run s.ini again.

- Right: line 3 goes to Hall, as it does without step 2, or at worst is left alone. NOTES.md says that an answer "holds for every copy of the scene, before or after any repair", and see rule 8. Its exception for an edited scene doesn't fit, since fixed/scenes.ini is the program's own untouched correction of s.ini.
- Seen: `line 3: 192.168.1.20 is now 192.168.1.21, for Bed`, with exit 0.
- Also, a plain run of fixed/scenes.ini after step 3 leaves both entries alone, as edited or too like another. That's what would lead a user to step 4.

**3. The report gives one address, and says what the listings have for another.** Correct s.ini. Then add a forgotten 2026-11-02.txt, with Bed at 192.168.1.21 and Kitchen at 192.168.1.20, and run the corrected file. The entries are rightly left alone, but it prints:

    Bedtime, line 3: 192.168.1.21 is left alone: the listings around 2026-11-02 disagree
      on 2026-11-01 it was Bed (d0:73:d5:00:00:01), which is now at 192.168.1.21
      on 2026-11-02 it was Kitchen (d0:73:d5:00:00:02), which is now at 192.168.1.20

- Right: it says that these lines are about 192.168.1.20, which the entry had when it was saved. That address isn't shown with them, and of 192.168.1.21 both are false: the listings say just the opposite. The user reads these lines to choose an answer.
- Thinning out listings does it too. After the repair, replace 2026-11-01.txt by a 2026-10-20.txt that has only Kitchen at 192.168.1.21. It says `192.168.1.21 is left alone: no listing from before 2026-11-02 has it`, though that listing does.

### For the owner to decide
Each of these follows a written rule, or breaks none, and I saw each one. The numbers go on from the review above. Items 17 to 19 end with exit 0 and no warning, and aren't in README.md's list of what can send an entry to the wrong lamp.

13. **`--out` can write over another of your scene files.** With scenes.ini and holiday.ini in one folder, `which-bulb listings holiday.ini --out .` replaces scenes.ini with the holiday scenes, with exit 0 and no copy kept. repairs.json already knew it as a scene file. NOTES.md says that files of the same names are replaced. Should one that has been an input be refused?
14. **Accepting a suggestion can do nothing.** A was replaced by C, and C by D, and the user catches up in one run, with `--replaced A=C --replaced C=D`. The entry stops at C, is left alone, and D is suggested. `--replaced C=D` is then a repeat, so the same report comes back. `A=D` works, but nothing says so.
15. **A second scene file isn't repaired if it shares a date with the first.** After Bedtime is corrected, run a new file with `[Cooking]`, `saved = 2026-11-02` and `bulb = 192.168.1.21 on`. It's left alone as edited or too like another, though in one file both are corrected. README.md's steps for a lost record lead here, since they give every file one date and then say to "run once".
16. **All scene files that are piped in count as one file.** After one is read from /dev/stdin or `<(…)`, another with its own name, date and lines is left alone as edited. It stays so even when it's then run by its real path.
17. **A `bulb` line with a slip in its key is passed over.** With `bulb: 192.168.1.21 off` as line 4, a swap leaves both lines at 192.168.1.21, and the report says "0 left alone". So does a line with no `=`, or one that's indented by a Latin-1 no-break space. Should such a line get a warning?
18. **Junk in front of an address hides it, if the row has another.** `Bed ip=192.168.1.21 d0:73:d5:00:00:01 via 192.168.1.1`, as the only such row in the newest listing, sends line 3 to the router.
19. **A row's status is ignored.** A bulb whose one row in the newest listing is marked "expired" is sent to that address, and so is one that's listed at 169.254.7.9.
20. **If a bulb's only row is skipped, the report doesn't name the line to mend,** though README.md says that it does. As NOTES.md has it, the bulb "isn't in the newest listing", and Hall is then suggested in place of a bulb that's still working. The skip itself is warned of.
