# Which Bulb Is Which

When a router restarts, smart bulbs can get each other's addresses, and your bedtime scene starts switching on the kitchen. This command reads the device listings that you've saved from the router, works out which bulb each entry of a scene meant, and writes a copy of your scenes with today's addresses. It changes an entry only when its bulb is beyond doubt, and keeps every other byte.

Build it with `stet release -o out/which-bulb`, on Linux with glibc and a C compiler. Keep the folder out/which-bulb.foreign beside the program.

## Repairing your scenes
**1. Save listings.** Save the router's list of devices in one folder, before and after you save a scene, and again after each restart. End each file's name in its date, and preferably its time, as in `router-2026-11-09_0800.txt`. Each line needs a device's IPv4 address and hardware address, in any order, and may have its name. A table copied from the router's page, a CSV export and a dnsmasq lease file all work.

**2. Date your scenes.** Each scene needs a name of its own, across all your scene files, the date when it was saved, and a line for each bulb. Any other line or setting is yours.

    [Bedtime]
    saved = 2026-11-02 21:30
    bulb = 192.168.1.20  warm 20%

**3. Run it.** Give it the listings, the scene file and a folder for its output. The first time, and only then, add `--first-run`. You can try it on the files in example/:

    $ out/which-bulb example/listings example/scenes.ini --out fixed --first-run
    Bedtime, line 3: 192.168.1.20 is now 192.168.1.21, for Bedside lamp (d0:73:d5:1a:00:01)
    Bedtime, line 4: 192.168.1.21 is now 192.168.1.20, for Kitchen (d0:73:d5:1a:00:02)
    Bedtime, line 5: 192.168.1.22 is left alone: Hall (d0:73:d5:1a:00:03) isn't in the newest listing
      perhaps replaced by Hall (d0:73:d5:2b:00:09) at 192.168.1.24: the same name, the same maker
    Cooking, line 9: 192.168.1.21 is left alone: the listings around 2026-11-06 disagree
      on 2026-11-03 09:00 it was Kitchen (d0:73:d5:1a:00:02), which is now at 192.168.1.20
      on 2026-11-09 08:00 it was Bedside lamp (d0:73:d5:1a:00:01), which is now at 192.168.1.21
    2 corrected, 0 already right, 2 left alone

It has written the corrected scenes to fixed/scenes.ini, and each bulb's addresses over time to fixed/history.txt. It exits with 0 if every entry now points at its bulb, 1 if some were left alone, 2 if it refused its input and wrote nothing, and 3 if it couldn't write.

**4. Settle any entries that it left alone.** Here you say that line 9 means the kitchen, and that the hall has a new bulb:

    $ out/which-bulb example/listings fixed/scenes.ini --out settled --means 9=Kitchen --replaced d0:73:d5:1a:00:03=d0:73:d5:2b:00:09
    Bedtime, line 5: 192.168.1.22 is now 192.168.1.24, for Hall (d0:73:d5:2b:00:09)
    Cooking, line 9: 192.168.1.21 is now 192.168.1.20, for Kitchen (d0:73:d5:1a:00:02)
    2 corrected, 2 already right, 0 left alone

**5. Copy the corrected scenes back.** The program never changes your own file, so copy the last output, here settled/scenes.ini, over it.

After the next restart, save a new listing and repeat from step 3. **Keep repairs.json,** the record that the program has put among your listings. It knows each scene by its name, date and bulb lines, holds your answers, and stops a later run from swapping corrected bulbs back.

Whenever you edit a scene's bulbs, give it a **fresh start**: save a new listing with a time in its name, put all of the scene's addresses right by hand, and set its `saved` to that listing's date and time. Otherwise you'll have to answer for the entries that are left alone.

## When an entry changes
Its bulb has to be beyond doubt. Either you've named it with `--means`, or a listing from before the scene was saved and one from after both show that bulb at the address, and none from the one to the other disagrees. A listing with the very same date and time counts as both, but one that only has the same day doesn't.

The newest listing must then have the bulb, or the replacement that you named for it, at one address that no other device has. A damaged line can cast doubt on either step.

## Saying which bulb you meant
You can give either option several times, and each is remembered. **A mistaken answer is believed,** whatever the listings say. Name a bulb by its hardware address, or by its name exactly as the report shows it, in quotes if it has spaces. The program refuses a name that two devices share, a bulb that no listing has, a line that isn't a `bulb` line with an IPv4 address, and two different bulbs for one line or one OLD.

**`--means LINE=BULB`** names the bulb for one entry, even in an undated or edited scene. Later runs follow that bulb, before or after a correction and on any line, until you answer again or edit the scene. If the scene reads just as another on record does, as after an edit that you undid, you may have to answer in its other copies too.

**`--replaced OLD=NEW`** makes entries that mean OLD mean NEW, in every scene file that shares the record, even while the router still lists OLD.
- You can reuse the old bulb, since this doesn't touch a scene that's surely dated after that run's newest listing, or a `--means` given in that run or later.
- One run's replacements apply at once, so two bulbs can change lamps. If a later run replaces NEW, its entries follow on.
- Repeating a replacement changes nothing, and `OLD=OLD` cancels every replacement of OLD.
- Another NEW for the same OLD cancels an earlier one only while the newest listing has the same date and time. Otherwise it applies after it. A warning says whether each earlier one is "cancelled" or "still in force".
- So **save a new listing before you replace a reused bulb.** To mend a mistake once there's a newer listing, give `OLD=OLD`, and then the right replacement in another run.

## When a run is refused
**A listing has a damaged line.** That's one with a damaged address, as in `Subnet 192.168.1.0/24`, or with two addresses of one kind. Mend it, put `#` in front of it, or give `--skip-damaged`, which skips each such line with a warning that doesn't change the exit code. A line with only one kind of address is always skipped with a warning. The option isn't remembered, never changes a listing, and doesn't apply to the scene file. A device that's only on skipped lines isn't in the history, is never suggested, and can't be named.

A damaged line casts doubt if it has something of both kinds of address, and has the entry's address or its bulb in full, with or without junk. If no sound line in that listing has the bulb at that address, a garbled word that could have been either is enough, such as `192.168.1.??`. The entry is then left alone, and the report names the line. `--means` settles which bulb was meant, but not where the newest listing has it. If only damaged lines there have the bulb in full, the report names the first, and suggests no replacement.

**A listing has no date or no devices, or the newest one has been deleted since a run.** Mend it, put it back or save a new one.

**A `bulb` line has two IPv4 addresses before any comment.** Give each a line of its own. Words are parted by spaces, tabs and commas, so `gateway=192.168.1.1` is just a setting.

**The output would replace a file of yours.** `--out` can't be among the listings, or replace the scene file. A scenes.ini there is replaced only if repairs.json shows that a run wrote just those bytes to it, which a record from an earlier version may not. Move the file, or choose another folder.

**There's both repairs.json and `--first-run`, or neither.** A first run that couldn't finish may have started the record, so leave the option out. If the record is gone for good, your answers and replacements went with it, and `--first-run` alone would swap corrected bulbs back. First give every scene in every corrected file a fresh start. Then run once with `--first-run`, and an `--out` that has no scenes.ini.

## What can send an entry to the wrong lamp
The program gives no warning of these, beyond saying that a line was skipped.

In the listings:
- An address went to another bulb and came back, with no listing to show it. Thinning out old listings makes that likelier.
- A listing's or a scene's date is wrong, or the router has restarted since the newest listing.
- Damage leaves another valid address, such as 192.168.1.2 for 192.168.1.20.
- A skipped line should have cast doubt, but has lost one address altogether or is garbled past any likeness. Beside a sound line for the bulb, it only has to lack both the address and the bulb in full.
- `#` makes a comment just when it begins a line. So `#2 lamp` casts no doubt, and the address in a note such as `# was 192.168.1.30` is read as its line's.
- A row has its own address behind junk, as in `ip=192.168.1.21`, and another address there is taken for it.
- A row's status is ignored, so an expired lease or an address such as 169.254.7.9 is believed.

In the scenes:
- You change an address by hand, and give no new date. That's missed if no run had met the scene, or if each position among its lines keeps its address, as when you change it back. If you also rename the scene, it's missed unless a run has read that file beside a listing from after the scene's date.
- You move a corrected scene to a new path, and change its name, its bulb lines and its date, to one before the repair. It can then be swapped back.
- A new scene has the name and bulb lines of one on record, and is taken for a copy. Text after a heading's `]` isn't part of its name.
- A second bulb on a line isn't a word of its own before any comment, as with a port, or after a `;` or a no-break space. It's neither refused nor corrected, and nor is a line with a slip in its key, such as `bulb: 192.168.1.21`.

In your answers:
- An answer or a replacement is mistaken.
- A replacement is taken for a repeat. A swap that's given again doesn't change two bulbs back, and both halves given after just one send both lamps to one bulb. Cancel with `OLD=OLD` first.
- You repeat an old `--means` with or after a replacement of its bulb, which sends the entry back to the old bulb.
- A scene uses the old bulb in its new place, and isn't surely dated after the newest listing of the run that replaced it. That listing's own date is too early, so save a new one for a fresh start.
- You edit an answered scene to read exactly as another on record, or as it once did. That's missed if the file had that scene at its last run, or is at a new path and the scene's name or date was changed.
- You copy one file over another, when scenes in them with the same name, date and settings have come to read the same. The copy then takes the other's answer, and one that you give there counts as the other's.

In the record:
- You give `--first-run` for scenes that were corrected before, or repairs.json is an older copy, is another folder's or holds just `{}`. Repairs that it lacks can be swapped back, and answers that it lacks aren't followed.
- An earlier version took two scenes for one, as they read the same or their names differ only in bytes that aren't UTF-8, and repairs.json doesn't show it. Answer for both, or give each a fresh start.

## Other limits
- A device's name can be misread: "1st floor" and "2nd floor" are both "floor", a status column can name them all, and names that aren't UTF-8 can pass for the same. So check a suggestion, and use hardware addresses.
- When a corrected entry becomes doubtful, the report shows its present address, but says what the listings have for the one that it was saved with.
- `--replaced A=C --replaced C=D` in one run stops at C, and `C=D` is then a repeat. Give `A=D` instead, before you save another listing.
- A new scene file may be left alone as too like a corrected scene with the same date. So may a file that's piped in after another, since those count as one.
- A listing that's a link to a file outside its folder is refused.
- A new output doesn't get the scene file's permissions.

## What's proved, and what's only tested
The proofs start from the listings, the options, and each scene's name and date, as the program has read them. Finding and reading those, and handing them to the proved code, is only tested. Many proofs say what can't happen to an entry, and would still allow it to be left alone.

These things are proved of which entries change:
- An entry is corrected exactly when the rule in "When an entry changes" identifies its bulb and puts it at another address, and it gets that address. The rule goes by your answer, or else by the address that the entry was saved with, if repairs.json can vouch for that.
- So both halves of a swap are corrected if both are beyond doubt, and two bulbs are never sent to one address. An entry that's left alone keeps its address, even if another is given the same one.
- Unless you've answered for it, an entry's bulb is never identified against a listing that could be from the moment its scene was saved.
- In the run that's given `--means`, that entry gets just the bulb that you named. A later run that goes by that answer gives it no other, unless your later replacements lead there.
- No replacement comes into force unless you named it, and a run that only repeats those in force changes none of them. One that was given with another newest listing is cancelled by nothing but `OLD=OLD`.

These are proved of the files that it reads:
- A listing in which a damaged line was found is used only with `--skip-damaged`, and after a warning is raised with its name and that line's number. A listing with no device is never used, and none is lost in putting them in order.
- A damaged line casts doubt if it was found to have the address or the bulb with no junk, beside something taken for the other kind of address. That holds in the newest listing, and in any that could be from when the scene was saved. Nor has a bulb vanished if a damaged line in the newest was found to have it with no junk.
- In the scene file, only the whole first word after `bulb =` is replaced, and only if it's just an IPv4 address. The word `bulb` has nothing around it but spaces and invisible marks. This rests on a check that's made on every call, that a word which glibc accepts as an IPv4 address prints back the same.
- Every other byte is kept, in order. A run that finishes has saved that result, and nothing after it.

These are proved of running it again:
- The corrected scenes are saved only after repairs.json has been, with each scene as it was read and as it's corrected. The record loses no scene, and only `--means` changes one, in its answers, apart from a note that's added to an older record of which scenes each may be a copy of.
- While the listings and the replacements are the same, a later run moves nothing in a corrected scene that you haven't edited, wherever it's copied and whatever else has been recorded. The one exception is an answer that leads to another bulb, for that scene or one that reads the same.
- Even with new listings, such an entry is judged by the address that it was saved with, or is left alone. If you've answered for it, only such an answer can decide its bulb.
- If you edit a scene's name or bulb lines so that together they match none on record, two kinds of address are left alone until you answer for them. One is any that an answered entry of the same date has had. The other, in a file that a run has met, is any that a repair wrote between the scene's date and that file's last run.

These are proved of what's saved:
- A run that's refused has saved no file and made no folder. One that couldn't write may have saved repairs.json.
- Nothing is saved unless repairs.json was read, or with `--first-run`, was missing. The record is taken to be empty only if it's missing or reads as empty. Nothing is saved if it knows of a listing that's surely newer than all those in the folder.
- Only repairs.json and the two outputs are saved. Each output's path is first found to be neither the scene file nor among the listings. That of the scenes is also found to have no plain file, or one whose hash repairs.json already had as an output's.

These things are only tested:
- Addresses (by glibc's `inet_pton` and `ether_aton_r`, in C), dates and listings are read correctly, addresses are printed correctly, and junk after a hardware address is refused.
- Damaged lines and what's left on them are found, the right garbled words cast doubt or have a bulb in full, and each warning is printed. `--skip-damaged` makes no difference when there's nothing to skip.
- No `bulb` line is missed or put in the wrong scene, and a corrected file reads back as the same scenes with their new addresses. The proofs about running it again rest on this.
- A run with nothing wrong goes ahead, a line with two addresses is refused, and the messages, exit codes, history and suggestions are right.
- repairs.json vouches for a scene that's new, or corrected and not edited. Other edits are noticed, such as a moved date or an address changed by hand, by knowing a file by its path and a scene's settings by their hash. Tests play out restarts, repairs, edits, answers and replacements in a flat whose true bulbs are known.
- `--means` and `--replaced` are read or refused, remembered and followed. A new answer reaches each copy of its scene or has that entry left alone, and scenes that read the same are told apart. Replacements apply to the right entries, and are cancelled with a warning when they should be.
- Scenes' names are told apart in any encoding, and a record from an earlier version still works.
- repairs.json has the hashes of just what runs wrote, each under its own path, and a scene file named history.txt is kept. An edit in the moment between that check and the save would be lost.
- The checks on paths see through links, no output is saved through one, and neither a crash nor two runs at once can undo a repair.
- Ten years of daily listings of 250 devices, with 10,000 entries, take about five seconds. They took about a minute, timed by hand, when no listing had any of the entries' addresses.
