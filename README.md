# Which Bulb Is Which

Follows smart bulbs through saved router listings as their addresses change, and repairs lighting scenes that now point at the wrong lamp.

Build it with `stet release -o out/which-bulb`, on Linux with glibc and a C compiler. Keep the folder out/which-bulb.foreign beside the program.

    $ out/which-bulb example/listings example/scenes.ini --out fixed --first-run
    Bedtime, line 3: 192.168.1.20 is now 192.168.1.21, for Bedside lamp (d0:73:d5:1a:00:01)
    Bedtime, line 4: 192.168.1.21 is now 192.168.1.20, for Kitchen (d0:73:d5:1a:00:02)
    Bedtime, line 5: 192.168.1.22 is left alone: Hall (d0:73:d5:1a:00:03) isn't in the newest listing
      perhaps replaced by Hall (d0:73:d5:2b:00:09) at 192.168.1.24: the same name, the same maker
    Cooking, line 9: 192.168.1.21 is left alone: the listings around 2026-11-06 disagree
      on 2026-11-03 09:00 it was Kitchen (d0:73:d5:1a:00:02), which is now at 192.168.1.20
      on 2026-11-09 08:00 it was Bedside lamp (d0:73:d5:1a:00:01), which is now at 192.168.1.21
    2 corrected, 0 already right, 2 left alone

It writes the corrected scenes to fixed/scenes.ini, for you to copy over your own, and each bulb's addresses over time to fixed/history.txt. It exits with 0 if every entry now points at its bulb, 1 if some were left alone, 2 if it refused its input and wrote nothing, and 3 if it couldn't write.

A scenes.ini that's already in that folder is replaced only if it's byte for byte as some run wrote it there. Otherwise the run is refused, and names the file for you to move. That includes one that repairs.json can't vouch for, as when it was written before the program kept track of its outputs.

Give `--first-run` only once, to start the record of repairs, repairs.json. A run is refused if it has neither the record nor the option, or has both. A first run that couldn't finish may have started the record, and then you run it again without the option.

## Saying which bulb you meant
Two options settle the entries that the example leaves alone:

    $ out/which-bulb example/listings fixed/scenes.ini --out settled --means 9=Kitchen --replaced d0:73:d5:1a:00:03=d0:73:d5:2b:00:09
    Bedtime, line 5: 192.168.1.22 is now 192.168.1.24, for Hall (d0:73:d5:2b:00:09)
    Cooking, line 9: 192.168.1.21 is now 192.168.1.20, for Kitchen (d0:73:d5:1a:00:02)
    2 corrected, 2 already right, 0 left alone

Each may be given several times, and is remembered in repairs.json, so you say it once. **A mistaken answer is believed,** whatever the listings say, until you put it right. Name a bulb by its hardware address, or by its name exactly as the report shows it, in quotes if it has spaces. Two devices here are named Hall, so that name would be refused. So is a bulb that no listing has, a line that isn't a `bulb` line with an IPv4 address, and two different bulbs for one line or one OLD.

**`--means LINE=BULB`** names the bulb for the entry on that line, even if its scene is undated or edited. Later runs follow that bulb, in the scene as it was read or as corrected, whatever line it's then on. A new answer replaces the old one for good. If the scene reads just as another on record does, such as an edit that you undid, its other copies may have that entry left alone until you answer there too. If you edit the scene, the entry is left alone until you answer again, or a new saved date makes a fresh start.

**`--replaced OLD=NEW`** makes every entry that means OLD mean NEW, in every scene file that shares the record, even while the router still lists OLD. You can reuse the old bulb, since this doesn't touch a scene that's surely dated after that run's newest listing, or a `--means` given in that run or later. One run's replacements apply at once, so two bulbs can change lamps. If NEW is replaced in a later run, its entries follow on. Repeating a replacement that's in force changes nothing, and `OLD=OLD` cancels every replacement of OLD.

Another NEW for the same OLD cancels only a replacement that was given while the newest listing had the same date and time as now. An older one stays in force, and the new one applies after it, to the entries that then mean OLD. A warning on standard error gives each earlier replacement of OLD as "cancelled" or "still in force". **The listing's date is all that tells mending a mistake from replacing a reused bulb.** So save a new listing before you replace a reused bulb, or its earlier replacement is cancelled. And once there's a newer listing, another NEW doesn't mend a mistake: give `OLD=OLD`, and then the right replacement in another run.

## Skipping the lines that it can't read
A listing's line stops the run if it has a damaged address, or more than one address of a kind. So does a heading such as `Subnet 192.168.1.0/24`. With **`--skip-damaged`** the line is skipped, and the run goes on with the rest of that listing. Each such line gets one warning on standard error, which doesn't change the exit code:

```
which-bulb: 2026-11-01.txt: line 2: skipped, as "192.168.1.0/24" isn't a valid address
```

The option isn't remembered, never changes a listing, and has no effect on how the scene file is read. A listing that's left with no device still stops the run. A device that's only on skipped lines isn't in the history, is never suggested, and can't be named in `--means` or `--replaced`.

**A skipped line can still cast doubt,** since it may be the one that had another device at the address, or the bulb somewhere else. It does if it has something of both kinds of address, and has the address or the bulb in full, in any form that a listing allows, with or without junk. If no sound line in its listing has the bulb at that address, it's enough that a garbled word, such as `192.168.1.??`, could have been either. The entry is then left alone, and the report names the line to mend. `--means` settles which bulb was meant, but not where the newest listing has it. If only skipped lines there have the bulb in full, the report names the first, and suggests no replacement.

## The files
**Listings** go in one folder. Each name ends in its date, and preferably its time, as in `router-2026-11-09_0800.txt`. Each line has a device's IPv4 address and hardware address, in any order, and perhaps its name. A table copied from the router's page, a CSV export and a dnsmasq lease file all work. Without `--skip-damaged`, a damaged address stops the run, and says which line to mend or to comment out with `#` in front. If it's too damaged to be recognized, a line that's left with only one kind of address is skipped with a warning.

**The scene file** has a heading and a saved date for each scene, and a line for each bulb. Only the address after `bulb =` ever changes. Any other line or setting is yours. A `bulb` line with two IPv4 addresses before any comment stops the run. Its words are parted by spaces, tabs and commas, so `gateway=192.168.1.1` is just a setting.

    [Bedtime]
    saved = 2026-11-02 21:30
    bulb = 192.168.1.20  warm 20%

**repairs.json** is the program's own record, in the folder of listings. Keep it there. A corrected scene still has its old saved date, and without the record a second run could swap its bulbs back. It knows a scene by its name, date and bulb lines, so give each scene a name of its own, across all the scene files that share these listings.

**If repairs.json is gone for good,** don't just give `--first-run`, which would swap corrected bulbs back. First save a new listing with a time in its name. In every scene file that has been corrected, check each address against that listing, put it right by hand, and set each scene's `saved` to that listing's date and time. Then run once with `--first-run`, and an `--out` that has no scenes.ini. Your answers and replacements went with the record.

## When an entry changes
Its bulb has to be beyond doubt. Either you've named it with `--means`, or a listing from before the scene was saved and one from after both show that bulb at the address, and none from the one to the other disagrees. A listing with the very same date and time counts as both, but one that only has the same day doesn't. The newest listing must then have the bulb, or the replacement that you named for it, at one address, which no other device has. A line that `--skip-damaged` skipped counts against both of these if it casts doubt, as above.

To give a scene a fresh start, save a new listing with a time in its name. Put all of that scene's addresses right by hand, and set its `saved` to that listing's date and time. Do that whenever you edit a scene's bulbs, or else answer for the entries that are left alone.

## What can send an entry to the wrong lamp
The program gives no warning of any of these, beyond saying that a line was skipped.

In the listings:
- An address went to another bulb and came back, with no listing to show it. Thinning out old listings makes that likelier.
- A listing is damaged so that it has another valid address, as when it's cut short at 192.168.1.2 for 192.168.1.20.
- A skipped line would have cast doubt, but has lost one of its addresses altogether, or is garbled past any likeness. Or its listing also has a sound line for the bulb, and the skipped one no longer has the address or the bulb in full.
- A line begins with `#`, which makes it a comment even if it's a name such as `#2 lamp`. It may be the line that would have cast doubt.
- A `#` later in a line doesn't begin a comment, so the address in a note such as `# was 192.168.1.30` is read as that line's.
- A row has its own address behind junk, as in `ip=192.168.1.21`, beside another address such as the router's. The other is taken for its own.
- A row's status is ignored, so an expired lease or an address such as 169.254.7.9 is believed.
- A listing's or a scene's date is wrong, or the router has restarted since the newest listing.

In the scenes:
- An address is changed by hand, and the scene gets no new date. That's missed if no run had met the scene, or if each position among its lines keeps its address, as when it's changed back before the next run. If the scene is also renamed, it's missed unless a run has read that file beside a listing from after the scene's date.
- A corrected scene is moved to a new path, and its name, date and bulb lines are all changed, with a date from before the repair. It passes for a new scene, and can be swapped back.
- A scene that no run has met has the name and bulb lines of one on record. It's taken for a copy of that one. Text after a heading's `]` isn't part of its name.
- A second bulb on a line isn't a word of its own before any comment, as in `192.168.1.21:80`, or after a `;` or a no-break space. It's neither refused nor corrected. Nor is a line with a slip in its key, such as `bulb: 192.168.1.21`.

In your answers:
- An answer or a replacement is mistaken.
- A replacement is taken for a repeat. Giving a swap a second time doesn't change two bulbs back, and giving both halves after just one sends both lamps to one bulb. Cancel with `OLD=OLD` first.
- An old `--means` is given again with or after a replacement of its bulb, which sends that entry back to the old bulb.
- A scene uses the old bulb in its new place, and isn't surely dated after the newest listing of the run that replaced it. That includes a scene with that listing's own date, so save a new listing before you give one a fresh start.
- An answered scene is edited to read exactly as another that's on record, or as it did before an earlier edit, and passes for that one. That's missed if the file had that scene at its last run, or is at a new path and the scene's name or date was changed.
- Two files have scenes with the same name, date and settings, such as a scene and an edit of it, and one file is copied over the other when they've come to read the same. It takes the other's answer, and an answer that's given there counts as the other's.

In the record:
- `--first-run` is given for scenes that were corrected before, or repairs.json is an older copy, is another folder's or holds just `{}`. A repair that it doesn't know of can be swapped back, and an answer that it doesn't know of isn't followed.
- An earlier version of the program took two scenes for one, and repairs.json doesn't show that. It could if they had come to read the same, or if their names differ only in bytes that aren't UTF-8. Answer for both, or give each a fresh start.

## Other limits
- A device's name can be cut short or misread, so that "1st floor" and "2nd floor" are both "floor", or a status column names them all. Names that aren't UTF-8 can pass for the same too. That can mislead a suggestion, so check it, and use hardware addresses.
- When a corrected entry becomes doubtful, the report shows its present address, but what it says of the listings is about the address that it was saved with.
- `--replaced A=C --replaced C=D` in one run stops at C, and `C=D` is then a repeat. Give `A=D` instead, before you save another listing.
- A new scene file that shares a saved date with a corrected scene may be left alone as too like it. So may any file that's piped in after another, since those count as one file.
- A listing that's a link to a file outside its folder is refused.
- A new output doesn't get the scene file's permissions.

## What's proved, and what's tested
The proofs start from the listings, the options, and each scene's name and date, as the program has read them. Finding and reading those, and handing them to the proved code, is only tested. Many of the proofs say what can't happen to an entry, and would still allow it to be left alone.

Proved, of which entries change:
- An entry is corrected exactly when the rule in "When an entry changes" identifies its bulb and puts it at another address, and it's given that address. The rule goes by your answer for the entry, or else by the address that it had when its scene was saved, if repairs.json can vouch for that.
- So both halves of a swap are corrected if both are beyond doubt, and two bulbs are never sent to one address. An entry that's left alone keeps its address, even if another entry is given the same one.
- Unless you've answered for an entry, its bulb is never identified against a listing that could be from the moment its scene was saved.
- In the run that's given `--means`, that entry gets just the bulb that you named. A later run that goes by that answer gives it no other, unless your later replacements lead there.
- No replacement comes into force unless you named it, so a suggestion is never applied. Only repeating those in force changes none of them. One that was given with another newest listing is cancelled by nothing but `OLD=OLD`.

Proved, of listings:
- A listing with a line that was found to be damaged is only used with `--skip-damaged`, and after a warning is raised with its name and that line's number. A listing with no device is never used, and none is lost in putting them in order.
- A damaged line casts doubt if it was found to have the address or the bulb with no junk, beside something taken for the other kind of address. In a listing that could be from when the scene was saved, it stops the listings from identifying the bulb. In the newest, it stops the entry from being sent there.
- A bulb isn't taken to have vanished if a damaged line in the newest listing was found to have it with no junk.

Proved, of the scene file:
- Only the whole first word after `bulb =` is ever replaced, and only if it's an IPv4 address and nothing more. The word `bulb` has nothing around it but spaces and invisible marks (Unicode's White_Space and Default_Ignorable_Code_Point).
- Every other byte is kept, in order, so a file with nothing to correct comes out the same. A run that finishes has saved that result, and nothing after it.

Proved, of running it again:
- The corrected scenes are saved only after repairs.json has been, with each scene as it was read and as it's corrected. The record loses no scene that it had. Only `--means` changes one of those, and only in its answers, apart from a note of which scenes it may be a copy of, which is added to an older record as it's read.
- A later run moves nothing in a corrected scene that you haven't edited, while the listings and the replacements are the same. That holds wherever the file is copied, and whatever other runs have recorded since. The one exception is an answer for that scene, or for one that reads just the same, which leads to another bulb.
- Even with new listings, an entry in such a scene is judged by the address that it had when the scene was saved, or is left alone. If you've answered for it, only such an answer can decide its bulb.
- If you edit a scene's name or bulb lines so that together they match no scene on record, two kinds of address in it are left alone until you answer for them. One is any that an answered entry with the same saved date has had. The other, in a file that a run has met, is any that a repair wrote between the scene's date and that file's last run.

Proved, of what's saved:
- A run that's refused has saved no file and made no folder. That doesn't cover one that couldn't write, which may already have saved repairs.json.
- Nothing is saved unless repairs.json was read, or with `--first-run`, was missing. The record is taken to be empty only if it's missing or reads as empty.
- Nothing is saved if repairs.json knows of a listing that's surely newer than all those in the folder.
- Before the corrected scenes or the history are saved, their path is found to be neither the scene file nor in the folder of listings. The only other file that's saved is repairs.json.
- Before the corrected scenes are saved, their path is found to have no plain file, or one whose hash repairs.json already had as an output's.

Checked on every call:
- A word that glibc accepts as an IPv4 address prints back as exactly that word. The proof of what's replaced rests on this.

Only tested:
- Reading addresses (by glibc's `inet_pton` and `ether_aton_r`, in C), refusing junk after a hardware address, printing addresses, and reading dates and listings, damaged ones included.
- Finding a listing's damaged lines and what's left on them, which garbled words cast doubt or have a bulb in full, that each warning is then printed with its reason, and that `--skip-damaged` makes no difference when there's nothing to skip.
- That no `bulb` line is missed, which scene each is in, and that a corrected file reads back as the same scenes with their new addresses. The proofs about running it again rest on this.
- That a line with two addresses is refused, that a run with nothing wrong goes ahead, and the messages and exit codes.
- That repairs.json vouches for a scene which is new, or corrected and not edited, so that it isn't just left alone.
- Noticing other edits, such as a moved date or an address that's changed by hand, and knowing a file by its path and a scene's settings by their hash. Tests play out restarts and repairs in a flat whose true bulbs are known, with two scene files, scenes that look alike, and seven kinds of edit in any mix.
- Reading and refusing `--means` and `--replaced`, that an answer is remembered and then followed, that a new one replaces it in every copy of the scene or has that entry left alone, and telling apart scenes that read the same. Copies of a scene in many files are played out with edits by hand and answers.
- That names are told apart in any encoding, and that a record from an earlier version of the program still works.
- That a replacement is remembered, which entries it applies to, that it's cancelled when it should be, and the warnings of that. The flat is played out with answers and replacements too, and the order and cancelling of replacements are compared with a plain model.
- The history, the suggestions and the report.
- That repairs.json has the hashes of just what runs wrote, each under its own path, and that a scene file named history.txt is kept. An edit in the moment between the check and the save would be lost.
- That the checks on paths see through links, that no output is saved through one, and that a crash or two runs at once can't undo a repair.
- Ten years of daily listings of 250 devices, with 10,000 entries, which takes about five seconds. It took about a minute, timed by hand, when no listing had any of their addresses.
