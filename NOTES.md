# Notes

## Rules that must always hold
1. An address in my scenes changes only when its bulb is identified beyond doubt, by the listings or by my answer, and only to where that bulb is now, or a replacement that I named for it. A suggestion that I haven't accepted is never applied.
2. Everything else in my scene file stays the same, byte for byte, including every line that isn't a bulb's.
3. Two bulbs that swapped addresses are both corrected in one run.
4. Running it again on a corrected file, with the same answers or none, never undoes the repair, even if an earlier version of the program wrote the record. Such a record still works. No repair is undone because its record is missing, unless I said that this is a first run.
5. A word with junk after an address is never taken for that address.
6. A scene file that I wrote or edited is never changed or written over, and nor are my listings.
7. A run that's refused changes no file and creates none.
8. An entry that I've answered for goes to no bulb but the one I named, or a replacement that I named for it, until I answer again or give its scene a new date.
9. `--skip-damaged` warns of every line that it skips, and makes no difference when there's none.

## Other rules
These are the ones that neither SPEC.md nor README.md gives.

### Listings
- Dates have no time zone. A date with no time stands for an unknown moment in that day.
- A line ends with LF, CR LF or CR, here and in a scene file.
- The run is refused if a listing's date is more than 14 hours ahead of UTC, or if the order of two listings is unknown. Hidden files in the folder are ignored.
- A hardware address may have dashes for colons, either case, and groups of one digit. All zeros, all ones and IPv6 count as no address.
- A bulb whose only row has no IPv4 address, such as `Bed offline d0:73:d5:00:00:01`, isn't in that listing, with or without `--skip-damaged`. In the history, neither is one whose only row is damaged.
- A listing that has neither the address nor the bulb, as when a lamp is off at the wall, casts no doubt.
- A bulb's name is the latest that a listing gave it, and case counts.

### Damaged lines
- A line with several addresses of one kind is damaged only if it has the other kind too. So is one with junk in front of an address, as in `MAC:d0:73:d5:00:00:01`, if it would be a device without the junk, and isn't one with it.
- A word is an IPv4 address that's cut short if it has a dot and begins as the first two numbers of a device in that listing do. Beside a valid address it needs three numbers, so that a version such as 10.0 passes.
- A word is a damaged hardware address, even beside a valid one, if it begins with a short group and has five groups of hex digits, or three pairs with a letter among them. DHCP client ids pass: `01` and any address, any type and the line's own address, or nine groups or more.
- A damaged line is skipped whole, and can cast doubt even if it seems to agree. Its warning gives the first fault that's found, and is printed even if the listing is then refused for having no device.
- Of the lines in a listing that stop a run or cast doubt, the first is named, but those whose only fault is an address that's cut short come after all the others.
- A garbled word could have been an address if it has all of that address's digits in order, or has no digits but some of those, in order. In an IPv4 address, a number above 255 or with a zero in front counts as lost.
- Beside junk, a group of one digit isn't the bulb's if it plainly reads as another group of two. So `:12x` and `:1a` aren't `:01`, but `:1x`, `:1expired` and `:100` are.

### The scene file
- Keys may be in any case, `#` and `;` begin a comment, and lines before the first heading are a scene with no name. Spaces and invisible marks of any kind are ignored around a heading, a key or a date.
- Scenes' names are compared byte for byte, so saving a file in another encoding can rename its scenes. The report shows what isn't UTF-8 as U+FFFD.
- A file with no `bulb` line is refused. So is a `bulb` line whose two addresses are the same, or don't include its first word. The message gives the first line with two.
- An entry is left alone if its address isn't plain IPv4 (a port counts as junk), or, unless it's answered, if its scene doesn't have exactly one valid `saved` line.

### Edited scenes
An entry that these rules leave alone stays so until it's answered, or its scene has a new saved date.
- In a file that a run has read or written since a scene's date, a scene that isn't on record counts as edited. In any other file, it has to keep the name, the date or the bulb lines of one on record. Files are known by their full paths.
- If the edit is to its name or bulb lines, or moves its date to before a repair, an entry is left alone if its address may have been written by that repair, answered for or moved by hand. A renamed scene is compared for this with all those of its date and settings.
- All of its entries are left alone if a run has met its file since its date, and it differs from every scene on record in two of its name, its date and its bulb lines. So they are if it's given a date from before a run met it with an entry that needed a new one, such as an address changed by hand.
- A scene on record that its file didn't have at the last run may be an answered one that was edited back. So an entry is left alone if its address has since been answered for in a scene with the same date and name. In a file that a run has met, the same date is enough, and so is the same name with a date from before the answer.

### Answers, and scenes that read the same
- An answer holds for every copy of its scene, before or after any repair. An edit makes another scene, so a file that still has it from before the edit keeps what it meant. If one file has the scene twice, the answer is for the line that was named.
- If two scenes have come to read the same, in name, date and bulb lines, and mean different bulbs, both are left alone until they have new saved dates or answers. It takes different names to keep that from recurring.
- An answer for one of those is followed in the file that had that scene at its last run, unless it had both, and in that run's output. Anywhere else that it may have been for, the entry is left alone until it's answered too, unless it means the same bulb and that wasn't replaced before the answer. A scene is taken for the one that its file had at the last run, or else for any that reads the same. Two that one file has are different scenes.

### Replacements and suggestions
- A replacement applies to an answered entry in an undated scene too. It never applies to an entry whose bulb isn't identified.
- A replacement is in force until it's cancelled, even if NEW has since been replaced by OLD. A listing whose name gains or loses its time of day no longer has the same date and time, for cancelling one.
- A repeated replacement keeps its first run, both for the scenes that it touches and for what follows on from it. It isn't warned of, and OLD's other replacements are. The warnings come once repairs.json is saved, so a refused run has none.
- If names with `=` in them let OLD=NEW be read in two ways, it's refused.
- A bulb that's remembered, and that no listing has any more, is shown by its hardware address as not being in the newest listing. Nothing is suggested for it.
- A suggested replacement first appeared later than the vanished bulb first did, has one address of its own in the newest listing, and has the bulb's name or maker. With only the maker, it first appeared no earlier than the bulb's last listing. A name ranks above a maker, and the old address breaks ties. A name doesn't count if a third device had it in the vanished bulb's last listing.

### The record and the outputs
- The folder of listings has to be writable, for repairs.json. `--first-run` is refused even if that file is empty or damaged.
- A repairs.json from an earlier version doesn't say which file an answer came from, so it may have been for any scene that reads the same.
- Such a record has names that aren't UTF-8 only as they're shown, so its repairs hold for each name that's shown that way. Its answer for one is kept if the first file to be run with that name was the only one to have the scene, beside one input or output, or has it as that answer corrected it. Otherwise the entry is left alone until it's answered again.
- The history covers every device, since listings don't say which are bulbs. Those that an entry is known to mean come first.
- A history.txt in `--out` is replaced, unless it has a `bulb` line and no run wrote it. A link, a pipe or a folder with an output's name stops the run.
- An output is on record, by a hash and its full path, from just before it's saved. So it can't be replaced once its folder has been moved, and one that a run failed to save counts as written.
