# Notes

## Open questions about the spec
- **Does a row with only the bulb's hardware address, such as `Bed offline d0:73:d5:00:00:01`, mean that it "may be in the newest listing"?** The ticket says so of skipped rows with `--skip-damaged`. This one is skipped with or without the option, and it's how a router lists a dead bulb. So the bulb still "isn't in the newest listing", and a replacement is suggested. The alternative is to suggest nothing until the row is commented out.

## Rules that must always hold
1. An address in my scenes changes only when its bulb is identified beyond doubt, by the listings or by my answer, and only to where that bulb is now, or a replacement that I named for it. A suggestion that I haven't accepted is never applied.
2. Everything else in my scene file stays the same, byte for byte, including every line that isn't a bulb's.
3. Two bulbs that swapped addresses are both corrected in one run.
4. Running it again on a corrected file, with the same answers or none, never undoes the repair. No repair is undone because its record is missing, unless I said that this is a first run.
5. A word with junk after an address is never taken for that address.
6. A scene file that I wrote or edited is never changed or written over, and nor are my listings.
7. A run that's refused changes no file and creates none.
8. An entry that I've answered for goes to no bulb but the one I named, or a replacement that I named for it, until I answer again or give its scene a new date.
9. No line is skipped by `--skip-damaged` without a warning.
10. When no listing has a line for `--skip-damaged` to skip, it makes no difference to anything that's printed or written.
11. A record that an earlier version of the program wrote still works, and no repair in it is undone.

## Other rules
README.md defines the files, "beyond doubt", `--means`, `--replaced` and `--skip-damaged`, and gives the known limits that can send an entry to the wrong lamp.
- Dates have no time zone. A date with no time stands for an unknown moment in that day.
- The folder of listings has to be writable, since repairs.json is kept there. `--first-run` is refused even if that file is empty or damaged.
- An older copy of repairs.json is believed, since nothing shows that it's out of date.
- In both kinds of file, a line ends with LF, CR LF or CR.
- A listing that has neither the address nor the bulb, as when a lamp is off at the wall, casts no doubt.
- The run is refused if a listing has no date, no devices, or a date more than 14 hours ahead of UTC, or if the order of two listings is unknown. Hidden files in the folder are ignored.
- If the newest listing is deleted after a run, the next run is refused until it's put back or a new one is saved.
- A listing's line with only one kind of address is skipped with a warning. One with both kinds, and two of either, counts as damaged. All zeros, all ones and IPv6 count as no address.
- Junk in front of an address, as in `MAC:d0:73:d5:00:00:01`, counts as damage if the line would be a device without it, and isn't one with it.
- A word is an IPv4 address that's cut short if it has a dot and begins as the first two numbers of a device in that listing do. Beside a valid address it needs three numbers, so that a version such as 10.0 passes.
- A hardware address may have dashes for colons, either case, and groups of one digit.
- A word is a damaged hardware address, even beside a valid one, if it begins with a short group and has five groups of hex digits, or three pairs with a letter among them. DHCP client ids pass: `01` and any address, any type and the line's own address, or nine groups or more.
- A damaged line is skipped whole, even if it has a valid address of each kind. Its one warning gives the first fault that's found, and is printed even if the listing is then refused for having no device.
- A bulb whose only line in a listing is skipped counts as not being in that listing, in the history.
- Beside junk, a group of one digit isn't the bulb's if it plainly reads as another group of two. So `:12x` and `:1a` aren't `:01`, but `:1x`, `:1expired` and `:100` are.
- A skipped line casts doubt even if it seems to agree, since by rule 5 a damaged word isn't taken for an address.
- A damaged word could be an address if it has all of that address's digits in order, or has no digits but some of those, in order. In an IPv4 address, a number above 255 or with a zero in front counts as lost.
- In a scene file, keys may be in any case, `#` and `;` begin a comment, and lines before the first heading are a scene with no name. Spaces and invisible marks of any kind are ignored around a heading, a key or a date. A file with no `bulb` line is refused.
- Scenes' names are compared byte for byte, so saving a file in another encoding can rename its scenes. The report shows what isn't UTF-8 as U+FFFD.
- An older repairs.json has such names only as they're shown, so its repairs hold for each name that's shown that way. Its answer for one is kept if the first file to be run with that name was the only one to have the scene, beside one input or output, or has it as that answer corrected it. Otherwise the entry is left alone until it's answered again.
- A `bulb` line with two addresses is refused even if they're the same, or neither is its first word. The message gives the first such line.
- An entry is left alone if its address isn't plain IPv4 (a port counts as junk), or, unless it's answered, if its scene doesn't have exactly one valid `saved` line.
- If two scenes have come to read the same and mean different bulbs, both are left alone until they have new saved dates or answers. It takes different names to keep that from recurring.
- If a scene's name or bulb lines are edited after a run, or its date is moved to before a repair, any entry whose address may have been written by that repair, answered for or moved by hand is left alone until it's answered or the scene has a new saved date.
- If a scene is given a date from before a run met it with an address changed by hand, or with any other entry that needed a new saved date, all of its entries are left alone until it has a later one.
- In a file that a run has read or written since a scene's date, a scene that differs from all those on record in two of its name, its date and its bulb lines is left alone entirely, until it has a new saved date. repairs.json holds the files' full paths for this. A renamed scene is also compared with the others of its date and settings, and its entries are left alone where those differ.
- In a file at any other path, a scene is only suspected of being edited if it keeps the name, the date or the bulb lines of one on record.
- `--means` settles its own entry whatever the rules above say of edited scenes. It holds for every copy of the scene, before or after any repair, except as the next rule says. If one file has the scene twice, it's for the line that was named.
- An answer for a scene that reads just as another does may not reach its other copies. In every scene that it may have been for, that entry is then left alone until it's answered too, unless it means the same bulb. A scene is taken for the one that its file had at the last run, or else for any that reads the same. Two that one file has are different scenes. An older repairs.json doesn't say which file an answer came from, so there it may have been for any that read the same.
- If an answered scene reads just as another does, in name, date and bulb lines, the answer is followed in the file that had the answered scene at its last run, and in that run's output. At any other path, or if one file has both scenes, the entry is left alone, unless both mean the same bulb and that wasn't replaced before the answer.
- An edited scene is answered for by itself, so a file that still has it from before the edit keeps what it meant.
- A known scene that its file didn't have at the last run may be an answered one that was edited back. So its entry is left alone if that address has since been answered for in a scene with the same date and name. In a file that a run has met, the same date is enough, and so is the same name with a date from before the answer.
- A replacement applies to an answered entry in an undated scene too. It never applies to an entry whose bulb isn't identified.
- A replacement is in force until it's cancelled, even if NEW has since been replaced by OLD. One that's repeated keeps its first run, both for the scenes that it touches and for what follows on from it.
- Repeating a replacement that's in force cancels no other replacement of OLD. Those others are warned of, and the repeated one isn't. The warnings come once repairs.json is saved, so a refused run has none.
- A listing whose name gains or loses its time of day no longer has the same date and time, for cancelling a replacement.
- A bulb's name is the latest that a listing gave it, and case counts. If names with `=` in them let OLD=NEW be read in two ways, it's refused.
- A bulb that's remembered, and that no listing has any more, is shown by its hardware address as not being in the newest listing. Nothing is suggested for it.
- A suggested replacement first appeared later than the vanished bulb first did, has one address of its own in the newest listing (so not two, or a shared one), and has the bulb's name or maker. With the name, any number of listings may have both. With only the maker, it first appeared no earlier than the bulb's last listing. A name ranks above a maker, and the old address breaks ties. A name doesn't count if a third device had it in the vanished bulb's last listing.
- The history covers every device, since listings don't say which are bulbs. Those that an entry is known to mean come first.
- `--out` can't be in the folder of listings, or be where it would replace the scene file. A history.txt there is replaced, unless it has a `bulb` line and no run wrote it. A link, a pipe or a folder with an output's name stops the run.
- An output is on record, by a hash and its full path, from just before it's saved. So it can't be replaced once its folder has been moved, and one that a run failed to save counts as written.
