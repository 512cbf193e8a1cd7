# Notes

## Open questions about the spec
- **How sure is "beyond doubt"?** A listing from before the scene was saved and one from after it must both show the same bulb at the address. One listing from the same day isn't enough, since the router may have restarted in between. One with the very same time of day counts as both. An address that went to another bulb and came back, with no listing to show it, can't be noticed, so that's assumed not to happen. Thinning out old listings makes it likelier.
- **Which formats?** The spec names no router or lighting app, so README.md defines the files. Addresses are IPv4.
- **What if the newest listing is deleted after a run?** The next run is refused until it's put back or a new one is saved, since it would undo the repair. The alternative is to take the deletion as a wish to go back.
- **Is every `#` in a listing a comment?** Only one that begins its line. So a line that begins with a name such as `#2 lamp` is passed over with no warning, and an address in a note such as `# was 192.168.1.30` is read as its line's. Ending every line at `#` would lose names such as `Lamp #2` instead.
- **Can a listing be cut short?** One that's cut inside its last address, leaving 192.168.1.2 for 192.168.1.20, is believed. Refusing a listing with no final line end would catch that, but also most that are pasted.
- **What if two scenes read alike?** The record knows a scene by its name, date and bulb lines. If two scenes have come to read the same and mean different bulbs, both are left alone until they have new saved dates, and it takes different names to keep that from recurring. A scene that no run has met, and that has the name and bulb lines of one on record, is taken to be that one, since nothing tells it from a copy.
- **Is an unknown scene an edited one, or a new one?** In a file that a run has read or written since the scene's date, it's taken to be edited, whatever was changed. In a file at another path, it's only suspected if it keeps the name, the date or the bulb lines of one on record, since otherwise a second scene file could never be repaired. So a corrected scene that's moved to a new path, and has all three changed with a date from before the repair, can be swapped back.
- **Can every change by hand be noticed?** No. An address that's changed without a new date is missed if no run had met the scene, or if each position among its lines keeps its address, as when it's changed back before the next run. If the scene is also renamed, a run must have read that file beside a listing from after the scene's date.

## Rules that must always hold
1. An address in my scenes changes only when its bulb is identified beyond doubt, and only to where that bulb is now. A suggested replacement is never applied.
2. Everything else in my scene file stays the same, byte for byte.
3. Two bulbs that swapped addresses are both corrected in one run.
4. Running it again on a corrected file never undoes the repair. No repair is undone because its record is missing, unless I said that this is a first run.
5. A word with junk after an address is never taken for that address.
6. My scene file and my listings are never written over.
7. A run that's refused changes no file and creates none.

## Other rules
- Dates have no time zone. A date with no time stands for an unknown moment in that day.
- The folder of listings has to be writable, since repairs.json is kept there. `--first-run` is refused even if that file is empty or damaged.
- In both kinds of file, a line ends with LF, CR LF or CR.
- A listing that has neither the address nor the bulb, as when a lamp is off at the wall, casts no doubt.
- The run is refused if a listing has no date, no devices, or a date more than 14 hours ahead of UTC, or if the order of two listings is unknown. Hidden files in the folder are ignored.
- A listing's line with only one kind of address is skipped with a warning. One with both kinds, and two of either, stops the run. All zeros, all ones and IPv6 count as no address.
- Junk in front of an address, as in `MAC:d0:73:d5:00:00:01`, stops the run if the line would be a device without it, and isn't one with it.
- A word is an IPv4 address that's cut short if it has a dot and begins as the first two numbers of a device in that listing do. Beside a valid address it needs three numbers, so that a version such as 10.0 passes.
- A hardware address may have dashes for colons, either case, and groups of one digit.
- A word is a damaged hardware address, even beside a valid one, if it begins with a short group and has five groups of hex digits, or three pairs with a letter among them. DHCP client ids pass: `01` and any address, any type and the line's own address, or nine groups or more.
- In a scene file, keys may be in any case, `#` and `;` begin a comment, and lines before the first heading are a scene with no name. Spaces and invisible marks of any kind are ignored around a heading, a key or a date. A file with no `bulb` line is refused.
- A `bulb` line with two addresses is refused even if they're the same, or neither is its first word. The message gives the first such line.
- An entry is left alone if its address isn't plain IPv4 (a port counts as junk), or if its scene doesn't have exactly one valid `saved` line.
- If a scene's name or bulb lines are edited after a run, or its date is moved to before a repair, any entry whose address may have been written by that repair or moved by hand is left alone until the scene has a new saved date.
- If a scene is given a date from before a run met it with an address changed by hand, or with any other entry that needed a new saved date, all of its entries are left alone until it has a later one.
- In a file that a run has read or written since a scene's date, a scene that differs from all those on record in two of its name, its date and its bulb lines is left alone entirely, until it has a new saved date. repairs.json holds the files' full paths for this. A renamed scene is also compared with the others of its date and settings, and its entries are left alone where those differ.
- A suggested replacement first appeared later than the vanished bulb first did, has one address of its own in the newest listing, and has the bulb's name or maker. With the name, any number of listings may have both. With only the maker, it first appeared no earlier than the bulb's last listing. A name ranks above a maker, and the old address breaks ties. A name doesn't count if a third device had it in the vanished bulb's last listing.
- The history covers every device, since listings don't say which are bulbs. Those that an entry is known to mean come first.
- `--out` can't be in the folder of listings, or be where it would replace the scene file. Files of the same names there are replaced, but a link of such a name stops the run.
