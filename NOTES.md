# Notes

## Open questions about the spec
- **Is a replacement suggested if the newest listing has it at two addresses, or at one that it shares?** Not today, since a suggestion names one address to use. The alternative is to suggest it and say that its address is unclear.
- **What if an older copy of repairs.json is put back?** It's believed, since nothing shows that it's out of date. So a scene that was first met and corrected after the copy was made can be swapped back, with exit code 0.

## Rules that must always hold
1. An address in my scenes changes only when its bulb is identified beyond doubt, and only to where that bulb is now. A suggested replacement is never applied.
2. Everything else in my scene file stays the same, byte for byte, including every line that isn't a bulb's.
3. Two bulbs that swapped addresses are both corrected in one run.
4. Running it again on a corrected file never undoes the repair. No repair is undone because its record is missing, unless I said that this is a first run.
5. A word with junk after an address is never taken for that address.
6. My scene file and my listings are never written over.
7. A run that's refused changes no file and creates none.

## Other rules
README.md defines the files and "beyond doubt", and gives the known limits that can send an entry to the wrong lamp.
- Dates have no time zone. A date with no time stands for an unknown moment in that day.
- The folder of listings has to be writable, since repairs.json is kept there. `--first-run` is refused even if that file is empty or damaged.
- In both kinds of file, a line ends with LF, CR LF or CR.
- A listing that has neither the address nor the bulb, as when a lamp is off at the wall, casts no doubt.
- The run is refused if a listing has no date, no devices, or a date more than 14 hours ahead of UTC, or if the order of two listings is unknown. Hidden files in the folder are ignored.
- If the newest listing is deleted after a run, the next run is refused until it's put back or a new one is saved.
- A listing's line with only one kind of address is skipped with a warning. One with both kinds, and two of either, stops the run. All zeros, all ones and IPv6 count as no address.
- Junk in front of an address, as in `MAC:d0:73:d5:00:00:01`, stops the run if the line would be a device without it, and isn't one with it.
- A word is an IPv4 address that's cut short if it has a dot and begins as the first two numbers of a device in that listing do. Beside a valid address it needs three numbers, so that a version such as 10.0 passes.
- A hardware address may have dashes for colons, either case, and groups of one digit.
- A word is a damaged hardware address, even beside a valid one, if it begins with a short group and has five groups of hex digits, or three pairs with a letter among them. DHCP client ids pass: `01` and any address, any type and the line's own address, or nine groups or more.
- In a scene file, keys may be in any case, `#` and `;` begin a comment, and lines before the first heading are a scene with no name. Spaces and invisible marks of any kind are ignored around a heading, a key or a date. A file with no `bulb` line is refused.
- A `bulb` line with two addresses is refused even if they're the same, or neither is its first word. The message gives the first such line.
- An entry is left alone if its address isn't plain IPv4 (a port counts as junk), or if its scene doesn't have exactly one valid `saved` line.
- If two scenes have come to read the same and mean different bulbs, both are left alone until they have new saved dates. It takes different names to keep that from recurring.
- If a scene's name or bulb lines are edited after a run, or its date is moved to before a repair, any entry whose address may have been written by that repair or moved by hand is left alone until the scene has a new saved date.
- If a scene is given a date from before a run met it with an address changed by hand, or with any other entry that needed a new saved date, all of its entries are left alone until it has a later one.
- In a file that a run has read or written since a scene's date, a scene that differs from all those on record in two of its name, its date and its bulb lines is left alone entirely, until it has a new saved date. repairs.json holds the files' full paths for this. A renamed scene is also compared with the others of its date and settings, and its entries are left alone where those differ.
- In a file at any other path, a scene is only suspected of being edited if it keeps the name, the date or the bulb lines of one on record.
- A suggested replacement first appeared later than the vanished bulb first did, has one address of its own in the newest listing, and has the bulb's name or maker. With the name, any number of listings may have both. With only the maker, it first appeared no earlier than the bulb's last listing. A name ranks above a maker, and the old address breaks ties. A name doesn't count if a third device had it in the vanished bulb's last listing.
- The history covers every device, since listings don't say which are bulbs. Those that an entry is known to mean come first.
- `--out` can't be in the folder of listings, or be where it would replace the scene file. Files of the same names there are replaced, but a link of such a name stops the run.
