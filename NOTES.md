# Notes

## Open questions about the spec
- **How sure is "beyond doubt"?** A listing from before the scene was saved and one from after it must both show the same bulb at the address. One listing from the same day isn't enough, since the router may have restarted in between. One with the very same time of day counts as both. No listing can show an address that went to another bulb and came back between two listings, so that's assumed not to happen.
- **Which formats?** The spec names no router or lighting app, so README.md defines the files. Addresses are IPv4.
- **What does a corrected scene mean the next time?** Its saved date can't change, so by the listings alone a second run would swap two bulbs back. So the program keeps a record of its repairs beside the listings.

## Rules that must always hold
1. An address in my scenes changes only when its bulb is identified beyond doubt, and only to where that bulb is now. A suggested replacement is never applied.
2. Everything else in my scene file stays the same, byte for byte.
3. Two bulbs that swapped addresses are both corrected in one run.
4. Running it again on a corrected file never undoes the repair.
5. A word with junk after an address is never taken for that address.
6. My scene file and my listings are never written over.
