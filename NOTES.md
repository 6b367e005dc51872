# Notes

## Open questions about the spec
- **May a tag be just part of a burst?** Here it may not, or another firm's `WATERSKI-12345670`
  would rent out ski 12345670. The price is that a key which a person presses during a scan, or
  just before it, spoils the scan, and the whole burst is passed on as typing. A Shift spoils it
  only if the burst then spells no tag.

## Rules that must always hold
1. No keystroke is lost, doubled or moved. Each is part of one scan, or is passed on in its order.
2. No keystroke is held longer than the set delay, as long as the clock is advanced.
3. A burst is a scan only if it's fast and forms a valid tag, and the scan has that tag's number.
4. A tag that's scanned cleanly puts nothing in the form, whichever of the listed layouts the
   scanner is set to, and whether it ends with Enter, Tab, two Enters, or Tab and Enter.
5. Ordinary typing isn't kept waiting. A key is held only while it could be part of a tag.
6. No key is left stuck down. If a press was passed on, so is its release.
7. No bytes or times can crash the filter or make it use more memory.
8. The filter never changes which character a typed key makes, by hiding a Shift or adding one.
9. An Enter or a Tab that isn't part of a scan is passed on at once, in its order.

## Other rules
- A tag is a prefix and a fixed count of digits, the last of which is a GS1 check digit. One with no
  ending key is passed on.
- A prefix that needs AltGr or an accent key isn't read on that layout, as `#` isn't on the French
  one. Such a scan is passed on. Letters, digits and `-` work on all five.
- A scanner's release of the Shift that a typist also holds is passed on, so the typist's next
  letters are small, as they would be without the filter.
- All five layouts are tried by default. Another barcode that spells a valid tag on a listed layout
  is taken for that tag.
- The buffer holds 128 strokes. A burst that needs more, which takes over 20 strokes beyond the
  longest tag's own, is passed on as typing.
- Whether a burst could be a tag is judged by what it has typed so far. The filter doesn't look
  ahead to see if the rest would fit in the buffer, or if the layout has keys for it.
- A scan is reported when its ending key goes down. Its last releases are swallowed when they come.
- A typist's key may come up during a scan without spoiling it, and that release is passed on. The
  exception is a Shift that comes up while the scanner needs the same Shift down. It looks just like
  the scanner's own release, so the burst may be passed on as typing.
- A Shift that goes down during a scan, and is still down at its ending key, is passed on with
  its release. If it was the scanner's own, the application sees a tap of Shift and no character.
- A Shift that was down before a burst began doesn't affect how the burst is read. One that a typist
  presses during it can change which layout is reported, but never the number.
- A key that repeats counts as a press each time. So a Shift that repeats faster than `max_gap` is a
  burst, whose repeats may wait for `max_hold`, and which can spoil a scan.
- A release that has no press is passed on.
- The clock mustn't go back. If it does, a stroke that's timed before the last press ends the burst,
  and what was held is passed on, but `advance` alone waits for the old deadline. An Enter that's
  timed before a scan's ending key isn't part of that scan.
