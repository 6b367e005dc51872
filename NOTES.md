# Notes

## Open questions about the spec
None.

## Rules that must always hold
1. No keystroke is lost, doubled or moved. Each is part of one scan, or is passed on in its order.
2. No keystroke is held longer than the set delay, as long as the clock is advanced.
3. A scan's own strokes are fast and form a valid tag, and the scan has that tag's number. They're a
   whole burst, apart from a person's presses, so `WATERSKI-12345670` isn't a ski.
4. A tag that's scanned cleanly puts nothing in the form, whichever of the listed layouts the
   scanner is set to, and whether it ends with Enter, Tab, two Enters, or Tab and Enter.
5. Ordinary typing isn't kept waiting. A stroke is held only while it, or one that's held before it,
   could still be a scan's.
6. No key is left stuck down. If a press was passed on, so is its release.
7. No bytes or times can crash the filter or make it use more memory.
8. The filter never changes which character a typed key makes, by hiding a Shift or adding one. The
   one exception is that a person's key never takes the scanner's swallowed Shift.
9. An Enter or a Tab that isn't part of a scan is passed on at once, in its order.
10. With `allow_typing` on, a clean scan that's all taps gives the same scan when a person types
    over it, within the buffer, and holds each key for `max_gap` or longer. The form gets just that
    person's keys. This needn't cover Shift, Enter, Tab or the tag's own keys.
11. A burst that's a scan with `allow_typing` off is the same scan with it on.
12. After a change of format, a clean scan of the new format gives its own number, whatever formats
    the filter had before.
13. Using the filter doesn't cost a program its own proof that it can't crash. One that says
    `must not panic` is released, whichever of the filter's public calls it makes.
14. A key's repeats never spell a tag. A burst that has a repeat isn't clean, and isn't a scan as it
    stands, though with `allow_typing` on it's still judged again without a person's presses.

## Other rules
- A tag is a prefix and a fixed count of digits, the last of which is a GS1 check digit. One with no
  ending key is passed on.
- A prefix that needs AltGr or an accent key isn't read on that layout, as `#` isn't on the French
  one. Such a scan is passed on. Letters, digits and `-` work on all five.
- A scanner's release of the Shift that a typist also holds is passed on, so the typist's next
  letters are small, as they would be without the filter.
- All five layouts are tried by default. Another barcode that spells a valid tag on a listed layout
  is taken for that tag.
- The buffer holds 128 strokes. A scan that needs more, which takes over 20 strokes beyond the
  longest tag's own, is passed on as typing. A person's strokes count if they're inside the scan,
  and not if they come before it.
- Whether a burst could be a tag is judged by what it has typed so far. The filter doesn't look
  ahead to see if the rest would fit in the buffer, or if the layout has keys for it.
- With `allow_typing` on, a key that's still down may yet be a tap or a person's, and strokes wait
  if either could give a scan. So a burst with a wrong character comes out when that key comes up.
- A person's press that's passed on before a scan still spoils it, if it turns out to be a tap.
- An Enter that ends a scan of its own is never taken for the extra Enter of the one before.
- A scan is reported when its ending key goes down. Its last releases are swallowed when they come.
- A typist's key may come up during a scan without spoiling it, and that release is passed on. The
  exception is a Shift that comes up while the scanner needs the same Shift down. It looks just like
  the scanner's own release, so the burst may be passed on as typing.
- A Shift that goes down during a scan, and is still down at its ending key, is passed on with
  its release. If it was the scanner's own, the application sees a tap of Shift and no character.
- A Shift that was down before a burst began doesn't affect how the burst is read. One that a typist
  presses during it can change which layout is reported, but never the number. That's so with
  `allow_typing` on too, if the burst is a tag with that Shift counted.
- A key that repeats counts as a press each time. So a Shift that repeats faster than `max_gap` is a
  burst, whose repeats may wait for `max_hold`. With `allow_typing` on, each repeat is a person's
  apart from the last, which is a tap if the key then comes up in time.
- A press isn't a repeat if another press came between, even of a Shift, or if it's the first of its
  burst. So one press of a held key can still count as a tag's digit, like any key of a person's.
- A release that has no press is passed on.
- The clock mustn't go back. If it does, a stroke that's timed before the last press ends the burst,
  and what was held is passed on, but `advance` alone waits for the old deadline. An Enter that's
  timed before a scan's ending key isn't part of that scan, and nor is one in a later burst than the
  first press after the scan. A scan that's typed over needs all of its strokes' times in order.
- After `set_format`, the filter reads the keyboard as a new one with that format would, except where
  that would break rules 1, 3 or 4. Those are the next three lines.
- Strokes that are held at a change are judged again by the new format, at the time of the last of
  them. Those that could still be a scan's stay held, and the rest are passed on. So setting the
  format that the filter has already changes nothing, even during a scan.
- A change doesn't end a burst. What came before it spoils a scan just as it would without the
  change, and a tag whose first strokes were passed on under the old format is typing.
- A scan that was reported before a change still takes its last releases and its extra Enter.
