# Notes

## Open questions about the spec
None.

## Rules that must always hold
1. No keystroke is lost, doubled or moved. Each is part of one scan, or is passed on in its order.
2. No keystroke is held longer than the set delay, as long as the clock is advanced.
3. A scan's own strokes are fast and form a valid tag, and the scan has that tag's number. They're a
   whole burst, apart from a person's presses, so `WATERSKI-12345670` isn't a ski.
4. A tag that's scanned cleanly puts nothing in the form, whichever of the listed layouts the
   scanner is set to, and whether it ends with Enter, Tab, two Enters, or Tab and Enter.
5. Ordinary typing isn't kept waiting. A stroke is held only while it, or one that's held before it,
   could still be a scan's.
6. No key is left stuck down. If a press was passed on, so is its release.
7. No bytes or times can crash the filter or make it use more memory.
8. The filter never changes which character a typed key makes, by hiding a Shift or adding one. The
   one exception is that a person's key never takes the scanner's swallowed Shift.
9. An Enter or a Tab that isn't part of a scan is passed on at once, in its order.
10. With `allow_typing` on, a clean scan that's all taps gives the same scan when a person types
    over it, within the buffer, and holds each key for `max_gap` or longer. The form gets just that
    person's keys. This needn't cover Shift, Enter, Tab or the tag's own keys.
11. A burst that's a scan with `allow_typing` off is the same scan with it on.
12. After a change of format, a clean scan of the new format gives its own number, whatever formats
    the filter had before.
13. Using the filter doesn't cost a program its own proof that it can't crash. One that says
    `must not panic` is released, whichever of the filter's public calls it makes.
14. A key's repeats never spell a tag. A burst that has a repeat isn't clean, and isn't a scan as it
    stands, though with `allow_typing` on it's still judged again without a person's presses.

## Other rules
- A prefix that needs AltGr or an accent key isn't read on that layout, as `#` isn't on the French
  one. Such a scan is passed on. Letters, digits and `-` work on all five.
- A scan that overflows the buffer is passed on as typing. That takes over 20 strokes beyond the
  longest tag's own, and a person's strokes don't count if they come before the scan.
- A key that was down before a burst began, even a Shift, doesn't affect how the burst is read. It
  may come up during a scan, and that release is passed on. The exception is a Shift that comes up
  while the scanner needs the same Shift down. That looks just like the scanner's own release, so the
  burst may be passed on as typing.
- A Shift that a typist presses during a scan can change which layout is reported, but never the
  number. That's so with `allow_typing` on too, if the burst is a tag with that Shift counted.
- If the scanner keeps its own Shift down through its ending key, the application sees a tap of
  Shift and no character.
- A key that's held counts as a press each time that it's sent. One that starts a burst, or follows
  a press of another key or of a Shift, isn't a repeat, and so can still count as a tag's digit.
- If the clock goes back, a stroke that's timed before the last press ends the burst, and what was
  held is passed on, but `advance` alone waits for the old deadline. An Enter that's timed before a
  scan's ending key isn't part of that scan, and nor is one in a later burst than the first press
  after the scan. A scan that's typed over needs all of its strokes' times in order.
