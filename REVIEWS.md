# Reviews

## 2027-01-07, at 03a909b
**No bug was found.** The filter followed README.md's rules on every input that was tried. But those
rules can give a wrong tag number with no warning, so please read the first two cases below.

### What was tried
All of it went through the public calls, from a built program in a separate project.
- 60,000 random streams, against a model written in Python from README.md's rules. They mixed
  formats, layouts, delays, endings, three kinds of scanner, and a typist's keys, Shifts and
  repeats, with a timer and without. Every event agreed. With the timer, none came late.
- 30,000 known tags, with changes of format between them, even before a scan's last releases. Each
  gave its own number, and nothing was passed on.
- 80,000 known tags that a simulated person typed over, often with the tag's own keys.
- The longest tag on each layout, the largest and smallest delays, and times near both ends of the
  range. With over 120 keys down at once, a stroke took 0.2 ms on average.
- The README's two examples, the demo and the benchmark. No real scanner was tried.

### For the owner to decide
Each of these follows the rules as they're written, and could hurt a user. The worst is first.
Unless it says otherwise, the settings are the defaults, and a US scanner sends a stroke every 2 ms
from 100 ms, with the left Shift. README.md didn't mention 1 to 3 before this review.

1. **A person's digit can turn one ski's number into another's.** It takes a scanner that presses
   each key before it releases the last. One sends `SKI-12342761` and Enter as these bytes:
   `42 21 27 a1 17 a7 97 c2 0b 01 8b 02 81 03 82 04 83 02 84 07 82 06 87 01 86 81 41 c1`.
   Alone, that's scan 12342761. If a person holds 2 from 139 to 219 ms, it's scan **12347261**, and
   the field gets `2`. By the rule for taps, the scanner's 2 is the person's and the person's is a
   tap, so the 2 and the 7 change places. The check digit misses that when two digits differ by 5.
   It happened in 2 of 20,000 scans from such a scanner, a quarter of them made as a phone number
   was typed. It never happened with a scanner that releases each key first. With `allow_typing`
   off there's no scan. Should a digit that's pressed twice like this spoil the scan instead?
2. **A person's key can make a tag of another barcode,** with `allow_typing` on or off.
   - With no prefix and 13 digits, the 12-digit `036000291452` and Enter is scanned, and a person
     holds 6 from 123 to 203 ms. That's scan 360006291452, and their 6 is lost.
   - `WATERSKI-12345670` and Enter is scanned, and a person holds Tab from 139 to 219 ms. That's ski
     12345670, and the form gets `WATER` and Tab.
3. **A person's Tab or Enter can be taken for the scan's ending.** `SKI-73513537` and Enter is
   scanned, and a person holds Tab from 159 to 239 ms. The scan is right, but their Tab is lost, so
   what they type next goes in the wrong field. An Enter that they hold from 180 to 260 ms is lost
   too, since it's taken for the extra one.
4. **A capital comes out small if the person uses the scanner's Shift.** With the left Shift held
   from 40 to 300 ms over that scan, an A at 200 ms gives `a`. Of the scans made while a simulated
   typist wrote a name or a phone number with the left Shift, 5 to 7% changed a letter's case. With
   the right Shift none did, so it would help to set the scanner to the Shift that the clerks don't
   use, if it can be.
5. **Ordinary typing can still put a whole tag and its Enter in the form.**
   - A person's left Shift comes up at 129 ms, as a French scanner sends `SKI-12345670`. The form
     gets `SKI61@#$%^&)` and Enter. With that typist, 1 to 2% of French scans were lost.
   - Their right Shift is down from 90 to 150 ms over `SKI-73513537`.
   - Their A repeats every 33 ms from 0 to 132 ms, and comes up at 151 ms.
   - Their Tab goes down at 141 ms. The tag is then split over two fields.
   - They hold J from 131 to 211 ms, over a French scanner that keeps Shift down through its Enter.
6. **Another barcode can be taken for a tag with nobody typing.** `SKI/12345670` is ski 12345670,
   which the owner has accepted. And `SKI-735135379` is ski 73513537, if the scanner's 9 is still
   down at its Enter.
7. **A tag that a change of format cuts in two goes in the form, with its Enter.** That's so for
   `SKI-73513537` if the format becomes boots during it, and for `BOOT-123457` if the format
   becomes boots just after its B.

## 2027-01-07, a second review, at 13c04d2
**One bug was found, which keeps some importing programs from being released.** No stream made the
filter break a rule. This review looked where the first didn't: at the package as a dependency, at
the earlier tickets' promises, and at the timing and habits of real scanners and drivers.

### The bug
**A program that says `must not panic` can no longer be released with this package.** In a new
project, run `stet add path/to/this/folder shop/wedge`, save this as src/main.stet, and run
`stet release`:

```stet
must not panic

import shop/wedge { Filter, Stroke }

fn main() -> u8 {
  var filter = Filter.new()
  if filter.feed(Stroke { byte: 0x20, at: 0s }).is_empty() { 1 } else { 0 }
}
```

- **The right answer** is a release. README.md says that `feed` is proved never to panic, and this
  program is released with the package as it was at c609b81. The next ticket, "Read a scan while
  someone is typing", asked that an importing program still build unchanged, and that what was
  proved stay as sure.
- **What happened:** `release: FAILED at src/main.stet:5:1 (unproved)`, because it "reaches a call of
  `panic` at deps/shop.wedge/typing.stet:175, and 11 other places that may panic". It fails that way
  at 0a51965 too, which is before `set_format`. A caller of `set_format` is also refused, for
  guesses.stet:42 and one other place.
- **How far it goes:** no panic was seen. `stet build` and `stet prove deps` pass in the caller, and
  so does the package's own release. A caller that said `must only panic explicitly` instead was
  released, but that gives up its own proof that it can't crash.

### What else was tried
All of it went through the public calls, from separate projects. No real scanner was tried.
- 20,000 random streams through three versions of the package. Events and deadlines were the same
  as before `set_format`, and with `allow_typing` off, the same as before that setting. The benchmark
  runs 0.2% more instructions than before `set_format`.
- The same streams with the layouts reversed and repeated, with all times scaled and moved, and with
  no timer. The same strokes were passed on, and no scan was lost by turning `allow_typing` on.
- 23,642 known tags just after a change of format, with a person's keys moved across each one, for
  every layout and ending and three ways of using Shift. Each gave its number and just those keys.
- 28,000 scans with one byte dropped or doubled. None gave a wrong number or spoiled the next scan.
- 3,000 tags of up to 18 digits through JavaScript and Wasm builds, which agreed with the native one.

### For the owner to decide
These follow the rules too, and aren't among the first review's seven. The worst is first. As
before, the settings are the defaults, and a US scanner sends a stroke every 2 ms from 100 ms.

8. **A driver that times strokes as it reads them can get a wrong scan, or submit the form.** It
   takes only a short stall, after which the waiting strokes all get the same time. README.md
   doesn't say that a stroke needs the time at which the device sent it. Should it?
   - With a stall from 140 to 164 ms, `WATERSKI-12345670` is ski 12345670, and the form gets `WATER`.
   - With one from 130 to 158 ms, `SKI-73513537` and its Enter go in the form.
   - With one from 161 to 190 ms, the scan is read, but its extra Enter is passed on.
9. **A slower scanner is never read.** At a stroke every 10 ms, `SKI-73513537` and Enter all go in the
   form, since it's three strokes from a capital to the next press. At 8 ms it's read, but with a
   clock that ticks every 15.6 ms, 85 of 101 such scans were lost. The longest tag from a French
   scanner passes `max_hold` at 5 ms. README.md doesn't say how to choose the two delays.
10. **A scanner's other habits put keys in the form.** README.md could list what to turn off.
    - One that taps Caps Lock around the tag, or sends a code such as `]C0` first, is never read.
    - Nor is a French one that reverses Shift for the digits, as well as the letters.
    - After a scan's Enter, a line feed that's sent as Ctrl+J is passed on, and so is a Tab.
11. **Two scanners that fire at once usually lose both tags.** Of 20,000 pairs that began within
    62 ms of each other, 90% gave no scan, and went in the form jumbled. None gave a wrong number.
12. **A repeating key can be a tag, if there's no prefix.** With 8 digits, 0 is held until it has
    repeated eight times, 25 ms apart, and Enter is pressed 25 ms later. That's scan 0, since all
    zeros is a valid tag, and those zeros and the Enter are lost.
