# Reviews

## 2027-01-07, at 03a909b
**No bug was found.** The filter followed README.md's rules on every input that was tried. But those
rules can give a wrong tag number with no warning, so please read the first two cases below.

### What was tried
All of it went through the public calls, from a built program in a separate project.
- 60,000 random streams, against a model written in Python from README.md's rules. They mixed
  formats, layouts, delays, endings, three kinds of scanner, and a typist's keys, Shifts and
  repeats, with a timer and without. Every event agreed. With the timer, none came late.
- 30,000 known tags, with changes of format between them, even before a scan's last releases. Each
  gave its own number, and nothing was passed on.
- 80,000 known tags that a simulated person typed over, often with the tag's own keys.
- The longest tag on each layout, the largest and smallest delays, and times near both ends of the
  range. With over 120 keys down at once, a stroke took 0.2 ms on average.
- The README's two examples, the demo and the benchmark. No real scanner was tried.

### For the owner to decide
Each of these follows the rules as they're written, and could hurt a user. The worst is first.
Unless it says otherwise, the settings are the defaults, and a US scanner sends a stroke every 2 ms
from 100 ms, with the left Shift. README.md didn't mention 1 to 3 before this review.

1. **A person's digit can turn one ski's number into another's.** It takes a scanner that presses
   each key before it releases the last. One sends `SKI-12342761` and Enter as these bytes:
   `42 21 27 a1 17 a7 97 c2 0b 01 8b 02 81 03 82 04 83 02 84 07 82 06 87 01 86 81 41 c1`.
   Alone, that's scan 12342761. If a person holds 2 from 139 to 219 ms, it's scan **12347261**, and
   the field gets `2`. By the rule for taps, the scanner's 2 is the person's and the person's is a
   tap, so the 2 and the 7 change places. The check digit misses that when two digits differ by 5.
   It happened in 2 of 20,000 scans from such a scanner, a quarter of them made as a phone number
   was typed. It never happened with a scanner that releases each key first. With `allow_typing`
   off there's no scan. Should a digit that's pressed twice like this spoil the scan instead?
2. **A person's key can make a tag of another barcode,** with `allow_typing` on or off.
   - With no prefix and 13 digits, the 12-digit `036000291452` and Enter is scanned, and a person
     holds 6 from 123 to 203 ms. That's scan 360006291452, and their 6 is lost.
   - `WATERSKI-12345670` and Enter is scanned, and a person holds Tab from 139 to 219 ms. That's ski
     12345670, and the form gets `WATER` and Tab.
3. **A person's Tab or Enter can be taken for the scan's ending.** `SKI-73513537` and Enter is
   scanned, and a person holds Tab from 159 to 239 ms. The scan is right, but their Tab is lost, so
   what they type next goes in the wrong field. An Enter that they hold from 180 to 260 ms is lost
   too, since it's taken for the extra one.
4. **A capital comes out small if the person uses the scanner's Shift.** With the left Shift held
   from 40 to 300 ms over that scan, an A at 200 ms gives `a`. Of the scans made while a simulated
   typist wrote a name or a phone number with the left Shift, 5 to 7% changed a letter's case. With
   the right Shift none did, so it would help to set the scanner to the Shift that the clerks don't
   use, if it can be.
5. **Ordinary typing can still put a whole tag and its Enter in the form.**
   - A person's left Shift comes up at 129 ms, as a French scanner sends `SKI-12345670`. The form
     gets `SKI61@#$%^&)` and Enter. With that typist, 1 to 2% of French scans were lost.
   - Their right Shift is down from 90 to 150 ms over `SKI-73513537`.
   - Their A repeats every 33 ms from 0 to 132 ms, and comes up at 151 ms.
   - Their Tab goes down at 141 ms. The tag is then split over two fields.
   - They hold J from 131 to 211 ms, over a French scanner that keeps Shift down through its Enter.
6. **Another barcode can be taken for a tag with nobody typing.** `SKI/12345670` is ski 12345670,
   which the owner has accepted. And `SKI-735135379` is ski 73513537, if the scanner's 9 is still
   down at its Enter.
7. **A tag that a change of format cuts in two goes in the form, with its Enter.** That's so for
   `SKI-73513537` if the format becomes boots during it, and for `BOOT-123457` if the format
   becomes boots just after its B.
