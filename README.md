# wedge
A barcode scanner that pretends to be a keyboard types its tags into whatever field has the focus.
This package sits on the keyboard stream, turns the scanner's bursts into scan events, and passes a
person's typing on. It reads a tag correctly even if the scanner is set to another layout, or
someone is typing as it scans.

To filter a keyboard, read [Using it](#using-it), and then
[Setting up the scanner](#setting-up-the-scanner). The rest is there for when you need it:
- [Changing the format](#changing-the-format) shows how one filter can read several kinds of tag.
- [The exact rules](#the-exact-rules) say which strokes are a scan's.
- [What can go wrong](#what-can-go-wrong) lists how a scan can be missed or misread.
- [What's proved](#whats-proved) and [What's only tested](#whats-only-tested) say how sure all this
  is.
- [Working on the package](#working-on-the-package) says where its code is.

## Using it
Give the filter each keystroke, and handle the events that it returns. It holds a stroke back while
that could be part of a tag, so call it again when its deadline comes.

To try it, make a project with `stet new . tool empty`, and add the package with
`stet add path/to/this/folder shop/wedge`. Save this as src/main.stet, and run `stet run`.

```stet
import shop/wedge { Event, Filter }
import shop/wedge/playback

fn handle(event: Event) {
  match event {
    :typed(stroke) => Console.print("pass on 0x{stroke.byte.hex(2)}")
    :scan(scan) => Console.print("tag {scan.number}, {scan.layout.name} layout")
    :swallowed(_) => {}  // One of a scan's other strokes.
  }
}

fn main() {
  // These stand in for a device, where each byte would be a `Stroke { byte, at }`.
  scanned = playback.strokes("SKI-73513537\n", :french, start: 0s, step: 2ms)
  typed = playback.strokes("s", :us, start: 1s, step: 80ms)

  var filter = Filter.new()
  for stroke in scanned + typed {
    // Wait for the next stroke or for the deadline, whichever comes first.
    while filter.deadline() is some(deadline) and deadline < stroke.at {
      for event in filter.advance(deadline) { handle(event) }
    }

    for event in filter.feed(stroke) { handle(event) }
  }

  for event in filter.flush() { handle(event) }
}
```

That prints:

```text
tag 73513537, french layout
pass on 0x21
pass on 0xa1
```

demo/main.stet shows a name field with and without the filter. Build it with
`stet build demo/main.stet -o tmp/demo`, and run tmp/demo.

### The calls
| Call | What it does |
|-|-|
| `Filter.new(settings)` | Makes a filter. The settings are optional. |
| `feed(stroke)` | Takes the next stroke, and returns the events that are ready. |
| `deadline()` | Says when to call `advance`, or returns none if nothing is held. |
| `advance(now)` | Returns the held strokes whose deadline has come. Later ones may stay held, so ask for the deadline again. Feed any strokes that are waiting first, or it may cut a scan short. |
| `flush()` | Returns the held strokes at once, for the end of the stream. |
| `held()` | Returns the strokes that have no event yet, oldest first, and leaves them held. |
| `set_format(format)` | Looks for tags of this format from now on, and returns the held strokes that can't be part of one. Others may stay held, so ask for the deadline again. |

Each stroke comes out as one event, in its original order. Give the `:typed` ones to the
application. A `:scan` has a tag's `number`, and the `layout` that it was read on. Events are lent
from the filter's own buffer, so they last until the next call.

A program that says `must not panic` may make any of these calls. Its first release proves the
filter again, which takes about half a minute.

### The key code
A stroke is one byte, which names a place on the keyboard. Bit 7 is set for a release, bits 6 to 4
are the row, and bits 3 to 0 are the column. Row 0 is the digits, so 0x01 is the 1 key, and 0x10,
0x20 and 0x30 are a US keyboard's Q, A and Z. Space is 0x40, Enter is 0x41, the Shifts are 0x42 and
0x43, and Tab is 0x44. Every other byte is accepted too.

### A stroke's time
Times are Durations from any fixed start, on a clock that doesn't go back.

**A stroke needs the time at which the device sent it,** and not the time at which your program read
it. Use the timestamp on the device's or the system's key event, and that same clock for `advance`.
If strokes are timed as they're read, all that waited through a stall get the same time, and the
filter sees a pause that never happened. A stall of under 30 ms is enough to do any of these:
- Cut a tag out of a longer barcode. If `WATERSKI-12345670` is sent at a stroke every 2 ms from
  100 ms, a stall from 140 to 164 ms makes it ski 12345670, and the form gets `WATER`.
- Split a scan, so that the tag and its Enter land in the form.
- Pass on a scan's extra Enter, which may submit the form.

### The settings
By default, a tag is `SKI-` and eight digits, the last of which is a check digit. To change a
setting, name it, as in `Filter.new(Settings { format: Format { prefix: "BOOT-", digits: 6 } })`.
Import `Settings` and `Format` from `shop/wedge` too.

| Setting | Default | Meaning |
|-|-|-|
| `format.prefix` | `"SKI-"` | Up to 8 printable ASCII characters, in either case. It may be empty. |
| `format.digits` | 8 | From 2 to 18, with the check digit. |
| `layouts` | `[:us, :german, :french, :czech, :dvorak]` | The layouts to try, in order. Put the computer's own first, and scans that keep reporting another show that the scanner is set wrongly. |
| `max_gap` | 30ms | A pause this long between two presses ends a scanner's burst. It's also how long a lone key waits, if it could start a tag, as Shift and S can. Other keys don't wait, unless they're behind one that does. |
| `max_hold` | 500ms | The longest that any stroke is held. |
| `allow_typing` | true | Whether a scan is read even if a person presses keys during it, or just before it. |

## Setting up the scanner
### What it has to send
- The tag's prefix and all of its digits, including the check digit, with nothing before them.
- One ending, which is Enter, Tab, two Enters, or Tab and then Enter.
- A press and a release for each character, on the main keys of a listed layout, with no modifier
  but Shift. It's best if it releases each key before it presses the next.
- Its strokes fast enough for the delays. See
  [Delays for a slower scanner](#delays-for-a-slower-scanner).

### What to turn off
| Turn off | Or else |
|-|-|
| Tapping Caps Lock around the tag | No tag is read. |
| A code before the tag, such as the symbology identifier `]C0` | No tag is read. |
| Reversing Shift for the digits, as a French one may for Caps Lock | No tag is read. Reversing it for just the letters does no harm. |
| Typing with the numeric keypad, or with Alt codes | No tag is read. |
| A Tab after the Enter | The Tab reaches the form. |
| A line feed that's sent as Ctrl+J | Those keys reach the form. |

A tag that isn't read lands in the form, with its ending.

### Delays for a slower scanner
The defaults suit a scanner that takes less than 10 ms a stroke, with a tag of the default size. For
a slower one, or a longer tag, work out `max_gap` and `max_hold` from its *step*, the time between
two strokes, and add some room for jitter.
- `max_gap` has to be more than the longest time between two presses. That's three steps if Shift
  goes down and up around a character.
- `max_hold` has to be more than the time from the first press to the ending key's. Count two steps
  for each character, or four if it needs Shift, as French and Czech digits do.

For example, a French scanner sends `SKI-73513537` and Enter with a step of 12 ms. Its presses are
up to 36 ms apart, and its Enter goes down 46 steps, or 552 ms, after its first press. It's read
with `Settings { max_gap: 40ms, max_hold: 600ms }`. With the defaults, or with that `max_gap` alone,
the whole tag lands in the form.

Raise them no further than you need, since a typist pays for each.
- A longer `max_gap` delays every key that could start a tag, and any behind it. More of a person's
  keys are quick enough to be taps, which spoil a scan, and their Enter is swallowed for longer
  after one. If it's more than the time between their presses, a tag that they type may be taken for
  a scan.
- A longer `max_hold` lets strokes wait longer, but only while presses keep coming less than
  `max_gap` apart and could still be a tag's, as a Shift's repeats could. A lone key waits no
  longer.

## Changing the format
`set_format` takes effect at once, and leaves the other settings as they were. A tag that fits only
the old format is then ordinary typing. To call it as you handle a scan, loop over a copy of the
events, since it reuses their buffer:

```stet
for event in copy filter.feed(stroke) {
  handle(event)
  if event is :scan(_) {
    for ready in filter.set_format(Format { prefix: "BOOT-", digits: 6 }) { handle(ready) }
  }
}
```

The filter then reads the keyboard as a new one would, except that it finishes what's under way.
- A scan that was just reported still takes its last releases and its extra Enter.
- Held strokes are judged again by the new format, and stay held if they could still be a scan's. So
  setting the same format changes nothing, even during a scan. The call has no clock, so the new
  deadline may have passed already.
- A change doesn't end a burst, so `SNOWBOOT-123457` isn't a boot, wherever the change comes. A tag
  whose first strokes were passed on before the change is all passed on.

## The exact rules
### What counts as a scan
A burst is a run of presses that are less than `max_gap` apart, and Enter or Tab ends it, with or
without Shift. It's a scan if it takes less than `max_hold`, and on one of the layouts the whole of
it types the prefix, the digits and that ending key. The last digit has to be a GS1 check digit, as
on an EAN code, and is part of the tag's number. `tags.check_digit` works it out. The scan's `enter`
field has the press of its ending key, whether that's Enter or Tab.

### A held key
A *repeat* is a press of a key other than Shift, when the burst's last press was of that same key,
and the key hasn't come up since. A burst that has a repeat isn't a scan as it stands, so holding 0
types zeros even if tags have no prefix. The limit is that a scan which loses the release between
two equal characters is passed on as typing, unless a Shift goes down between them.

### Typing during a scan
A scanner taps its keys, and a person's stay down longer. A press is a *tap* if its key's next
stroke is a release that comes before the next press of Enter or Tab, and less than `max_gap` after
the press. For a Shift, that time doesn't matter. Any other press is *a person's*, apart from Enter
and Tab. With `allow_typing`, a burst that isn't a scan as it stands is judged again without the
person's presses and their releases.
- A person's press neither joins two bursts nor counts toward a scan's time, and their Shift doesn't
  affect the reading. Their strokes inside a scan do count toward the buffer's 128.
- Taps are never left out, so `WATERSKI-12345670` isn't a ski.
- A person's presses are passed on, each in its place among the scan's events. They never take the
  scanner's swallowed Shift, so an `a` that's typed while only that Shift is down stays small.

### An extra Enter
A scan is reported as soon as its ending key goes down. If the very next press is Enter, and comes
less than `max_gap` after that one, it's swallowed as part of the scan. Releases, `advance` and
`flush` in between make no difference, and with `allow_typing` nor do a person's presses. Any other
press does, even of a Shift. A scan takes only one such Enter, and never a further Tab. The stream
can't say who pressed that Enter, so a person's is swallowed too if it comes at that moment, and
they have to press it again.

## What can go wrong
### Another barcode can be taken for a tag
That happens if it spells a tag on any listed layout. With the default layouts, `SKI/12345670` from
a US scanner is read as tag 12345670, since the US `/` key is the German `-`. To avoid that, list
only the layouts that your scanners are set to, as in `Filter.new(Settings { layouts: [:us] })`. For
this barcode, it's enough to leave out `:german`.

### A person's key can spoil a scan
The stream can't say who pressed a key. A spoiled tag is passed on as typing, with its ending.
- A person's Enter or Tab during a scan ends the burst. One just before it does no harm.
- A very quick key is a tap, which spoils a scan if it's pressed during it, or less than `max_gap`
  before it. So is the last repeat of a key that's held, if the key comes up within `max_gap` of it.
- A Shift that comes up during a scan is a tap too, and is read as the scanner's. If the burst still
  spells a tag, that Shift is swallowed, and a letter that was typed with it comes out small.
- With `allow_typing` off, any key that's pressed during a scan, or less than `max_gap` before it,
  spoils it. A Shift does so only if the burst then spells no tag.

### Two scanners can spoil each other's scans
If they fire at once, both tags are usually lost, and land in the form jumbled.

### A scanner's key that stays down can be taken for a person's
That's a key that's down for `max_gap`, or still down at the ending key. Such a scanner's tags are
read as long as they have no repeat and nobody types over them, and may not be otherwise. A longer
barcode from it can be read as a tag, if leaving out those keys makes one. Turn `allow_typing` off
to rule that out.

### Rarely, a person's key gives a wrong scan, or is lost in one
Nothing warns of it.
- If the scanner presses each key before it releases the last, a person's digit can swap two of the
  tag's digits, and give another valid number. Turn `allow_typing` off to rule that out.
- A person's digit can complete a barcode that's one digit short, and their Enter or Tab can cut a
  tag out of a longer one.
- A person's Enter or Tab straight after a tag's last digit is swallowed as its ending.

## What's proved
These hold for any settings, bytes, times and changes of format, and whether a scan ends with Enter
or Tab.

### What's passed on
- Each stroke comes out as exactly one event, in its original order.
- A press is kept from the application only as part of a scan.
- A scan of a whole burst takes all of its presses, apart from a Shift that's still down at its
  ending key. A scan that's typed over takes just its taps and its ending key.
- After its ending key, a scan takes no press but its extra Enter. That one is always swallowed at
  once, whatever releases and calls come between. With `allow_typing`, a person's presses may come
  between too, unless they spell a tag that this Enter ends, or the clock goes back.
- An Enter or a Tab that isn't part of a scan is passed on at once.
- No key is left stuck down. A scan's releases are swallowed, unless the application has the same
  key down, and all other releases are passed on.
- A key that's passed on finds the same Shifts down as it would without the filter. The exception is
  a key that's typed during a scan, with `allow_typing`. It misses any Shift that the scan swallows.

### What's a scan
- The strokes that are read as a scan are fast, and type a valid tag with the number that's
  reported. Its layout is the first listed one that fits.
- A scan is a whole burst, and never the tail of a longer one. With `allow_typing`, it may instead
  be a burst's last taps, with no other tap less than `max_gap` before them.
- A burst that has a repeat is never a scan as a whole. If a held key starts a burst, however often
  it's pressed, then the next press makes no scan, even of Enter or Tab.
- A clean scan is always recognized, with its own number, whatever strokes and formats came before.
  *Clean* means that it's a burst of its own, has no repeat, has at most 128 strokes, takes less
  than `max_hold`, and types a tag on a listed layout. During it, the caller mustn't `flush`, call
  `set_format`, or `advance` past the time of the next stroke.
- With `allow_typing`, a scan is also recognized if it's clean once a person's presses are left out.
  It has to start with a tap, have no other tap less than `max_gap` before it, have its times in
  order, and fit the buffer with their strokes. If they pressed only Shifts, and the whole burst is
  a tag with those too, it's read that way instead.

### How long strokes wait
- No stroke is held longer than `max_hold`, if `advance` is called at each deadline.
- After `feed`, strokes are held only if the first of them could still start a scan. So a key that
  can't start a tag doesn't wait if nothing is held.
- A burst is passed on at its first wrong character, which may be the check digit. With
  `allow_typing`, that's once the wrong key turns out to be a tap.
- A burst is passed on at its first repeat, apart from what could start a scan with `allow_typing`.
- `deadline` is the moment from which the first held stroke can't be a scan's. For a whole burst,
  that's `max_hold` after its first press or `max_gap` after its last, whichever is sooner.
- `advance` passes on nothing before the deadline. From then on it passes on all that's held, or
  with `allow_typing`, all up to a stroke that could still start a scan.

### The calls
- `set_format` changes the format and no other setting. It makes no scan and swallows no press.
- It passes on the held strokes up to the first that could start a scan of the new format, as of the
  last held stroke's time. With the same format, it passes on nothing and keeps the deadline.
- `feed`, `advance`, `flush` and `set_format` never panic, allocate or loop forever.

### Where the proofs stop
- They don't know who really pressed a key. "A tap" and "a person's" mean what the rule under
  "Typing during a scan" says, and a whole burst may have anyone's keys in it. So if someone types
  during a scan, its number is proved to be a valid tag's, but not to be the one on the label. See
  [What can go wrong](#what-can-go-wrong).
- "As it would without the filter" isn't always as the typist meant. If they hold the Shift that the
  scanner uses, the scanner's release ends it, and their next letters are small.
- "Types" means by the tables in layouts.stet, which are mostly just tested. It's proved that only
  Enter types a newline and only Tab a tab, that each digit is on the same key in every layout, and
  that no two keys of a layout type the same ASCII character.
- "Could start a scan" is judged by the characters so far. The rest may not fit in the buffer, or
  the layout may have no keys for the rest of the prefix.
- Each of the four calls is a two-line wrapper, and most of the rules are proved of the function
  inside it. Those in proved.stet are proved through the calls themselves: a clean scan, typed over
  or not, a held key, and an extra Enter with no press before it.

## What's only tested
- The layouts' tables. Every cell is compared with X11's layouts, which tests/xkb has a copy of,
  apart from the places that X11 fills in and the keyboards leave blank. Each printable character
  is scanned as a prefix, on each layout that has it. No real scanner has been tried.
- The two-line public calls, and the whole filter again. The tests compare it with a plain version,
  both for which events come out and for when, on streams in which a typist and a scanner overlap,
  keys repeat and the clock is set back, with `allow_typing` on and off.
- That a scan is still read if `set_format` is called during it. The same comparison is made with
  the format changed at random. Other tests check that setting the same format changes no later
  event, and that once the keys are up and quiet, a changed filter acts just as a new one does.
- That typing over a scan that's all taps, with keys that are held for `max_gap` or longer and
  aren't Shift, Enter, Tab or the tag's own, changes none of the scan's events and gives the form
  just those keys.
- That a program which says `must not panic` is released. test/release_callers.sh adds the package
  to a new project, and releases callers of each call.
- The default settings, the codes of Space and the Shifts, `Stroke.press`, `Stroke.release`,
  `Format.label` and `playback`.

## Speed
bench/main.stet times ten million strokes of each of five kinds. Typing and clean scans take about
20 to 35 ns a stroke, a wrong check digit 80, and a scan that's typed over 270. The slowest call
that was found takes about 1 ms, with over 100 keys down at once.

## Working on the package
Run `stet test` after an edit. Before a change lands, run `stet prove --thorough` and
`stet test --thorough --scripts`.

| Where | What it has |
|-|-|
| wedge.stet, settings.stet | These have the public calls and the settings. |
| steps.stet | This does the work of each call. Start at `Filter.on_stroke`. |
| keys.stet, layouts.stet, tags.stet | These define the key code, what each key types, and a tag's shape. |
| bursts.stet, reading.stet | These find a burst's end and its repeats, and read it as a tag. |
| taps.stet, typing.stet, guesses.stet | These find a scan that's typed over. |
| queue.stet, events.stet | These hold strokes, and turn them into events. |
| playback.stet | This makes the strokes for a text, to try a filter without a device. |
| scans.stet, proved.stet | These say what a scan is, and what's promised of a whole run of calls. |
| proofs/ | This has the lemmas behind wedge.stet, guesses.stet and proved.stet. |
| tests/ | plain.tests is the plain version, streams.tests makes random streams, and model.tests tries the filter on them. helpers.tests has what the tests share. |
