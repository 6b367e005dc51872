// The filter's public calls, by subject. Typing over a scan, held keys and changes of format have
// their own files in tests/.

import ./playback
import ./queue { capacity }
import ./tests/helpers { either_settings, keypress, merged, run, scanner, scans, typed }

const tag = "SKI-12345670\n"

fn numbers(all: [Event]) -> List<Int> { scans(all).map(scan => scan.0) }

fn is_all_typing(strokes: [Stroke], settings: Settings = Settings {}) -> Bool {
  run(strokes, settings) == strokes.map(stroke => Event.typed(stroke))
}

// Settings.

test "the defaults are the ones that the README gives" {
  expect Filter.new().settings == Settings {
    format: Format { prefix: "SKI-", digits: 8 },
    layouts: [:us, :german, :french, :czech, :dvorak],
    max_gap: 30ms,
    max_hold: 500ms,
    allow_typing: true,
  }
}

test "a slower scanner needs both a longer gap and a longer delay" {
  // Its presses are up to 36ms apart, and its Enter goes down 552ms after its first press.
  strokes = playback.strokes("SKI-73513537\n", :french, 100ms, 12ms)
  defaults = either_settings()
  expect strokes.size == 48 and is_all_typing(strokes, defaults)
  expect is_all_typing(strokes, Settings { ..defaults, max_gap: 40ms })
  all = run(strokes, Settings { ..defaults, max_gap: 40ms, max_hold: 600ms })
  expect all.filter(event => event is not :swallowed(_))
    == [:scan(Scan { number: 73513537, layout: :french, enter: Stroke.press(keys.enter, 652ms) })]
}

// What counts as a scan.

test "a scan in the middle of a name leaves the name whole, on any layout" {
  layout = each(Layout.all)
  before = playback.strokes("Kris ", :us, 0s, 40ms)
  after = playback.strokes("Sims\n", :us, 2s, 40ms)
  all = run(before + scanner(tag, 1s, layout) + after)
  expect typed(all) == before + after and numbers(all) == [12345670]
  expect all.any(event => event is :scan(scan) and scan.layout == layout)
}

test "a burst that isn't a whole valid tag is passed on" {
  text = each("SKI-12345671\n", "SKI-12345670", "SKI-123456700\n", "WATERSKI-12345670\n", "\n")
  expect is_all_typing(scanner(text, 0s))
}

test "the tail of a burst isn't a scan, however the start of it was passed on" {
  // The filter holds SKI- until it's flushed, or until it has waited too long, or not at all.
  (head, settings, is_flushed) = each(
    ("SKI-", Settings {}, true),
    ("SKI-", Settings { max_hold: 100ms }, false),
    ("WATER", Settings {}, false),
  )
  slow = playback.strokes(head, :us, 0s, 8ms)
  var filter = Filter.new(settings)
  for stroke in slow { _ = filter.feed(stroke) }
  if is_flushed { _ = filter.flush() }
  for stroke in scanner(tag, slow[slow.size - 1].at) {
    expect filter.feed(stroke) == [:typed(stroke)]
  }
}

test "a tag that's typed by hand is passed on" {
  expect is_all_typing(playback.strokes(tag, :us, 0s, 40ms))
}

test "a barcode that's a tag on another layout is taken for one, unless that layout is left out" {
  strokes = scanner("SKI/12345670\n", 0s)
  expect run(strokes).any(event => event is :scan(scan) and scan.layout is :german)
  expect is_all_typing(strokes, Settings { layouts: [:us] })
  expect is_all_typing(strokes, Settings { layouts: [:us, :french, :czech, :dvorak] })
}

test "a scan's presses have to be less than a gap apart" {
  // Each press is two steps after the last.
  expect numbers(run(playback.strokes("ski-12345670\n", :us, 0s, 15ms - 1us))) == [12345670]
  expect is_all_typing(playback.strokes("ski-12345670\n", :us, 0s, 15ms))
}

test "a scan has to take less than the set delay" {
  // Its Enter goes down at 60ms.
  expect numbers(run(scanner(tag, 0s), Settings { max_hold: 60ms + 1us })) == [12345670]
  expect is_all_typing(scanner(tag, 0s), Settings { max_hold: 60ms })
}

test "the longest tag fits the buffer" {
  settings = Settings { format: Format { prefix: "SNOWSHOE", digits: 18 } }
  all = run(scanner("SNOWSHOE999999999999999995\n", 0s, :french), settings)
  expect numbers(all) == [999_999_999_999_999_995] and typed(all).is_empty()
}

test "a burst that overflows the buffer is passed on" {
  // The tag takes 31 strokes up to its Enter, and stray releases fill the rest.
  strokes = playback.strokes(tag, :us, 0s, 0s)
  strays = List.filled(capacity - 31, Stroke.release(0x50, 0s))
  expect numbers(run(strokes[..2] + strays + strokes[2..])) == [12345670]
  expect is_all_typing(strokes[..2] + strays + strays[..1] + strokes[2..])
}

// A scanner that's set up wrongly, or timed wrongly.

test "a tag may be in small letters, but may not have a code before it" {
  settings = either_settings()
  small = run(scanner("ski-73513537\n", layout: :french), settings)
  expect scans(small) == [(73513537, :french)] and typed(small).is_empty()

  coded = scanner("]C0SKI-73513537\n")
  expect coded.size == 40 and is_all_typing(coded, settings)
}

test "a line feed that's sent as Ctrl+J is passed on" {
  bytes: List<u8> = [0x50, 0x26, 0xa6, 0xd0]
  line_feed = List.filled_by(bytes.size, i => Stroke { byte: bytes[i], at: 164ms + 2ms * i })
  all = run(scanner("SKI-73513537\n") + line_feed, either_settings())
  expect scans(all) == [(73513537, :us)] and typed(all) == line_feed
}

test "strokes that are timed late can cut a tag out of a longer barcode" {
  var strokes = scanner("WATERSKI-12345670\n")
  for edit stroke in strokes {
    if 140ms <= stroke.at <= 164ms { stroke.at = 164ms }
  }

  all = run(strokes, either_settings())
  expect scans(all) == [(12345670, :us)] and typed(all) == scanner("WATER")
  expect typed(all).size == 20
}

// How long strokes wait.

test "a key that can't start a tag isn't held" {
  var filter = Filter.new()
  stroke = Stroke.press(0x20, 0s)
  expect filter.feed(stroke) == [:typed(stroke)] and filter.deadline() is none
}

test "a key that could start a tag is held for one gap" {
  var filter = Filter.new()
  stroke = Stroke.press(0x21, 1s)
  expect filter.feed(stroke).is_empty() and filter.deadline() == 1030ms
  expect filter.advance(1030ms - 1us).is_empty()
  expect filter.advance(1030ms) == [:typed(stroke)] and filter.deadline() is none
}

test "a burst is passed on at its wrong check digit, without waiting for Enter" {
  // The last of these strokes is the digit's release. Until then, it may be a person's.
  strokes = scanner("SKI-12345671", 0s)
  (allow_typing, at) = each((false, strokes.size - 2), (true, strokes.size - 1))
  var filter = Filter.new(Settings { allow_typing })
  for stroke in strokes[..at] { expect filter.feed(stroke).is_empty() }
  expect filter.feed(strokes[at]).size == at + 1
}

test "a person's Tab is passed on at once, after what was held" {
  var filter = Filter.new()
  (s, tab) = (Stroke.press(0x21, 0s), Stroke.press(0x44, 10ms))
  expect filter.feed(s).is_empty()
  expect filter.feed(tab) == [:typed(s), :typed(tab)] and filter.deadline() is none
}

// Enter and Tab.

test "a tag may end with Tab" {
  tab = [Stroke { byte: 0x44, at: 92ms }, Stroke { byte: 0xc4, at: 94ms }]
  all = run(scanner("SKI-12345670", 0s, :french) + tab)
  expect all.filter(event => event is not :swallowed(_))
    == [:scan(Scan { number: 12345670, layout: :french, enter: tab[0] })]
}

test "a scan may follow another burst's Enter or Tab at once" {
  other = each("4006381333931\n", "4006381333931\t")
  all = run(scanner("{other}{tag}SKI-73513537\n", 0s))
  expect numbers(all) == [12345670, 73513537] and typed(all) == scanner(other, 0s)
}

test "scans may follow each other with no pause, however they end" {
  all = run(scanner("SKI-73513537\tSKI-12345670\n\nSKI-73513537\t", 0s))
  expect numbers(all) == [73513537, 12345670, 73513537] and typed(all).is_empty()
}

test "both Enters of a burst that isn't a scan are passed on" {
  expect is_all_typing(scanner("SKI-73513538\n\n", 0s))
}

test "the Tab and the Enter of a burst that isn't a scan are passed on" {
  expect is_all_typing(scanner("SKI-73513538\t\n", 0s))
}

// A scan's extra Enter.

test "a scanner's second Enter is swallowed as it's fed" {
  // The first Enter goes down at 60ms.
  strokes = scanner("SKI-73513537\n\n", 0s)
  var filter = Filter.new()
  for stroke in strokes[..30] { expect filter.feed(stroke).is_empty() }
  scanned = copy filter.feed(strokes[30])
  enter = Stroke.press(keys.enter, 60ms)
  expect scanned.last() == :scan(Scan { number: 73513537, layout: :us, enter })
  expect typed(scanned).is_empty()
  expect strokes[31..].map(stroke => stroke.at) == [62ms, 64ms, 66ms]
  for stroke in strokes[31..] { expect filter.feed(stroke) == [:swallowed(stroke)] }
}

test "a scan takes only one more Enter" {
  all = run(scanner("SKI-73513537\n\n\n", 0s))
  expect numbers(all) == [73513537] and typed(all) == scanner("\n", 68ms)
}

test "a scan that ends with Tab takes one Enter, and no scan takes a further Tab" {
  (ending, further) = each(("\t\n", ""), ("\t", "\t"), ("\n", "\t"), ("\t\n", "\n"))
  scanned = scanner("SKI-12345670{ending}", 0s, :french)
  rest = scanner(further, 2ms * scanned.size)
  all = run(scanned + rest)
  scan = Scan { number: 12345670, layout: :french, enter: scanned[46] }
  expect all.filter(event => event is :scan(_)) == [:scan(scan)] and typed(all) == rest
}

test "a second Enter has to be less than a gap after the first, whatever the driver calls between" {
  (down_at, is_swallowed) = each((89ms, true), (90ms - 1us, true), (90ms, false), (59ms, false))
  var filter = Filter.new()
  for stroke in scanner("SKI-73513537\n", 0s) { _ = filter.feed(stroke) }
  expect filter.advance(80ms).is_empty() and filter.deadline() is none
  if each(false, true) { expect filter.flush().is_empty() }
  for stroke in keypress(keys.enter, down_at, 150ms) {
    expect filter.feed(stroke) == [if is_swallowed { :swallowed(stroke) } else { :typed(stroke) }]
  }
}

test "an Enter is passed on if any other press came after the scan" {
  // A is passed on at once, and S and Shift are held.
  key: keys.Key = each(0x20, 0x21, keys.left_shift)
  typing = playback.strokes("\n", :us, 80ms, 5ms)
  between = keypress(key, 70ms, 75ms)
  all = run(scanner("SKI-73513537\n", 0s) + between + typing)
  expect numbers(all) == [73513537] and typed(all) == between + typing
}

// Keys and Shifts that are down during a scan.

test "without typing, a key spoils a scan if it's pressed during it, or less than a gap before" {
  // The scan's presses are from 1000ms to 1060ms.
  (down_at, is_spoiled) = each((970ms, false), (971ms, true), (1031ms, true))
  key = playback.strokes("a", :us, down_at, 80ms)
  strokes = merged(key, scanner(tag, 1s))
  expect typed(run(strokes, Settings { allow_typing: false }))
    == if is_spoiled { strokes } else { key }
  expect typed(run(strokes)) == key
}

test "a typist's key that's down as a scan starts doesn't spoil it, and still comes up" {
  key: keys.Key = each(0x20, 0x21, keys.left_shift, keys.right_shift)
  all = run(merged(keypress(key, 0s, 1031ms), scanner(tag, 1s)))
  expect numbers(all) == [12345670]
  expect typed(all).first() == Stroke.press(key, 0s)
  expect typed(all).size > 1 and typed(all)[1..].all(stroke => stroke.byte == key + 0x80)
}

test "a typist's Shift spoils a scan only by coming up just as the scanner needs the same one" {
  // The scanner's left Shift goes down at 1028ms, for the digit whose key goes down at 1030ms.
  key: keys.Key = each(keys.left_shift, keys.right_shift)
  up_at = each(1027ms, 1029ms, 1031ms)
  strokes = merged(keypress(key, 0s, up_at), scanner(tag, 1s, :french))
  if key == keys.left_shift and up_at == 1029ms {
    expect is_all_typing(strokes)
  } else {
    expect numbers(run(strokes)) == [12345670]
  }
}

test "a Shift that a typist presses during a scan still makes capitals after it" {
  // The French scanner types its digits from 1028ms on, and the US one's Enter is at 1060ms.
  (layout, key, down_at) =
    each((Layout.french, keys.right_shift, 1051ms), (Layout.us, keys.left_shift, 1059ms))
  typing = [Stroke.press(key, down_at)]
    + playback.strokes("lind", :us, 1300ms, 60ms)
    + [Stroke.release(key, 2s)]
  all = run(merged(typing, scanner(tag, 1s, layout)))
  expect numbers(all) == [12345670]
  expect typed(all) == typing
}

test "a scanner may keep Shift down until after its Enter or Tab" {
  digits = each("12345670\n", "12345670\t", "12345670\t\n")
  shift = keypress(keys.left_shift, 50ms, 100ms)
  all = run(scanner("SKI-", 0s, :french) + shift[..1] + scanner(digits, 52ms) + shift[1..])
  expect numbers(all) == [12345670] and typed(all) == shift
}

// A clock that's set back.

test "a clock that's set back doesn't strand a key, or stop the next scan" {
  var filter = Filter.new()
  press = Stroke.press(0x21, 1h)
  release = Stroke.release(0x21, 0s)
  expect filter.feed(press).is_empty()
  expect filter.feed(release) == [:typed(press), :typed(release)]
  expect numbers(run([press, release] + scanner(tag, 1s))) == [12345670]
}

test "a clock that's set back ends the burst, even if a release is the first to show it" {
  // The scan starts a second after the release, which by the old clock is just after the press.
  key = keypress(0x20, 1s, 0s)
  all = run(key + scanner(tag, 1010ms))
  expect numbers(all) == [12345670] and typed(all) == key
}

test "advancing a clock that's set back leaves a key held until its old deadline" {
  var filter = Filter.new(either_settings())
  press = Stroke.press(0x21, 1s)
  expect filter.feed(press).is_empty()
  for now in [0s, 1029ms] {
    expect filter.advance(now).is_empty()
    expect filter.deadline() == 1030ms and filter.held() == [press]
  }

  expect filter.flush() == [:typed(press)] and filter.deadline() is none
}
