// Tries the filter on random streams, and compares it with the plain version in plain.tests.

import random
import ../playback
import ../tags { Prefix }
import ../wedge { Event, Filter, Format, Layout, Settings, Stroke }
import ./helpers { merged, run }
import ./plain {
  Step, note_shift, plain_deadline, plain_events, plain_events_in_steps, plain_number, plain_passed,
  plain_starts,
}

fn random_prefix(edit rng: random.Rng) -> Prefix {
  if rng.chance(0.6) { return ["SKI-", "SKI-", "", "Y", "7-"][rng.below(5)] }
  var prefix = ""
  for _ in 0..rng.between(1, 8) { prefix.push(u8(rng.between(0x20, 0x7e))) }
  prefix
}

fn random_settings(edit rng: random.Rng, allow_typing: Bool) -> Settings {
  var layouts: List<Layout> = Layout.all
  rng.shuffle(edit layouts)
  layouts.truncate(rng.between(1, 5))
  prefix = random_prefix(edit rng)
  Settings {
    format: Format { prefix, digits: [2, 3, 8, 18][rng.below(4)] },
    layouts,
    max_gap: 1ms * rng.between(5, 30),
    max_hold: 1ms * rng.between(20, 300),
    allow_typing,
  }
}

// What a scanner may be set to send after each label.
const endings: List<Text> = ["\n", "\n\n", "\t", "\t\n"]

// Returns a label without its ending. Its check digit is right, or else it's any digit.
fn random_label(edit rng: random.Rng, format: Format, is_checked: Bool) -> Text {
  body = rng.below(10.pow(format.digits - 1)).zero_pad(format.digits - 1)
  labels = List.filled_by(10, digit => "{format.prefix}{body}{digit}")
  valid = labels.filter(label => plain_number("{label}\n", format) is not none)
  if is_checked { valid[0] } else { labels[rng.below(10)] }
}

// A scanner's burst, which may have a wrong check digit, or a stroke lost, repeated, changed or
// late.
fn random_scan(edit rng: random.Rng, format: Format, start: Duration) -> List<Stroke> {
  is_checked = rng.chance(0.8)
  var text = random_label(edit rng, format, is_checked) + endings[rng.below(endings.size)]
  if rng.chance(0.2) { text += endings[rng.below(endings.size)] }
  step = 1ms * rng.below(5)

  // Only the US layouts have a key for every character that a prefix may have.
  var strokes = playback.strokes(text, Layout.all[rng.below(5)], start, step) catch _ {
    playback.strokes(text, :us, start, step)
  }

  at = rng.below(strokes.size)
  match rng.below(10) {
    0 => _ = strokes.remove(at)
    1 => strokes.insert(at, strokes[at])
    2 => strokes[at].byte = u8(rng.below(256))
    3 => strokes[at].at += 1ms * rng.below(40)
    else => {}
  }

  strokes
}

fn random_keypress(edit rng: random.Rng, at: Duration) -> [Stroke; 2] {
  key = [u8(0x21), 0x27, 0x20, 0x01, 0x41, 0x42, 0x43, 0x44, 0x50][rng.below(9)]
  [Stroke { byte: key, at }, Stroke { byte: key + 0x80, at: at + 1ms * rng.below(200) }]
}

// A key that a typist presses over a scan. It may be one of the scan's own, and may be quick.
fn random_overlap(edit rng: random.Rng, scan: [Stroke]) -> [Stroke; 2] {
  at = scan[rng.below(scan.size)].at + 1ms * rng.between(-20, 5)
  key = match rng.below(3) {
    0 => scan[rng.below(scan.size)].byte % 0x80
    1 => u8(rng.between(0x01, 0x0a))
    else => [u8(0x20), 0x40, 0x42, 0x43][rng.below(4)]
  }

  [Stroke { byte: key, at }, Stroke { byte: key + 0x80, at: at + 1ms * rng.below(100) }]
}

// A key that's held for about as many presses as a tag has digits, and then Enter or Tab. The key
// may come up before that, and another may come up as it repeats.
fn random_held_key(edit rng: random.Rng, format: Format, start: Duration) -> List<Stroke> {
  key = if rng.chance(0.5) { u8(0x0a) } else { u8(rng.between(0x01, 0x0a)) }
  (count, step) = (format.digits + rng.between(-1, 1), 1ms * rng.below(8))
  end = start + step * count
  ending = [u8(0x41), 0x44][rng.below(2)]
  var strokes = List.filled_by(count, i => Stroke { byte: key, at: start + step * i })
  strokes.push(Stroke { byte: key + 0x80, at: end + 40ms * rng.below(2) })
  strokes.extend([Stroke { byte: ending, at: end }, Stroke { byte: ending + 0x80, at: end + 50ms }])
  if rng.chance(0.5) {
    strokes.push(Stroke { byte: 0xa0, at: start + step * rng.below(count) })
  }

  strokes.sorted_by(stroke => stroke.at)
}

// A scanner and a typist who share the stream, and sometimes overlap. The clock may be set back.
fn random_stream(edit rng: random.Rng, format: Format) -> List<Stroke> {
  var strokes = List<Stroke>(), now = 0s
  for _ in 0..12 {
    now += 1ms * rng.below(150)
    if rng.chance(0.5) {
      scan = random_scan(edit rng, format, now)
      strokes.extend(scan)
      now = scan[scan.size - 1].at

      // The typist presses a key in the middle of it.
      if rng.chance(0.3) {
        strokes.extend(random_keypress(edit rng, scan[rng.below(scan.size)].at))
      }

      while rng.chance(0.45) { strokes.extend(random_overlap(edit rng, scan)) }
    } else {
      strokes.extend(random_keypress(edit rng, now))
      if rng.chance(0.2) {
        strokes.extend(random_held_key(edit rng, format, now + 40ms))
      }
    }
  }

  strokes.sort_by(stroke => stroke.at)
  while rng.chance(0.5) {
    step_back = 1ms * rng.below(200)
    for edit stroke in strokes[rng.below(strokes.size)..] { stroke.at -= step_back }
  }

  strokes
}

test "the filter agrees with the plain version, with or without a timer" (seed: u64) {
  var rng = random.new(seed)
  settings = random_settings(edit rng, allow_typing: each(false, true))
  strokes = random_stream(edit rng, settings.format)
  expect run(strokes, settings) == plain_events(strokes, settings)
}

test "without typing, a stroke comes out as soon as its burst can't be a tag" (seed: u64) {
  var rng = random.new(seed)
  settings = random_settings(edit rng, allow_typing: false)
  strokes = random_stream(edit rng, settings.format)
  starts = plain_starts(strokes, settings)
  var filter = Filter.new(settings), out = 0
  for i, stroke in strokes {
    out += filter.feed(stroke).size
    burst = strokes[(starts[i] else i)..i + 1]
    expected = if starts[i] is none { none } else { plain_deadline(burst, settings) }
    expect filter.deadline() == expected
    expect i + 1 - out == if expected is none { 0 } else { burst.size }

    // A copy of the filter shows what would happen if the stream went quiet here.
    deadline = expected else continue
    var quiet = copy filter
    expect quiet.advance(deadline - 1us).is_empty()
    expect quiet.advance(deadline).size == burst.size
  }
}

// Checks on a copy of the filter what would happen if the stream went quiet, once `from` of the
// burst's strokes have been passed on.
fn check_deadlines(filter: Filter, burst: [Stroke], from: Int, settings: Settings) {
  var quiet = copy filter, passed = from
  while quiet.deadline() is some(deadline) {
    expect quiet.advance(deadline - 1us).is_empty()
    expect plain_passed(burst, passed, deadline - 1us, settings) == passed

    later = plain_passed(burst, passed, deadline, settings)
    expect later > passed and quiet.advance(deadline).size == later - passed
    passed = later
  }

  expect passed == burst.size
}

test "with typing, a stroke comes out as soon as it can't be a scan's, and no sooner" (seed: u64) {
  var rng = random.new(seed)
  settings = random_settings(edit rng, allow_typing: true)
  strokes = random_stream(edit rng, settings.format)
  starts = plain_starts(strokes, settings)
  var filter = Filter.new(settings), out = 0
  for i, stroke in strokes {
    before = out
    out += filter.feed(stroke).size
    if starts[i] is none or stroke.byte is 0x41 | 0x44 {
      expect out == i + 1 and filter.deadline() is none
      continue
    }

    start = starts[i] else i
    burst = strokes[start..i + 1]
    expect out - start == plain_passed(burst, max(before - start, 0), stroke.at, settings)

    check_deadlines(filter, burst, out - start, settings)
  }
}

// The stream's own format, and others that agree with it for a long way, for a while or by chance.
fn random_format(edit rng: random.Rng, own: Format) -> Format {
  match rng.below(5) {
    0 => Format { ..own, digits: rng.between(2, 18) }
    1 => Format { ..own, prefix: own.prefix[..rng.below(own.prefix.size + 1)] }
    2 => Format { ..own, prefix: random_prefix(edit rng) }
    else => own
  }
}

// Changes the format at random as it feeds a stream, and checks each call and each event against
// the plain version. Returns how many scans had strokes held across a change to another format.
fn check_changes(edit rng: random.Rng, allow_typing: Bool) -> Int {
  first = random_settings(edit rng, allow_typing)
  strokes = random_stream(edit rng, first.format)
  starts = plain_starts(strokes, first)
  var filter = Filter.new(first), settings = copy first
  var events = List<Event>(), steps = List<Step>(), changed_at = 0, scans_across = 0
  for i, stroke in strokes {
    before = events.size
    steps.push(Step { format: settings.format, out: before })
    events.extend(filter.feed(stroke))
    scans_across += Int(events[before..].last() is some(:scan(_)) and before < changed_at)

    is_over = starts[i] is none or stroke.byte is 0x41 | 0x44
    start = if is_over { i + 1 } else { starts[i] else i }
    burst = strokes[start..i + 1]
    var passed = if is_over {
      0
    } else {
      plain_passed(burst, max(before - start, 0), stroke.at, settings)
    }

    expect events.size == start + passed

    // The timer may go off before the change.
    if filter.deadline() is some(deadline)
        and deadline <= (strokes.get(i + 1)?.at else deadline)
        and rng.chance(0.5) {
      events.extend(filter.advance(deadline))
      passed = plain_passed(burst, passed, deadline, settings)
    }

    while rng.chance(if settings.format == first.format { 0.05 } else { 0.3 }) {
      format = random_format(edit rng, first.format)
      if format != settings.format { changed_at = i + 1 }
      settings.format = format
      events.extend(filter.set_format(settings.format))
      if not is_over { passed = plain_passed(burst, passed, stroke.at, settings) }
      expect events.size == start + passed and filter.settings == settings
      check_deadlines(filter, burst, passed, settings)
    }
  }

  events.extend(filter.flush())
  expect events == plain_events_in_steps(strokes, steps, first)
  scans_across
}

test "the filter agrees with the plain version however its format is changed" (seed: u64) {
  var rng = random.new(seed)
  _ = check_changes(edit rng, allow_typing: each(false, true))
}

test "the random changes come during scans too" {
  var rng = random.new(1), scans_across = 0
  for _ in 0..120 { scans_across += check_changes(edit rng, allow_typing: true) }
  expect scans_across > 10
}

test "setting the same format changes no event and no deadline, whenever it's done" (seed: u64) {
  var rng = random.new(seed)
  settings = random_settings(edit rng, allow_typing: each(false, true))
  var filter = Filter.new(settings), unchanged = Filter.new(settings)
  for stroke in random_stream(edit rng, settings.format) {
    if filter.deadline() is some(deadline) and deadline <= stroke.at {
      expect filter.advance(deadline) == unchanged.advance(deadline)
      expect filter.set_format(filter.settings.format).is_empty()
    }

    expect filter.feed(stroke) == unchanged.feed(stroke)
    expect filter.set_format(filter.settings.format).is_empty()
    expect filter.deadline() == unchanged.deadline()
  }
}

test "once the keys are up and have been quiet, a changed filter is like a new one" (seed: u64) {
  var rng = random.new(seed)
  first = random_settings(edit rng, allow_typing: each(false, true))
  settings = Settings { ..first, format: random_format(edit rng, first.format) }
  var filter = Filter.new(first), fresh = Filter.new(settings)
  history = random_stream(edit rng, first.format)
  for stroke in history[..rng.below(history.size)] { _ = filter.feed(stroke) }
  _ = filter.set_format(settings.format)
  for key in 0..128 { _ = filter.feed(Stroke.release(u8(key), 1m)) }
  for stroke in random_stream(edit rng, settings.format) {
    later = Stroke { ..stroke, at: stroke.at + 2m }
    expect filter.feed(later) == fresh.feed(later) and filter.deadline() == fresh.deadline()
  }
}

test "the random streams have both scans and near misses" {
  var rng = random.new(1), scans = 0, misses = 0, extra_enters = 0, tab_scans = 0
  for _ in 0..30 {
    settings = random_settings(edit rng, allow_typing: false)
    events = plain_events(random_stream(edit rng, settings.format), settings)
    scans += events.count(event => event is :scan(_))
    misses += events.count(event => event is :typed(stroke) and stroke.byte == 0x41)
    extra_enters += events.count(event => event is :swallowed(stroke) and stroke.byte == 0x41)
    tab_scans += events.count(event => event is :scan(scan) and scan.enter.byte == 0x44)
  }

  expect scans > 30 and misses > 30 and extra_enters > 10 and tab_scans > 10
}

test "the random streams have scans that only typing lets through" {
  var rng = random.new(1), gained = 0
  for _ in 0..30 {
    settings = random_settings(edit rng, allow_typing: true)
    strokes = random_stream(edit rng, settings.format)
    without = plain_events(strokes, Settings { ..settings, allow_typing: false })
    for i, event in plain_events(strokes, settings) {
      if without[i] is :scan(_) { expect event == without[i] }
      gained += Int(event is :scan(_) and without[i] is not :scan(_))
    }
  }

  expect gained > 10
}

test "clean scans put nothing in the form, however they end and however close they come" (
  seed: u64,
) {
  var rng = random.new(seed), strokes = List<Stroke>(), labels = List<Text>(), now = 0s
  for _ in 0..8 {
    label = random_label(edit rng, Format {}, is_checked: true)
    text = label + endings[rng.below(endings.size)]
    strokes.extend(playback.strokes(text, Layout.all[rng.below(5)], now, 1ms * rng.below(8)))
    labels.push(label)
    now = strokes[strokes.size - 1].at + 1ms * rng.below(40)
  }

  var scanned = List<Text>()
  for event in run(strokes) {
    expect event is not :typed(_)
    if event is :scan(scan) { scanned.push(Format {}.label(scan.number)) }
  }

  expect scanned == labels
}

// A scanner's strokes, each of which is a tap. Its keys may overlap, but come up before its ending.
fn random_taps(edit rng: random.Rng, text: Str) -> List<Stroke> {
  var strokes = playback.strokes(text, Layout.all[rng.below(5)], 1s, 1ms * rng.between(1, 7))
  end = strokes.first_where(stroke => stroke.byte is 0x41 | 0x44)?.at else panic("it has an ending")
  for i in 0..strokes.size {
    if strokes[i].byte < 0x80 or strokes[i].at > end or strokes[i].byte == 0xc2 { continue }
    next = strokes[i + 1..].first_where(later => later.byte == strokes[i].byte - 0x80)?.at else end
    strokes[i].at = min(strokes[i].at + 1ms * rng.below(22), next - 1us)
  }

  strokes.sorted_by(stroke => stroke.at)
}

test "typing over a clean scan gives the same scan, and the form gets just the typing" (seed: u64) {
  var rng = random.new(seed), typing = List<Stroke>()
  label = random_label(edit rng, Format {}, is_checked: true)
  scanned = random_taps(edit rng, label + endings[rng.below(endings.size)])

  // Up to 40 keys fit in the buffer beside the tag, on any layout.
  var free = List.filled_by(128, key => u8(key))
  free.retain(key => key is not 0x41..=0x44 and not scanned.any(stroke => stroke.byte == key))
  for key in free {
    if not rng.chance(if key <= 0x0a { 0.5 } else { 0.1 }) or typing.size == 80 { continue }
    at = 900ms + 1us * rng.below(450_000)
    typing.push(Stroke { byte: key, at })
    typing.push(Stroke { byte: key + 0x80, at: at + 30ms + 1ms * rng.below(3) * rng.below(50) })
  }

  typing.sort_by(stroke => stroke.at)
  events = run(merged(scanned, typing))
  expect events.filter(event => event is not :typed(_)) == run(scanned)
  expect helpers.typed(events) == typing
  expect events.count(event => event is :scan(_)) == 1
}

test "the form gets all of a held key's repeats, and the Enter or Tab after them" (seed: u64) {
  var rng = random.new(seed), settings = random_settings(edit rng, allow_typing: each(false, true))
  settings.format.prefix = each("", "0")
  strokes = random_held_key(edit rng, settings.format, 0s)
  expect run(strokes, settings) == strokes.map(stroke => Event.typed(stroke))
}

test "the application never thinks a key is down once it has come up" (seed: u64) {
  var rng = random.new(seed), down = Set<u8>()
  settings = random_settings(edit rng, allow_typing: each(false, true))
  for event in run(random_stream(edit rng, settings.format), settings) {
    match event {
      :typed(stroke) if stroke.byte < 0x80 => down.add(stroke.byte)
      :typed(stroke) => _ = down.swap_remove(stroke.byte - 0x80)
      :swallowed(stroke) if stroke.byte >= 0x80 => { expect not down.has(stroke.byte - 0x80) }
      else => {}
    }
  }
}

test "a typed key finds the same Shifts down as it would without the filter" (seed: u64) {
  var rng = random.new(seed), unfiltered = Set<u8>(), filtered = Set<u8>()
  settings = random_settings(edit rng, allow_typing: false)
  for event in run(random_stream(edit rng, settings.format), settings) {
    note_shift(event.stroke(), edit unfiltered)
    :typed(stroke) = event else continue
    note_shift(stroke, edit filtered)
    if stroke.byte < 0x80 and stroke.byte is not 0x42 | 0x43 { expect filtered == unfiltered }
  }
}

test "with typing, a key misses only a Shift of the scan that it's typed into" (seed: u64) {
  var rng = random.new(seed), unfiltered = Set<u8>(), filtered = Set<u8>(), scanners = Set<u8>()
  settings = random_settings(edit rng, allow_typing: true)
  for event in run(random_stream(edit rng, settings.format), settings) {
    note_shift(event.stroke(), edit unfiltered)
    match event {
      // A Shift that the typist holds as well isn't only the scanner's.
      :swallowed(stroke) => if not filtered.has(stroke.byte) { note_shift(stroke, edit scanners) }
      :scan(_) => scanners = Set()
      :typed(stroke) => {
        note_shift(stroke, edit filtered)
        if stroke.byte < 0x80 and stroke.byte is not 0x42 | 0x43 {
          expect filtered == unfiltered.difference(scanners)
        }
      }
    }
  }
}

type Call = feed(Stroke) | advance(Duration) | flush | set_format(Format)

test "any calls, at times in any order, lose no stroke" (settings: Settings, calls: List<Call>) {
  var filter = Filter.new(settings), fed = List<Stroke>(), events = List<Event>()
  for call in calls {
    match call {
      :feed(stroke) => {
        fed.push(stroke)
        events.extend(filter.feed(stroke))
      }
      :advance(now) => events.extend(filter.advance(now))
      :flush => events.extend(filter.flush())
      :set_format(format) => events.extend(filter.set_format(format))
    }

    expect events.map(event => event.stroke()) + filter.held() == fed
  }
}
