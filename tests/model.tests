// Compares the filter with a plain version that sees the whole stream at once. The plain version
// shares no code or table with the package.

import random
import ../keys { Stroke }
import ../playback
import ../tags { Prefix }
import ../wedge { Event, Filter, Format, Layout, Scan, Settings }
import ./helpers { merged, run }
import ./reference { char_of }

fn note_shift(stroke: Stroke, edit shifts: Set<u8>) {
  match stroke.byte {
    0x42 | 0x43 => shifts.add(stroke.byte)
    0xc2 | 0xc3 => _ = shifts.swap_remove(stroke.byte - 0x80)
    else => {}
  }
}

fn plain_text(burst: [Stroke], layout: Layout) -> Text {
  var text = "", shifts = Set<u8>()
  for stroke in burst {
    note_shift(stroke, edit shifts)
    if stroke.byte < 0x80 and stroke.byte is not 0x42 | 0x43 {
      text.push_char(char_of(layout, stroke.byte, shifts.size > 0) else '∅')
    }
  }

  text
}

fn plain_number(text: Str, format: Format) -> Int? {
  lower = text.lower_ascii()
  rest = try lower.strip_prefix(format.prefix.lower_ascii())
  digits = try (rest.strip_suffix("\n") else rest.strip_suffix("\t"))
  if digits.size != format.digits or not digits.bytes.all(byte => byte.is_digit()) { return none }
  var sum = 0
  for i, byte in digits.bytes.reversed() {
    sum += Int(byte - '0') * if i % 2 == 0 { 1 } else { 3 }
  }

  if sum % 10 == 0 { digits.to_int() } else { none }
}

fn is_short(burst: [Stroke], settings: Settings) -> Bool {
  burst.size <= 128 and burst.all(stroke => stroke.at - burst[0].at < settings.max_hold)
}

// Whether a key other than Shift makes two presses in a row, and doesn't come up between them.
fn has_repeat(burst: [Stroke]) -> Bool {
  var still_down: u8? = none
  for stroke in burst {
    if stroke.byte < 0x80 {
      if still_down == stroke.byte and stroke.byte is not 0x42 | 0x43 { return true }
      still_down = stroke.byte
    } else if still_down == stroke.byte - 0x80 {
      still_down = none
    }
  }

  false
}

fn plain_scan(burst: [Stroke], settings: Settings) -> Scan? {
  enter = burst[burst.size - 1]
  if not is_short(burst, settings) { return none }
  for layout in settings.layouts {
    number = plain_number(plain_text(burst, layout), settings.format) else continue
    return Scan { number, layout, enter }
  }

  none
}

// For each stroke, where its burst starts. A release that's in no burst has none.
fn plain_starts(strokes: [Stroke], settings: Settings) -> List<Int?> {
  var starts = List<Int?>(), start: Int? = none, pressed_at = 0s
  for i, stroke in strokes {
    if stroke.at < pressed_at or stroke.at - pressed_at >= settings.max_gap { start = none }
    if stroke.byte < 0x80 {
      start = start else i
      pressed_at = stroke.at
    }

    starts.push(start)
    if stroke.byte is 0x41 | 0x44 { start = none }
  }

  starts
}

// Whether more characters could make the text a tag. It tries each last digit.
fn could_become_tag(text: Str, format: Format) -> Bool {
  for last in 0..10 {
    ending = "{format.prefix}{last.zero_pad(format.digits)}\n"
    if text.size < ending.size and plain_number(text + ending[text.size..], format) is not none {
      return true
    }
  }

  false
}

// Returns when a burst has to be passed on if no more strokes come, or none if it can't wait.
fn plain_deadline(burst: [Stroke], settings: Settings) -> Duration? {
  if not is_short(burst, settings) or has_repeat(burst) { return none }
  if not settings.layouts.any(each => could_become_tag(plain_text(burst, each), settings.format)) {
    return none
  }

  last_press = try burst.last_where(stroke => stroke.byte < 0x80)
  min(burst[0].at + settings.max_hold, last_press.at + settings.max_gap)
}

// Whether this is a press, other than of Enter or Tab, that isn't a tap.
fn is_persons_press(strokes: [Stroke], at: Int, settings: Settings) -> Bool {
  press = strokes[at]
  if press.byte >= 0x80 or press.byte is 0x41 | 0x44 { return false }
  next = strokes[at + 1..].first_where(
    other => other.byte % 0x80 == press.byte or other.byte is 0x41 | 0x44
  ) else return true
  next.byte != press.byte + 0x80
    or (press.byte is not 0x42 | 0x43 and next.at - press.at >= settings.max_gap)
}

// Leaves out a person's presses and their releases, and returns the positions of the burst that the
// last stroke then ends.
fn last_taps(strokes: [Stroke], settings: Settings) -> List<Int> {
  var kept = List<Int>(), persons = Set<u8>()
  for i, stroke in strokes {
    is_persons_release = persons.swap_remove(stroke.byte % 0x80) and stroke.byte >= 0x80
    if is_persons_press(strokes, i, settings) {
      persons.add(stroke.byte)
    } else if not is_persons_release {
      kept.push(i)
    }
  }

  start = plain_starts(kept.map(i => strokes[i]), settings)[kept.size - 1]
  copy kept[(start else panic("a press is in a burst"))..]
}

fn is_in_order(strokes: [Stroke]) -> Bool { strokes.is_sorted_by(stroke => stroke.at) }

// Returns the scan that the last stroke ends, and the positions of the strokes that it takes.
// `start` is where that stroke's burst starts, and no scan starts before `out`.
fn plain_scan_at_end(
  strokes: [Stroke],
  start: Int,
  out: Int,
  settings: Settings,
) -> (Scan, List<Int>)? {
  if out <= start
      and not has_repeat(strokes[start..])
      and plain_scan(strokes[start..], settings) is some(scan) {
    // A Shift that's still down is the application's.
    taken = List
      .filled_by(strokes.size - start, i => start + i)
      .filter(
        i => strokes[i].byte is not 0x42 | 0x43
          or strokes[i + 1..].any(later => later.byte % 0x80 == strokes[i].byte)
      )
    return (scan, taken)
  }

  if not settings.allow_typing { return none }

  // Once the clock has been set back, the times in earlier bursts mean nothing.
  from = if is_in_order(strokes) { 0 } else { start }
  taken = last_taps(strokes[from..], settings).map(i => from + i)
  whole = strokes[taken[0]..]
  if taken[0] < out or not is_short(whole, settings) or not is_in_order(whole) { return none }
  (try plain_scan(taken.map(i => strokes[i]), settings), taken)
}

// The next press after the scan at `end` is the scan's too, if it's an Enter that comes within a
// gap. With typing, a person's presses may come first, unless a clock that's set back splits them.
fn plain_extra_enter(strokes: [Stroke], starts: [Int?], end: Int, settings: Settings) -> Int? {
  first = end + 1 + try strokes[end + 1..].find_where(other => other.byte < 0x80)
  for i in first..strokes.size {
    if strokes[i].byte >= 0x80 { continue }
    if settings.allow_typing and is_persons_press(strokes, i, settings) { continue }
    is_in_time = 0s <= strokes[i].at - strokes[end].at < settings.max_gap
    return if strokes[i].byte == 0x41 and is_in_time and starts[i] == first { i } else { none }
  }

  none
}

// The format as a stroke comes, and how many of the stream's strokes it's too late to scan.
data Step { format: Format, out: Int }

fn plain_events(strokes: [Stroke], settings: Settings) -> List<Event> {
  steps = List.filled(strokes.size, Step { format: settings.format, out: 0 })
  plain_events_in_steps(strokes, steps, settings)
}

fn plain_events_in_steps(strokes: [Stroke], steps: [Step], first: Settings) -> List<Event> {
  var events = strokes.map(stroke => Event.typed(stroke))
  starts = plain_starts(strokes, first)
  for i, stroke in strokes {
    start = starts[i] else continue
    if stroke.byte is not 0x41 | 0x44 { continue }
    settings = Settings { ..first, format: steps[i].format }
    if plain_scan_at_end(strokes[..i + 1], start, steps[i].out, settings) is some((scan, taken)) {
      for j in taken {
        if strokes[j].byte < 0x80 { events[j] = :swallowed(strokes[j]) }
      }

      events[i] = :scan(scan)

      // If this is a scan of its own, that's put right when the loop gets to it.
      next = plain_extra_enter(strokes, starts, i, settings) else continue
      events[next] = :swallowed(strokes[next])
    }
  }

  // A release is swallowed if the key has been pressed since it last came up, and only by scans.
  for i, stroke in strokes {
    if stroke.byte < 0x80 { continue }
    since = (strokes[..i].find_last_where(other => other.byte == stroke.byte) else -1) + 1
    var scanned = 0, typed = 0
    for j in since..i {
      if strokes[j].byte != stroke.byte - 0x80 { continue }
      if events[j] is :typed(_) { typed += 1 } else { scanned += 1 }
    }

    if scanned > 0 and typed == 0 { events[i] = :swallowed(stroke) }
  }

  events
}

fn random_prefix(edit rng: random.Rng) -> Prefix {
  if rng.chance(0.6) { return ["SKI-", "SKI-", "", "Y", "7-"][rng.below(5)] }
  var prefix = ""
  for _ in 0..rng.between(1, 8) { prefix.push(u8(rng.between(0x20, 0x7e))) }
  prefix
}

fn random_settings(edit rng: random.Rng, allow_typing: Bool) -> Settings {
  var layouts: List<Layout> = Layout.all
  rng.shuffle(edit layouts)
  layouts.truncate(rng.between(1, 5))
  prefix = random_prefix(edit rng)
  Settings {
    format: Format { prefix, digits: [2, 3, 8, 18][rng.below(4)] },
    layouts,
    max_gap: 1ms * rng.between(5, 30),
    max_hold: 1ms * rng.between(20, 300),
    allow_typing,
  }
}

// What a scanner may be set to send after each label.
const endings: List<Text> = ["\n", "\n\n", "\t", "\t\n"]

// Returns a label without its ending. Its check digit is right, or else it's any digit.
fn random_label(edit rng: random.Rng, format: Format, is_checked: Bool) -> Text {
  body = rng.below(10.pow(format.digits - 1)).zero_pad(format.digits - 1)
  labels = List.filled_by(10, digit => "{format.prefix}{body}{digit}")
  valid = labels.filter(label => plain_number("{label}\n", format) is not none)
  if is_checked { valid[0] } else { labels[rng.below(10)] }
}

// A scanner's burst, which may have a wrong check digit, or a stroke lost, repeated, changed or
// late.
fn random_scan(edit rng: random.Rng, format: Format, start: Duration) -> List<Stroke> {
  is_checked = rng.chance(0.8)
  var text = random_label(edit rng, format, is_checked) + endings[rng.below(endings.size)]
  if rng.chance(0.2) { text += endings[rng.below(endings.size)] }
  step = 1ms * rng.below(5)

  // Only the US layouts have a key for every character that a prefix may have.
  var strokes = playback.strokes(text, Layout.all[rng.below(5)], start, step) catch _ {
    playback.strokes(text, :us, start, step)
  }

  at = rng.below(strokes.size)
  match rng.below(10) {
    0 => _ = strokes.remove(at)
    1 => strokes.insert(at, strokes[at])
    2 => strokes[at].byte = u8(rng.below(256))
    3 => strokes[at].at += 1ms * rng.below(40)
    else => {}
  }

  strokes
}

fn random_keypress(edit rng: random.Rng, at: Duration) -> [Stroke; 2] {
  key = [u8(0x21), 0x27, 0x20, 0x01, 0x41, 0x42, 0x43, 0x44, 0x50][rng.below(9)]
  [Stroke { byte: key, at }, Stroke { byte: key + 0x80, at: at + 1ms * rng.below(200) }]
}

// A key that a typist presses over a scan. It may be one of the scan's own, and may be quick.
fn random_overlap(edit rng: random.Rng, scan: [Stroke]) -> [Stroke; 2] {
  at = scan[rng.below(scan.size)].at + 1ms * rng.between(-20, 5)
  key = match rng.below(3) {
    0 => scan[rng.below(scan.size)].byte % 0x80
    1 => u8(rng.between(0x01, 0x0a))
    else => [u8(0x20), 0x40, 0x42, 0x43][rng.below(4)]
  }

  [Stroke { byte: key, at }, Stroke { byte: key + 0x80, at: at + 1ms * rng.below(100) }]
}

// A key that's held for about as many presses as a tag has digits, and then Enter or Tab. The key
// may come up before that, and another may come up as it repeats.
fn random_held_key(edit rng: random.Rng, format: Format, start: Duration) -> List<Stroke> {
  key = if rng.chance(0.5) { u8(0x0a) } else { u8(rng.between(0x01, 0x0a)) }
  (count, step) = (format.digits + rng.between(-1, 1), 1ms * rng.below(8))
  end = start + step * count
  ending = [u8(0x41), 0x44][rng.below(2)]
  var strokes = List.filled_by(count, i => Stroke { byte: key, at: start + step * i })
  strokes.push(Stroke { byte: key + 0x80, at: end + 40ms * rng.below(2) })
  strokes.extend([Stroke { byte: ending, at: end }, Stroke { byte: ending + 0x80, at: end + 50ms }])
  if rng.chance(0.5) {
    strokes.push(Stroke { byte: 0xa0, at: start + step * rng.below(count) })
  }

  strokes.sorted_by(stroke => stroke.at)
}

// A scanner and a typist who share the stream, and sometimes overlap. The clock may be set back.
fn random_stream(edit rng: random.Rng, format: Format) -> List<Stroke> {
  var strokes = List<Stroke>(), now = 0s
  for _ in 0..12 {
    now += 1ms * rng.below(150)
    if rng.chance(0.5) {
      scan = random_scan(edit rng, format, now)
      strokes.extend(scan)
      now = scan[scan.size - 1].at

      // The typist presses a key in the middle of it.
      if rng.chance(0.3) {
        strokes.extend(random_keypress(edit rng, scan[rng.below(scan.size)].at))
      }

      while rng.chance(0.45) { strokes.extend(random_overlap(edit rng, scan)) }
    } else {
      strokes.extend(random_keypress(edit rng, now))
      if rng.chance(0.2) {
        strokes.extend(random_held_key(edit rng, format, now + 40ms))
      }
    }
  }

  strokes.sort_by(stroke => stroke.at)
  while rng.chance(0.5) {
    step_back = 1ms * rng.below(200)
    for edit stroke in strokes[rng.below(strokes.size)..] { stroke.at -= step_back }
  }

  strokes
}

test "the filter agrees with the plain version, with or without a timer" (seed: u64) {
  var rng = random.new(seed)
  settings = random_settings(edit rng, allow_typing: each(false, true))
  strokes = random_stream(edit rng, settings.format)
  expect run(strokes, settings) == plain_events(strokes, settings)
}

test "without typing, a stroke comes out as soon as its burst can't be a tag" (seed: u64) {
  var rng = random.new(seed)
  settings = random_settings(edit rng, allow_typing: false)
  strokes = random_stream(edit rng, settings.format)
  starts = plain_starts(strokes, settings)
  var filter = Filter.new(settings), out = 0
  for i, stroke in strokes {
    out += filter.feed(stroke).size
    burst = strokes[(starts[i] else i)..i + 1]
    expected = if starts[i] is none { none } else { plain_deadline(burst, settings) }
    expect filter.deadline() == expected
    expect i + 1 - out == if expected is none { 0 } else { burst.size }

    // A copy of the filter shows what would happen if the stream went quiet here.
    deadline = expected else continue
    var quiet = copy filter
    expect quiet.advance(deadline - 1us).is_empty()
    expect quiet.advance(deadline).size == burst.size
  }
}

// Returns how many of a burst's strokes come before the first that could still be a scan's at
// `now`. It lets each set of the keys that are down come up at that moment, and then presses Enter.
fn plain_passed(burst: [Stroke], from: Int, now: Duration, settings: Settings) -> Int {
  if from == 0 and plain_deadline(burst, settings) is some(deadline) and now < deadline { return 0 }
  if not settings.allow_typing { return burst.size }

  var down = List<u8>()
  for stroke in burst {
    down.retain(key => key != stroke.byte % 0x80)
    if stroke.byte < 0x80 { down.push(stroke.byte) }
  }

  var first = burst.size
  for set in 0..1 << down.size {
    var future = copy burst
    for bit, key in down {
      if ((set >> bit) & 1) == 1 { future.push(Stroke { byte: key + 0x80, at: now }) }
    }

    future.push(Stroke { byte: 0x41, at: now })
    taps = last_taps(future, settings)
    start = taps[0]
    if not from <= start < first or not is_short(burst[start..], settings) { continue }
    if now - burst[start].at >= settings.max_hold or not is_in_order(future[start..]) { continue }
    typed = taps[..taps.size - 1].map(i => future[i])
    if settings.layouts.any(each => could_become_tag(plain_text(typed, each), settings.format)) {
      first = start
    }
  }

  first
}

// Checks on a copy of the filter what would happen if the stream went quiet, once `from` of the
// burst's strokes have been passed on.
fn check_deadlines(filter: Filter, burst: [Stroke], from: Int, settings: Settings) {
  var quiet = copy filter, passed = from
  while quiet.deadline() is some(deadline) {
    expect quiet.advance(deadline - 1us).is_empty()
    expect plain_passed(burst, passed, deadline - 1us, settings) == passed

    later = plain_passed(burst, passed, deadline, settings)
    expect later > passed and quiet.advance(deadline).size == later - passed
    passed = later
  }

  expect passed == burst.size
}

test "with typing, a stroke comes out as soon as it can't be a scan's, and no sooner" (seed: u64) {
  var rng = random.new(seed)
  settings = random_settings(edit rng, allow_typing: true)
  strokes = random_stream(edit rng, settings.format)
  starts = plain_starts(strokes, settings)
  var filter = Filter.new(settings), out = 0
  for i, stroke in strokes {
    before = out
    out += filter.feed(stroke).size
    if starts[i] is none or stroke.byte is 0x41 | 0x44 {
      expect out == i + 1 and filter.deadline() is none
      continue
    }

    start = starts[i] else i
    burst = strokes[start..i + 1]
    expect out - start == plain_passed(burst, max(before - start, 0), stroke.at, settings)

    check_deadlines(filter, burst, out - start, settings)
  }
}

// The stream's own format, and others that agree with it for a long way, for a while or by chance.
fn random_format(edit rng: random.Rng, own: Format) -> Format {
  match rng.below(5) {
    0 => Format { ..own, digits: rng.between(2, 18) }
    1 => Format { ..own, prefix: own.prefix[..rng.below(own.prefix.size + 1)] }
    2 => Format { ..own, prefix: random_prefix(edit rng) }
    else => own
  }
}

// Changes the format at random as it feeds a stream, and checks each call and each event against
// the plain version. Returns how many scans had strokes held across a change to another format.
fn check_changes(edit rng: random.Rng, allow_typing: Bool) -> Int {
  first = random_settings(edit rng, allow_typing)
  strokes = random_stream(edit rng, first.format)
  starts = plain_starts(strokes, first)
  var filter = Filter.new(first), settings = copy first
  var events = List<Event>(), steps = List<Step>(), changed_at = 0, scans_across = 0
  for i, stroke in strokes {
    before = events.size
    steps.push(Step { format: settings.format, out: before })
    events.extend(filter.feed(stroke))
    scans_across += Int(events[before..].last() is some(:scan(_)) and before < changed_at)

    is_over = starts[i] is none or stroke.byte is 0x41 | 0x44
    start = if is_over { i + 1 } else { starts[i] else i }
    burst = strokes[start..i + 1]
    var passed = if is_over {
      0
    } else {
      plain_passed(burst, max(before - start, 0), stroke.at, settings)
    }

    expect events.size == start + passed

    // The timer may go off before the change.
    if filter.deadline() is some(deadline)
        and deadline <= (strokes.get(i + 1)?.at else deadline)
        and rng.chance(0.5) {
      events.extend(filter.advance(deadline))
      passed = plain_passed(burst, passed, deadline, settings)
    }

    while rng.chance(if settings.format == first.format { 0.05 } else { 0.3 }) {
      format = random_format(edit rng, first.format)
      if format != settings.format { changed_at = i + 1 }
      settings.format = format
      events.extend(filter.set_format(settings.format))
      if not is_over { passed = plain_passed(burst, passed, stroke.at, settings) }
      expect events.size == start + passed and filter.settings == settings
      check_deadlines(filter, burst, passed, settings)
    }
  }

  events.extend(filter.flush())
  expect events == plain_events_in_steps(strokes, steps, first)
  scans_across
}

test "the filter agrees with the plain version however its format is changed" (seed: u64) {
  var rng = random.new(seed)
  _ = check_changes(edit rng, allow_typing: each(false, true))
}

test "the random changes come during scans too" {
  var rng = random.new(1), scans_across = 0
  for _ in 0..120 { scans_across += check_changes(edit rng, allow_typing: true) }
  expect scans_across > 10
}

test "setting the same format changes no event and no deadline, whenever it's done" (seed: u64) {
  var rng = random.new(seed)
  settings = random_settings(edit rng, allow_typing: each(false, true))
  var filter = Filter.new(settings), unchanged = Filter.new(settings)
  for stroke in random_stream(edit rng, settings.format) {
    if filter.deadline() is some(deadline) and deadline <= stroke.at {
      expect filter.advance(deadline) == unchanged.advance(deadline)
      expect filter.set_format(filter.settings.format).is_empty()
    }

    expect filter.feed(stroke) == unchanged.feed(stroke)
    expect filter.set_format(filter.settings.format).is_empty()
    expect filter.deadline() == unchanged.deadline()
  }
}

test "once the keys are up and have been quiet, a changed filter is like a new one" (seed: u64) {
  var rng = random.new(seed)
  first = random_settings(edit rng, allow_typing: each(false, true))
  settings = Settings { ..first, format: random_format(edit rng, first.format) }
  var filter = Filter.new(first), fresh = Filter.new(settings)
  history = random_stream(edit rng, first.format)
  for stroke in history[..rng.below(history.size)] { _ = filter.feed(stroke) }
  _ = filter.set_format(settings.format)
  for key in 0..128 { _ = filter.feed(Stroke.release(u8(key), 1m)) }
  for stroke in random_stream(edit rng, settings.format) {
    later = Stroke { ..stroke, at: stroke.at + 2m }
    expect filter.feed(later) == fresh.feed(later) and filter.deadline() == fresh.deadline()
  }
}

test "the random streams have both scans and near misses" {
  var rng = random.new(1), scans = 0, misses = 0, extra_enters = 0, tab_scans = 0
  for _ in 0..30 {
    settings = random_settings(edit rng, allow_typing: false)
    events = plain_events(random_stream(edit rng, settings.format), settings)
    scans += events.count(event => event is :scan(_))
    misses += events.count(event => event is :typed(stroke) and stroke.byte == 0x41)
    extra_enters += events.count(event => event is :swallowed(stroke) and stroke.byte == 0x41)
    tab_scans += events.count(event => event is :scan(scan) and scan.enter.byte == 0x44)
  }

  expect scans > 30 and misses > 30 and extra_enters > 10 and tab_scans > 10
}

test "the random streams have scans that only typing lets through" {
  var rng = random.new(1), gained = 0
  for _ in 0..30 {
    settings = random_settings(edit rng, allow_typing: true)
    strokes = random_stream(edit rng, settings.format)
    without = plain_events(strokes, Settings { ..settings, allow_typing: false })
    for i, event in plain_events(strokes, settings) {
      if without[i] is :scan(_) { expect event == without[i] }
      gained += Int(event is :scan(_) and without[i] is not :scan(_))
    }
  }

  expect gained > 10
}

test "clean scans put nothing in the form, however they end and however close they come" (
  seed: u64,
) {
  var rng = random.new(seed), strokes = List<Stroke>(), labels = List<Text>(), now = 0s
  for _ in 0..8 {
    label = random_label(edit rng, Format {}, is_checked: true)
    text = label + endings[rng.below(endings.size)]
    strokes.extend(playback.strokes(text, Layout.all[rng.below(5)], now, 1ms * rng.below(8)))
    labels.push(label)
    now = strokes[strokes.size - 1].at + 1ms * rng.below(40)
  }

  var scanned = List<Text>()
  for event in run(strokes) {
    expect event is not :typed(_)
    if event is :scan(scan) { scanned.push(Format {}.label(scan.number)) }
  }

  expect scanned == labels
}

// A scanner's strokes, each of which is a tap. Its keys may overlap, but come up before its ending.
fn random_taps(edit rng: random.Rng, text: Str) -> List<Stroke> {
  var strokes = playback.strokes(text, Layout.all[rng.below(5)], 1s, 1ms * rng.between(1, 7))
  end = strokes.first_where(stroke => stroke.byte is 0x41 | 0x44)?.at else panic("it has an ending")
  for i in 0..strokes.size {
    if strokes[i].byte < 0x80 or strokes[i].at > end or strokes[i].byte == 0xc2 { continue }
    next = strokes[i + 1..].first_where(later => later.byte == strokes[i].byte - 0x80)?.at else end
    strokes[i].at = min(strokes[i].at + 1ms * rng.below(22), next - 1us)
  }

  strokes.sorted_by(stroke => stroke.at)
}

test "typing over a clean scan gives the same scan, and the form gets just the typing" (seed: u64) {
  var rng = random.new(seed), typing = List<Stroke>()
  label = random_label(edit rng, Format {}, is_checked: true)
  scanned = random_taps(edit rng, label + endings[rng.below(endings.size)])

  // Up to 40 keys fit in the buffer beside the tag, on any layout.
  var free = List.filled_by(128, key => u8(key))
  free.retain(key => key is not 0x41..=0x44 and not scanned.any(stroke => stroke.byte == key))
  for key in free {
    if not rng.chance(if key <= 0x0a { 0.5 } else { 0.1 }) or typing.size == 80 { continue }
    at = 900ms + 1us * rng.below(450_000)
    typing.push(Stroke { byte: key, at })
    typing.push(Stroke { byte: key + 0x80, at: at + 30ms + 1ms * rng.below(3) * rng.below(50) })
  }

  typing.sort_by(stroke => stroke.at)
  events = run(merged(scanned, typing))
  expect events.filter(event => event is not :typed(_)) == run(scanned)
  expect helpers.typed(events) == typing
  expect events.count(event => event is :scan(_)) == 1
}

test "the form gets all of a held key's repeats, and the Enter or Tab after them" (seed: u64) {
  var rng = random.new(seed), settings = random_settings(edit rng, allow_typing: each(false, true))
  settings.format.prefix = each("", "0")
  strokes = random_held_key(edit rng, settings.format, 0s)
  expect run(strokes, settings) == strokes.map(stroke => Event.typed(stroke))
}

test "the application never thinks a key is down once it has come up" (seed: u64) {
  var rng = random.new(seed), down = Set<u8>()
  settings = random_settings(edit rng, allow_typing: each(false, true))
  for event in run(random_stream(edit rng, settings.format), settings) {
    match event {
      :typed(stroke) if stroke.byte < 0x80 => down.add(stroke.byte)
      :typed(stroke) => _ = down.swap_remove(stroke.byte - 0x80)
      :swallowed(stroke) if stroke.byte >= 0x80 => { expect not down.has(stroke.byte - 0x80) }
      else => {}
    }
  }
}

test "a typed key finds the same Shifts down as it would without the filter" (seed: u64) {
  var rng = random.new(seed), unfiltered = Set<u8>(), filtered = Set<u8>()
  settings = random_settings(edit rng, allow_typing: false)
  for event in run(random_stream(edit rng, settings.format), settings) {
    note_shift(event.stroke(), edit unfiltered)
    :typed(stroke) = event else continue
    note_shift(stroke, edit filtered)
    if stroke.byte < 0x80 and stroke.byte is not 0x42 | 0x43 { expect filtered == unfiltered }
  }
}

test "with typing, a key misses only a Shift of the scan that it's typed into" (seed: u64) {
  var rng = random.new(seed), unfiltered = Set<u8>(), filtered = Set<u8>(), scanners = Set<u8>()
  settings = random_settings(edit rng, allow_typing: true)
  for event in run(random_stream(edit rng, settings.format), settings) {
    note_shift(event.stroke(), edit unfiltered)
    match event {
      // A Shift that the typist holds as well isn't only the scanner's.
      :swallowed(stroke) => if not filtered.has(stroke.byte) { note_shift(stroke, edit scanners) }
      :scan(_) => scanners = Set()
      :typed(stroke) => {
        note_shift(stroke, edit filtered)
        if stroke.byte < 0x80 and stroke.byte is not 0x42 | 0x43 {
          expect filtered == unfiltered.difference(scanners)
        }
      }
    }
  }
}

type Call = feed(Stroke) | advance(Duration) | flush | set_format(Format)

test "any calls, at times in any order, lose no stroke" (settings: Settings, calls: List<Call>) {
  var filter = Filter.new(settings), fed = List<Stroke>(), events = List<Event>()
  for call in calls {
    match call {
      :feed(stroke) => {
        fed.push(stroke)
        events.extend(filter.feed(stroke))
      }
      :advance(now) => events.extend(filter.advance(now))
      :flush => events.extend(filter.flush())
      :set_format(format) => events.extend(filter.set_format(format))
    }

    expect events.map(event => event.stroke()) + filter.held() == fed
  }
}
