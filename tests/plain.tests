// A plain version of the filter, which is written from README.md's rules and sees the whole stream
// at once. Its sections have the README's headings.
//
// It takes no rule or table from the package. It imports only types, and its layouts are X11's.

import ../wedge { Event, Format, Layout, Scan, Settings, Stroke }
import ./reference { char_of }

// What counts as a scan.

const buffer_size = 128

// For each stroke, where its burst starts. A release that's in no burst has none.
pub fn plain_starts(strokes: [Stroke], settings: Settings) -> List<Int?> {
  var starts = List<Int?>(), start: Int? = none, pressed_at = 0s
  for i, stroke in strokes {
    if stroke.at < pressed_at or stroke.at - pressed_at >= settings.max_gap { start = none }
    if stroke.byte < 0x80 {
      start = start else i
      pressed_at = stroke.at
    }

    starts.push(start)
    if stroke.byte is 0x41 | 0x44 { start = none }
  }

  starts
}

pub fn note_shift(stroke: Stroke, edit shifts: Set<u8>) {
  match stroke.byte {
    0x42 | 0x43 => shifts.add(stroke.byte)
    0xc2 | 0xc3 => _ = shifts.swap_remove(stroke.byte - 0x80)
    else => {}
  }
}

fn plain_text(burst: [Stroke], layout: Layout) -> Text {
  var text = "", shifts = Set<u8>()
  for stroke in burst {
    note_shift(stroke, edit shifts)
    if stroke.byte < 0x80 and stroke.byte is not 0x42 | 0x43 {
      text.push_char(char_of(layout, stroke.byte, shifts.size > 0) else '∅')
    }
  }

  text
}

pub fn plain_number(text: Str, format: Format) -> Int? {
  lower = text.lower_ascii()
  rest = try lower.strip_prefix(format.prefix.lower_ascii())
  digits = try (rest.strip_suffix("\n") else rest.strip_suffix("\t"))
  if digits.size != format.digits or not digits.bytes.all(byte => byte.is_digit()) { return none }
  var sum = 0
  for i, byte in digits.bytes.reversed() {
    sum += Int(byte - '0') * if i % 2 == 0 { 1 } else { 3 }
  }

  if sum % 10 == 0 { digits.to_int() } else { none }
}

fn is_short(burst: [Stroke], settings: Settings) -> Bool {
  burst.size <= buffer_size and burst.all(stroke => stroke.at - burst[0].at < settings.max_hold)
}

fn plain_scan(burst: [Stroke], settings: Settings) -> Scan? {
  enter = burst[burst.size - 1]
  if not is_short(burst, settings) { return none }
  for layout in settings.layouts {
    number = plain_number(plain_text(burst, layout), settings.format) else continue
    return Scan { number, layout, enter }
  }

  none
}

// A held key.

// Whether a key other than Shift makes two presses in a row, and doesn't come up between them.
fn has_repeat(burst: [Stroke]) -> Bool {
  var still_down: u8? = none
  for stroke in burst {
    if stroke.byte < 0x80 {
      if still_down == stroke.byte and stroke.byte is not 0x42 | 0x43 { return true }
      still_down = stroke.byte
    } else if still_down == stroke.byte - 0x80 {
      still_down = none
    }
  }

  false
}

// Typing during a scan.

// Whether this is a press, other than of Enter or Tab, that isn't a tap.
fn is_persons_press(strokes: [Stroke], at: Int, settings: Settings) -> Bool {
  press = strokes[at]
  if press.byte >= 0x80 or press.byte is 0x41 | 0x44 { return false }
  next = strokes[at + 1..].first_where(
    other => other.byte % 0x80 == press.byte or other.byte is 0x41 | 0x44
  ) else return true
  next.byte != press.byte + 0x80
    or (press.byte is not 0x42 | 0x43 and next.at - press.at >= settings.max_gap)
}

// Leaves out a person's presses and their releases, and returns the positions of the burst that the
// last stroke then ends.
fn last_taps(strokes: [Stroke], settings: Settings) -> List<Int> {
  var kept = List<Int>(), persons = Set<u8>()
  for i, stroke in strokes {
    is_persons_release = persons.swap_remove(stroke.byte % 0x80) and stroke.byte >= 0x80
    if is_persons_press(strokes, i, settings) {
      persons.add(stroke.byte)
    } else if not is_persons_release {
      kept.push(i)
    }
  }

  start = plain_starts(kept.map(i => strokes[i]), settings)[kept.size - 1]
  copy kept[(start else panic("a press is in a burst"))..]
}

fn is_in_order(strokes: [Stroke]) -> Bool { strokes.is_sorted_by(stroke => stroke.at) }

// Returns the scan that the last stroke ends, and the positions of the strokes that it takes.
// `start` is where that stroke's burst starts, and no scan starts before `out`.
fn plain_scan_at_end(
  strokes: [Stroke],
  start: Int,
  out: Int,
  settings: Settings,
) -> (Scan, List<Int>)? {
  if out <= start
      and not has_repeat(strokes[start..])
      and plain_scan(strokes[start..], settings) is some(scan) {
    // A Shift that's still down is the application's.
    taken = List
      .filled_by(strokes.size - start, i => start + i)
      .filter(
        i => strokes[i].byte is not 0x42 | 0x43
          or strokes[i + 1..].any(later => later.byte % 0x80 == strokes[i].byte)
      )
    return (scan, taken)
  }

  if not settings.allow_typing { return none }

  // Once the clock has been set back, the times in earlier bursts mean nothing.
  from = if is_in_order(strokes) { 0 } else { start }
  taken = last_taps(strokes[from..], settings).map(i => from + i)
  whole = strokes[taken[0]..]
  if taken[0] < out or not is_short(whole, settings) or not is_in_order(whole) { return none }
  (try plain_scan(taken.map(i => strokes[i]), settings), taken)
}

// An extra Enter.

// The next press after the scan at `end` is the scan's too, if it's an Enter that comes within a
// gap. With typing, a person's presses may come first, unless a clock that's set back splits them.
fn plain_extra_enter(strokes: [Stroke], starts: [Int?], end: Int, settings: Settings) -> Int? {
  first = end + 1 + try strokes[end + 1..].find_where(other => other.byte < 0x80)
  for i in first..strokes.size {
    if strokes[i].byte >= 0x80 { continue }
    if settings.allow_typing and is_persons_press(strokes, i, settings) { continue }
    is_in_time = 0s <= strokes[i].at - strokes[end].at < settings.max_gap
    return if strokes[i].byte == 0x41 and is_in_time and starts[i] == first { i } else { none }
  }

  none
}

// What's passed on.

// The format as a stroke comes, and how many of the stream's strokes it's too late to scan.
pub data Step { format: Format, out: Int }

pub fn plain_events(strokes: [Stroke], settings: Settings) -> List<Event> {
  steps = List.filled(strokes.size, Step { format: settings.format, out: 0 })
  plain_events_in_steps(strokes, steps, settings)
}

pub fn plain_events_in_steps(strokes: [Stroke], steps: [Step], first: Settings) -> List<Event> {
  var events = strokes.map(stroke => Event.typed(stroke))
  starts = plain_starts(strokes, first)
  for i, stroke in strokes {
    start = starts[i] else continue
    if stroke.byte is not 0x41 | 0x44 { continue }
    settings = Settings { ..first, format: steps[i].format }
    if plain_scan_at_end(strokes[..i + 1], start, steps[i].out, settings) is some((scan, taken)) {
      for j in taken {
        if strokes[j].byte < 0x80 { events[j] = :swallowed(strokes[j]) }
      }

      events[i] = :scan(scan)

      // If this is a scan of its own, that's put right when the loop gets to it.
      next = plain_extra_enter(strokes, starts, i, settings) else continue
      events[next] = :swallowed(strokes[next])
    }
  }

  // A release is swallowed if the key has been pressed since it last came up, and only by scans.
  for i, stroke in strokes {
    if stroke.byte < 0x80 { continue }
    since = (strokes[..i].find_last_where(other => other.byte == stroke.byte) else -1) + 1
    var scanned = 0, typed = 0
    for j in since..i {
      if strokes[j].byte != stroke.byte - 0x80 { continue }
      if events[j] is :typed(_) { typed += 1 } else { scanned += 1 }
    }

    if scanned > 0 and typed == 0 { events[i] = :swallowed(stroke) }
  }

  events
}

// How long strokes wait.

// Whether more characters could make the text a tag. It tries each last digit.
fn could_become_tag(text: Str, format: Format) -> Bool {
  for last in 0..10 {
    ending = "{format.prefix}{last.zero_pad(format.digits)}\n"
    if text.size < ending.size and plain_number(text + ending[text.size..], format) is not none {
      return true
    }
  }

  false
}

// Returns when a burst has to be passed on if no more strokes come, or none if it can't wait.
pub fn plain_deadline(burst: [Stroke], settings: Settings) -> Duration? {
  if not is_short(burst, settings) or has_repeat(burst) { return none }
  if not settings.layouts.any(each => could_become_tag(plain_text(burst, each), settings.format)) {
    return none
  }

  last_press = try burst.last_where(stroke => stroke.byte < 0x80)
  min(burst[0].at + settings.max_hold, last_press.at + settings.max_gap)
}

// Returns how many of a burst's strokes come before the first that could still be a scan's at
// `now`. It lets each set of the keys that are down come up at that moment, and then presses Enter.
pub fn plain_passed(burst: [Stroke], from: Int, now: Duration, settings: Settings) -> Int {
  if from == 0 and plain_deadline(burst, settings) is some(deadline) and now < deadline { return 0 }
  if not settings.allow_typing { return burst.size }

  var down = List<u8>()
  for stroke in burst {
    down.retain(key => key != stroke.byte % 0x80)
    if stroke.byte < 0x80 { down.push(stroke.byte) }
  }

  var first = burst.size
  for set in 0..1 << down.size {
    var future = copy burst
    for bit, key in down {
      if ((set >> bit) & 1) == 1 { future.push(Stroke { byte: key + 0x80, at: now }) }
    }

    future.push(Stroke { byte: 0x41, at: now })
    taps = last_taps(future, settings)
    start = taps[0]
    if not from <= start < first or not is_short(burst[start..], settings) { continue }
    if now - burst[start].at >= settings.max_hold or not is_in_order(future[start..]) { continue }
    typed = taps[..taps.size - 1].map(i => future[i])
    if settings.layouts.any(each => could_become_tag(plain_text(typed, each), settings.format)) {
      first = start
    }
  }

  first
}
