// Tries the filter on random streams, and compares it with the plain version in plain.tests.

import random
import ../keys { key_count }
import ../playback
import ../wedge { Event, Filter, Format, Layout, Settings, Stroke }
import ./helpers { merged, run }
import ./plain {
  Step, note_shift, plain_deadline, plain_events, plain_events_in_steps, plain_passed, plain_starts,
}
import ./streams {
  endings, random_format, random_held_key, random_label, random_settings, random_stream,
  random_taps,
}

// The filter against the plain version.

test "the filter agrees with the plain version, with or without a timer" (seed: u64) {
  var rng = random.new(seed)
  settings = random_settings(edit rng, allow_typing: each(false, true))
  strokes = random_stream(edit rng, settings.format)
  expect run(strokes, settings) == plain_events(strokes, settings)
}

test "without typing, a stroke comes out as soon as its burst can't be a tag" (seed: u64) {
  var rng = random.new(seed)
  settings = random_settings(edit rng, allow_typing: false)
  strokes = random_stream(edit rng, settings.format)
  starts = plain_starts(strokes, settings)
  var filter = Filter.new(settings), out = 0
  for i, stroke in strokes {
    out += filter.feed(stroke).size
    burst = strokes[(starts[i] else i)..i + 1]
    expected = if starts[i] is none { none } else { plain_deadline(burst, settings) }
    expect filter.deadline() == expected
    expect i + 1 - out == if expected is none { 0 } else { burst.size }

    // A copy of the filter shows what would happen if the stream went quiet here.
    deadline = expected else continue
    var quiet = copy filter
    expect quiet.advance(deadline - 1us).is_empty()
    expect quiet.advance(deadline).size == burst.size
  }
}

// Checks on a copy of the filter what would happen if the stream went quiet, once `from` of the
// burst's strokes have been passed on.
fn check_deadlines(filter: Filter, burst: [Stroke], from: Int, settings: Settings) {
  var quiet = copy filter, passed = from
  while quiet.deadline() is some(deadline) {
    expect quiet.advance(deadline - 1us).is_empty()
    expect plain_passed(burst, passed, deadline - 1us, settings) == passed

    later = plain_passed(burst, passed, deadline, settings)
    expect later > passed and quiet.advance(deadline).size == later - passed
    passed = later
  }

  expect passed == burst.size
}

test "with typing, a stroke comes out as soon as it can't be a scan's, and no sooner" (seed: u64) {
  var rng = random.new(seed)
  settings = random_settings(edit rng, allow_typing: true)
  strokes = random_stream(edit rng, settings.format)
  starts = plain_starts(strokes, settings)
  var filter = Filter.new(settings), out = 0
  for i, stroke in strokes {
    before = out
    out += filter.feed(stroke).size
    if starts[i] is none or stroke.byte is 0x41 | 0x44 {
      expect out == i + 1 and filter.deadline() is none
      continue
    }

    start = starts[i] else i
    burst = strokes[start..i + 1]
    expect out - start == plain_passed(burst, max(before - start, 0), stroke.at, settings)

    check_deadlines(filter, burst, out - start, settings)
  }
}

// Changes the format at random as it feeds a stream, and checks each call and each event against
// the plain version. Returns how many scans had strokes held across a change to another format.
fn check_changes(edit rng: random.Rng, allow_typing: Bool) -> Int {
  first = random_settings(edit rng, allow_typing)
  strokes = random_stream(edit rng, first.format)
  starts = plain_starts(strokes, first)
  var filter = Filter.new(first), settings = copy first
  var events = List<Event>(), steps = List<Step>(), changed_at = 0, scans_across = 0
  for i, stroke in strokes {
    before = events.size
    steps.push(Step { format: settings.format, out: before })
    events.extend(filter.feed(stroke))
    scans_across += Int(events[before..].last() is some(:scan(_)) and before < changed_at)

    is_over = starts[i] is none or stroke.byte is 0x41 | 0x44
    start = if is_over { i + 1 } else { starts[i] else i }
    burst = strokes[start..i + 1]
    var passed = if is_over {
      0
    } else {
      plain_passed(burst, max(before - start, 0), stroke.at, settings)
    }

    expect events.size == start + passed

    // The timer may go off before the change.
    if filter.deadline() is some(deadline)
        and deadline <= (strokes.get(i + 1)?.at else deadline)
        and rng.chance(0.5) {
      events.extend(filter.advance(deadline))
      passed = plain_passed(burst, passed, deadline, settings)
    }

    while rng.chance(if settings.format == first.format { 0.05 } else { 0.3 }) {
      format = random_format(edit rng, first.format)
      if format != settings.format { changed_at = i + 1 }
      settings.format = format
      events.extend(filter.set_format(settings.format))
      if not is_over { passed = plain_passed(burst, passed, stroke.at, settings) }
      expect events.size == start + passed and filter.settings == settings
      check_deadlines(filter, burst, passed, settings)
    }
  }

  events.extend(filter.flush())
  expect events == plain_events_in_steps(strokes, steps, first)
  scans_across
}

test "the filter agrees with the plain version however its format is changed" (seed: u64) {
  var rng = random.new(seed)
  _ = check_changes(edit rng, allow_typing: each(false, true))
}

// Whether the random streams try enough for that to mean something.

test "the random streams have both scans and near misses" {
  var rng = random.new(1), scans = 0, misses = 0, extra_enters = 0, tab_scans = 0
  for _ in 0..30 {
    settings = random_settings(edit rng, allow_typing: false)
    events = plain_events(random_stream(edit rng, settings.format), settings)
    scans += events.count(event => event is :scan(_))
    misses += events.count(event => event is :typed(stroke) and stroke.byte == 0x41)
    extra_enters += events.count(event => event is :swallowed(stroke) and stroke.byte == 0x41)
    tab_scans += events.count(event => event is :scan(scan) and scan.enter.byte == 0x44)
  }

  expect scans > 30 and misses > 30 and extra_enters > 10 and tab_scans > 10
}

test "the random streams have scans that only typing lets through" {
  var rng = random.new(1), gained = 0
  for _ in 0..30 {
    settings = random_settings(edit rng, allow_typing: true)
    strokes = random_stream(edit rng, settings.format)
    without = plain_events(strokes, Settings { ..settings, allow_typing: false })
    for i, event in plain_events(strokes, settings) {
      if without[i] is :scan(_) { expect event == without[i] }
      gained += Int(event is :scan(_) and without[i] is not :scan(_))
    }
  }

  expect gained > 10
}

test "the random changes come during scans too" {
  var rng = random.new(1), scans_across = 0
  for _ in 0..120 { scans_across += check_changes(edit rng, allow_typing: true) }
  expect scans_across > 10
}

// Rules that need no plain version.

test "setting the same format changes no event and no deadline, whenever it's done" (seed: u64) {
  var rng = random.new(seed)
  settings = random_settings(edit rng, allow_typing: each(false, true))
  var filter = Filter.new(settings), unchanged = Filter.new(settings)
  for stroke in random_stream(edit rng, settings.format) {
    if filter.deadline() is some(deadline) and deadline <= stroke.at {
      expect filter.advance(deadline) == unchanged.advance(deadline)
      expect filter.set_format(filter.settings.format).is_empty()
    }

    expect filter.feed(stroke) == unchanged.feed(stroke)
    expect filter.set_format(filter.settings.format).is_empty()
    expect filter.deadline() == unchanged.deadline()
  }
}

test "once the keys are up and have been quiet, a changed filter is like a new one" (seed: u64) {
  var rng = random.new(seed)
  first = random_settings(edit rng, allow_typing: each(false, true))
  settings = Settings { ..first, format: random_format(edit rng, first.format) }
  var filter = Filter.new(first), fresh = Filter.new(settings)
  history = random_stream(edit rng, first.format)
  for stroke in history[..rng.below(history.size)] { _ = filter.feed(stroke) }
  _ = filter.set_format(settings.format)
  for key in 0..key_count { _ = filter.feed(Stroke.release(u8(key), 1m)) }
  for stroke in random_stream(edit rng, settings.format) {
    later = Stroke { ..stroke, at: stroke.at + 2m }
    expect filter.feed(later) == fresh.feed(later) and filter.deadline() == fresh.deadline()
  }
}

test "clean scans put nothing in the form, however they end and however close they come" (
  seed: u64,
) {
  var rng = random.new(seed), strokes = List<Stroke>(), labels = List<Text>(), now = 0s
  for _ in 0..8 {
    label = random_label(edit rng, Format {}, is_checked: true)
    text = label + endings[rng.below(endings.size)]
    strokes.extend(playback.strokes(text, Layout.all[rng.below(5)], now, 1ms * rng.below(8)))
    labels.push(label)
    now = strokes[strokes.size - 1].at + 1ms * rng.below(40)
  }

  var scanned = List<Text>()
  for event in run(strokes) {
    expect event is not :typed(_)
    if event is :scan(scan) { scanned.push(Format {}.label(scan.number)) }
  }

  expect scanned == labels
}

test "typing over a clean scan gives the same scan, and the form gets just the typing" (seed: u64) {
  var rng = random.new(seed), typing = List<Stroke>()
  label = random_label(edit rng, Format {}, is_checked: true)
  scanned = random_taps(edit rng, label + endings[rng.below(endings.size)])

  // Up to 40 keys fit in the buffer beside the tag, on any layout.
  var free = List.filled_by(key_count, key => u8(key))
  free.retain(key => key is not 0x41..=0x44 and not scanned.any(stroke => stroke.byte == key))
  for key in free {
    if not rng.chance(if key <= 0x0a { 0.5 } else { 0.1 }) or typing.size == 80 { continue }
    at = 900ms + 1us * rng.below(450_000)
    typing.push(Stroke { byte: key, at })
    typing.push(Stroke { byte: key + 0x80, at: at + 30ms + 1ms * rng.below(3) * rng.below(50) })
  }

  typing.sort_by(stroke => stroke.at)
  events = run(merged(scanned, typing))
  expect events.filter(event => event is not :typed(_)) == run(scanned)
  expect helpers.typed(events) == typing
  expect events.count(event => event is :scan(_)) == 1
}

test "the form gets all of a held key's repeats, and the Enter or Tab after them" (seed: u64) {
  var rng = random.new(seed), settings = random_settings(edit rng, allow_typing: each(false, true))
  settings.format.prefix = each("", "0")
  strokes = random_held_key(edit rng, settings.format, 0s)
  expect run(strokes, settings) == strokes.map(stroke => Event.typed(stroke))
}

test "the application never thinks a key is down once it has come up" (seed: u64) {
  var rng = random.new(seed), down = Set<u8>()
  settings = random_settings(edit rng, allow_typing: each(false, true))
  for event in run(random_stream(edit rng, settings.format), settings) {
    match event {
      :typed(stroke) if stroke.byte < 0x80 => down.add(stroke.byte)
      :typed(stroke) => _ = down.swap_remove(stroke.byte - 0x80)
      :swallowed(stroke) if stroke.byte >= 0x80 => { expect not down.has(stroke.byte - 0x80) }
      else => {}
    }
  }
}

test "a typed key finds the same Shifts down as it would without the filter" (seed: u64) {
  var rng = random.new(seed), unfiltered = Set<u8>(), filtered = Set<u8>()
  settings = random_settings(edit rng, allow_typing: false)
  for event in run(random_stream(edit rng, settings.format), settings) {
    note_shift(event.stroke(), edit unfiltered)
    :typed(stroke) = event else continue
    note_shift(stroke, edit filtered)
    if stroke.byte < 0x80 and stroke.byte is not 0x42 | 0x43 { expect filtered == unfiltered }
  }
}

test "with typing, a key misses only a Shift of the scan that it's typed into" (seed: u64) {
  var rng = random.new(seed), unfiltered = Set<u8>(), filtered = Set<u8>(), scanners = Set<u8>()
  settings = random_settings(edit rng, allow_typing: true)
  for event in run(random_stream(edit rng, settings.format), settings) {
    note_shift(event.stroke(), edit unfiltered)
    match event {
      // A Shift that the typist holds as well isn't only the scanner's.
      :swallowed(stroke) => if not filtered.has(stroke.byte) { note_shift(stroke, edit scanners) }
      :scan(_) => scanners = Set()
      :typed(stroke) => {
        note_shift(stroke, edit filtered)
        if stroke.byte < 0x80 and stroke.byte is not 0x42 | 0x43 {
          expect filtered == unfiltered.difference(scanners)
        }
      }
    }
  }
}

type Call = feed(Stroke) | advance(Duration) | flush | set_format(Format)

test "any calls, at times in any order, lose no stroke" (settings: Settings, calls: List<Call>) {
  var filter = Filter.new(settings), fed = List<Stroke>(), events = List<Event>()
  for call in calls {
    match call {
      :feed(stroke) => {
        fed.push(stroke)
        events.extend(filter.feed(stroke))
      }
      :advance(now) => events.extend(filter.advance(now))
      :flush => events.extend(filter.flush())
      :set_format(format) => events.extend(filter.set_format(format))
    }

    expect events.map(event => event.stroke()) + filter.held() == fed
  }
}
