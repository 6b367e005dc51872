// A filter whose format is changed as it runs.

import ../keys { Key, left_shift }
import ../wedge { Event, Filter, Format, Scan, Settings, Stroke }
import ./helpers { either_settings, events_of, keypress, merged, scanner, scans, typed }

const skis = Format {}
const boots = Format { prefix: "BOOT-", digits: 6 }
const poles = Format { prefix: "POLE-", digits: 4 }

const s: Key = 0x21
const j: Key = 0x26
const b: Key = 0x34

fn filter_set_to(format: Format, settings: Settings = Settings {}) -> Filter {
  var filter = Filter.new(settings)
  expect filter.set_format(format).is_empty()
  filter
}

test "one filter reads the skis, the boots and the poles" {
  var filter = Filter.new()
  var events = events_of(edit filter, scanner("SKI-73513537\n", 0s))
  expect filter.set_format(boots).is_empty()
  events += events_of(edit filter, scanner("BOOT-123457\n", 2s))
  expect filter.set_format(poles).is_empty()
  events += events_of(edit filter, scanner("POLE-0420\n", 4s))
  expect scans(events) == [(73513537, :us), (123457, :us), (420, :us)] and typed(events).is_empty()
  expect filter.settings.format.label(420) == "POLE-0420"
}

test "what isn't a tag of the new format is typing" {
  strokes = scanner(each("SKI-73513537\n", "BOOT-73513537\n", "BOOT-123458\n"), 1s)
  var filter = filter_set_to(boots)
  expect events_of(edit filter, strokes) == strokes.map(stroke => Event.typed(stroke))
}

test "a tag of the new format may be on another layout, and end with Tab and Enter" {
  var filter = filter_set_to(boots)
  events = events_of(edit filter, scanner("BOOT-123457\t\n", 1s, :french))
  expect events.filter(event => event is not :swallowed(_))
    == [:scan(Scan { number: 123457, layout: :french, enter: Stroke.press(keys.tab, 1084ms) })]
}

test "a tag of the new format may be typed over" {
  key = keypress(j, 1031ms, 1111ms)
  var filter = filter_set_to(boots)
  events = events_of(edit filter, merged(scanner("BOOT-123457\n", 1s), key))
  expect scans(events) == [(123457, :us)] and typed(events) == key
}

test "which keys wait follows the new format" {
  var filter = filter_set_to(boots)
  for stroke in keypress(s, 1s, 1080ms) { expect filter.feed(stroke) == [:typed(stroke)] }
  press = Stroke.press(b, 2s)
  expect filter.feed(press).is_empty() and filter.deadline() == 2030ms
  expect filter.advance(2030ms) == [:typed(press)]
}

test "the other settings stay as they were" {
  settings = Settings { layouts: [:us], allow_typing: false }
  var filter = filter_set_to(boots, settings)
  expect filter.settings == Settings { ..settings, format: boots }

  german = events_of(edit filter, scanner("BOOT-123457\n", 1s, :german))
  expect scans(german).is_empty() and typed(german) == scanner("BOOT/123457\n", 1s)
  expect scans(events_of(edit filter, scanner("BOOT-123457\n", 2s))) == [(123457, :us)]

  typed_over = merged(scanner("BOOT-123457\n", 3s), keypress(j, 3031ms, 3111ms))
  expect typed(events_of(edit filter, typed_over)) == typed_over
}

test "any format may be set, as often as the form likes" {
  var filter = Filter.new()
  for format in [poles, boots, boots, Format { prefix: "", digits: 13 }] {
    expect filter.set_format(format).is_empty() and filter.deadline() is none
  }

  var events = events_of(edit filter, scanner("4006381333931\n", 1s))
  expect filter.set_format(skis).is_empty()
  events += events_of(edit filter, scanner("SKI-73513537\n", 3s))
  expect scans(events) == [(4006381333931, :us), (73513537, :us)] and typed(events).is_empty()
}

// The rest change the format while strokes are still coming.

// Feeds the strokes, and sets the format once `count` of them have been fed.
fn run_with_change(
  strokes: [Stroke],
  count: Size,
  format: Format,
  settings: Settings,
) -> List<Event> {
  var filter = Filter.new(settings), events = List<Event>()
  for stroke in strokes[..count] { events.extend(filter.feed(stroke)) }
  events.extend(filter.set_format(format))
  events += events_of(edit filter, strokes[count..])
  expect events.map(event => event.stroke()) == strokes
  events
}

test "a change passes on a held key that can't start the new tag, and keeps one that can" {
  var filter = Filter.new(either_settings())
  press = Stroke.press(s, 1s)
  expect filter.feed(press).is_empty()
  expect filter.set_format(Format { prefix: "STICK-", digits: 4 }).is_empty()
  expect filter.deadline() == 1030ms
  expect filter.set_format(boots) == [:typed(press)] and filter.deadline() is none
  expect filter.set_format(skis).is_empty()
}

test "a change may pass on only some of what's held" {
  var filter = Filter.new()
  presses = [Stroke.press(s, 0s), Stroke.press(b, 10ms)]
  for stroke in presses { expect filter.feed(stroke).is_empty() }
  expect filter.deadline() == 30ms
  expect filter.set_format(boots) == [:typed(presses[0])] and filter.deadline() == 40ms
}

test "a change may leave a deadline that has passed already" {
  var filter =
    Filter.new(Settings { ..either_settings(), format: Format { prefix: "", digits: 8 } })
  presses = [Stroke.press(0x01, 0s), Stroke.press(0x02, 20ms)]
  for stroke in presses { expect filter.feed(stroke).is_empty() }
  expect filter.advance(40ms).is_empty() and filter.deadline() == 50ms

  both = presses.map(stroke => Event.typed(stroke))
  format = Format { prefix: "1-", digits: 8 }
  if filter.settings.allow_typing {
    expect filter.set_format(format).is_empty() and filter.deadline() == 30ms
    expect filter.advance(40ms) == both
  } else {
    expect filter.set_format(format) == both
  }

  expect filter.deadline() is none
}

test "a scan's last strokes stay out of the form if it moves on as soon as the scan is reported" {
  // The scan is reported at its 31st stroke, and the next follows with no pause.
  ski = scanner("SKI-73513537" + each("\n", "\n\n", "\t", "\t\n"), 0s)
  strokes = ski + scanner("BOOT-123457\n", 2ms * ski.size)
  events = run_with_change(strokes, each(31..=ski.size), boots, either_settings())
  expect scans(events) == [(73513537, :us), (123457, :us)] and typed(events).is_empty()
}

test "setting the same format doesn't spoil a scan" {
  strokes = scanner("SKI-73513537\n\n", 1s, :french)
  events = run_with_change(strokes, each(0..=strokes.size), skis, either_settings())
  expect scans(events) == [(73513537, :french)] and typed(events).is_empty()
}

test "a tag of the new format that has begun is a scan, if all of it is still held" {
  // The 27th stroke is its Enter.
  strokes = scanner("SKI-123457\n", 1s, :german)
  format = Format { prefix: "SKI-", digits: 6 }
  events = run_with_change(strokes, each(0..=26), format, either_settings())
  expect scans(events) == [(123457, :german)] and typed(events).is_empty()
}

test "a burst that was held only for its taps may be a tag of the new format as a whole" {
  // Under the old format, B could be a person's. It stays down, so it's never a tap.
  strokes = [Stroke.press(left_shift, 0s), Stroke.press(b, 2ms), Stroke.release(left_shift, 4ms)]
    + scanner("OOT-123457\n", 6ms)
  events = run_with_change(strokes, 2, boots, Settings {})
  expect scans(events) == [(123457, :us)] and typed(events).is_empty()
}

test "a tag that a change cuts in two is all passed on" {
  // The third stroke makes a tap of the first letter, which fits only one of the two formats.
  strokes = scanner(each("SKI-73513537\n", "BOOT-123457\n"), 1s)
  count = each(3..strokes.size - 1)
  expect typed(run_with_change(strokes, count, boots, either_settings())) == strokes
}

test "a change doesn't make a tag of the tail of a burst" {
  // The old format holds the first of these, and passes on the second.
  head = scanner(each("SKI-", "SNOW"), 1s)
  strokes = head + scanner("BOOT-123457\n", 1s + 2ms * head.size)
  expect typed(run_with_change(strokes, head.size, boots, either_settings())) == strokes
}
