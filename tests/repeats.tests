// Keys that are held down until they repeat.

import ../keys { Key, right_shift }
import ../wedge { Event, Filter, Format, Settings, Stroke }
import ./helpers { either_settings, keypress, merged, run, scanner, scans, typed }

const zero: Key = 0x0a
const two: Key = 0x02

// A key that's pressed every 25ms from 0s.
fn held_key(key: Key, count: Size, up_at: Duration) -> List<Stroke> {
  List.filled_by(count, i => Stroke.press(key, 25ms * i)) + [Stroke.release(key, up_at)]
}

fn no_prefix(digits: Int, allow_typing: Bool = true) -> Settings {
  Settings { format: Format { prefix: "", digits }, allow_typing }
}

test "eight zeros from a held key aren't tag 0" {
  strokes = held_key(zero, 8, 180ms) + keypress(keys.enter, 200ms, 280ms)
  out = run(strokes, no_prefix(8, allow_typing: each(false, true)))
  expect scans(out).is_empty() and typed(out) == strokes and strokes.size == 11
}

test "without typing, a held key waits only until its first repeat" {
  strokes = held_key(zero, 8, 180ms) + keypress(keys.enter, 200ms, 280ms)
  var filter = Filter.new(no_prefix(8, allow_typing: false))
  expect filter.feed(strokes[0]).is_empty()
  expect filter.feed(strokes[1]) == [:typed(strokes[0]), :typed(strokes[1])]
  for stroke in strokes[2..] { expect filter.feed(stroke) == [:typed(stroke)] }
}

test "a key that's still held at a Tab isn't a tag" {
  strokes = merged(held_key(two, 13, 400ms), keypress(keys.tab, 320ms, 390ms))
  out = run(strokes, no_prefix(13, allow_typing: each(false, true)))
  expect scans(out).is_empty() and typed(out) == strokes
}

test "a scanner's equal digits aren't repeats" {
  (text, number) = each(("00000000", 0), ("4006381333931", 4006381333931))
  out = run(scanner("{text}\n"), no_prefix(text.size, allow_typing: each(false, true)))
  expect scans(out) == [(number, :us)] and typed(out).is_empty()
}

test "a scan that loses the release between two equal digits is passed on" {
  strokes = scanner("4006381333931\n").filter(stroke => stroke != Stroke.release(zero, 106ms))
  out = run(strokes, no_prefix(13, allow_typing: each(false, true)))
  expect scans(out).is_empty() and typed(out) == strokes and strokes.size == 27
}

test "a lost release makes no repeat if a Shift goes down before the next digit" {
  settings = either_settings()
  french = scanner("SKI-00000000\n", layout: :french)
    .filter(stroke => stroke != Stroke.release(zero, 132ms))
  out = run(french, settings)
  expect scans(out) == [(0, :french)] and typed(out).is_empty() and french.size == 47

  us = scanner("SKI-00000000\n").filter(stroke => stroke != Stroke.release(zero, 130ms))
  expect typed(run(us, settings)) == us and us.size == 31
}

test "a Shift's repeats wait for the set delay, and with typing the last could still start a scan" {
  var filter = Filter.new(either_settings())
  presses = List.filled_by(20, i => Stroke.press(right_shift, 25ms * i))
  for press in presses { expect filter.feed(press).is_empty() }
  expect filter.deadline() == 500ms

  (count, deadline) = if filter.settings.allow_typing { (19, some(505ms)) } else { (20, none) }
  expect filter.advance(500ms) == presses[..count].map(press => Event.typed(press))
  expect filter.held() == presses[count..] and filter.deadline() == deadline
}

test "a scan is still read while a person's key repeats" {
  key = held_key(zero, 9, 260ms)
  out = run(merged(key, scanner("73513537\n", 102ms)), no_prefix(8))
  expect scans(out) == [(73513537, :us)] and typed(out) == key
}

test "a scanner may press each key before it releases the last" {
  bytes: List<u8> = [
    0x42, 0x21, 0x27, 0xa1, 0x17, 0xa7, 0x97, 0xc2, 0x0b, 0x01, 0x8b, 0x02, 0x81, 0x03,
    0x82, 0x04, 0x83, 0x02, 0x84, 0x07, 0x82, 0x06, 0x87, 0x01, 0x86, 0x81, 0x41, 0xc1,
  ]
  strokes = List.filled_by(bytes.size, i => Stroke { byte: bytes[i], at: 100ms + 2ms * i })
  out = run(strokes, either_settings())
  expect scans(out) == [(12342761, :us)] and typed(out).is_empty()
}

test "a change of format doesn't make a tag of repeats that are held" {
  // The first 0 is a tap that could start a tag, so the next two wait behind it.
  strokes = keypress(zero, 0s, 2ms)
    + [Stroke.press(zero, 4ms), Stroke.press(zero, 6ms), Stroke.press(keys.enter, 8ms)]
  var filter = Filter.new(no_prefix(8)), events = List<Event>()
  for stroke in strokes[..4] { expect filter.feed(stroke).is_empty() }
  events.extend(filter.set_format(Format { prefix: "", digits: 3 }))
  events.extend(filter.feed(strokes[4]))
  expect events == strokes.map(stroke => Event.typed(stroke))
}
