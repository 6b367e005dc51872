// Scans that a person types over.

import ../keys { Key, right_shift }
import ../wedge { Event, Filter, Format, Settings, Stroke }
import ./helpers { Output, keypress, merged, run, scanner, scans, timed_events_of, typed }

const a: Key = 0x20
const s: Key = 0x21
const j: Key = 0x26

// Its Enter goes down at 160ms.
fn the_scan() -> List<Stroke> { scanner("SKI-73513537\n") }

test "a key that's pressed during a scan comes out with it, in its place" {
  key = keypress(a, 131ms, 211ms)
  strokes = merged(the_scan(), key)
  out = run(strokes)
  expect scans(out) == [(73513537, :us)] and typed(out) == key
  expect out[15..18].map(event => event.stroke().at) == [130ms, 131ms, 132ms]

  var filter = Filter.new()
  timed = timed_events_of(edit filter, strokes)
  expect timed[16] == Output { event: :typed(key[0]), at: 160ms }
  expect timed[31].event is :scan(_) and timed[31].at == 160ms

  expect typed(run(strokes, Settings { allow_typing: false })) == strokes
}

test "a key that's pressed just before a scan is passed on as it's fed" {
  key = keypress(a, 90ms, 170ms)
  out = run(merged(the_scan(), key))
  expect scans(out) == [(73513537, :us)] and typed(out) == key
  var filter = Filter.new()
  expect filter.feed(key[0]) == [:typed(key[0])]
}

test "a key that's pressed just before a scan may be the tag's own first one" {
  key = keypress(s, 90ms, 170ms)
  out = run(merged(the_scan(), key))
  expect scans(out) == [(73513537, :us)]
  expect typed(out) == [key[0], Stroke.release(s, 104ms), key[1]]
}

test "a key that was passed on still spoils a scan if it turns out to be a tap" {
  key = keypress(a, 90ms, 119ms)
  strokes = merged(the_scan(), key)
  expect typed(run(strokes)) == strokes
}

test "a person's key doesn't take the scanner's Shift" {
  key = keypress(a, 103ms, 133ms)
  out = run(merged(the_scan(), key))
  expect scans(out) == [(73513537, :us)] and typed(out) == key
}

test "a key that comes up within a gap is a tap, which is never left out" {
  strokes = merged(the_scan(), keypress(a, 103ms, 132ms))
  expect typed(run(strokes)) == strokes
}

test "a person's Shift makes their capital, and doesn't affect the reading" {
  capital = merged(keypress(right_shift, 90ms, 250ms), keypress(a, 141ms, 221ms))
  out = run(merged(the_scan(), capital))
  expect scans(out) == [(73513537, :us)] and typed(out) == capital
}

test "what isn't a scan without the person's keys is all passed on" {
  (text, key) =
    each(("WATERSKI-12345670\n", j), ("SKI-73513538\n", j), ("SKI-73513537\n", keys.tab))
  strokes = merged(scanner(text), keypress(key, 141ms, 221ms))
  expect typed(run(strokes)) == strokes
}

test "a key waits behind one that could start a tag, until that has been down for a gap" {
  var filter = Filter.new()
  presses = [Stroke.press(s, 0s), Stroke.press(a, 10ms)]
  for stroke in presses { expect filter.feed(stroke).is_empty() }
  expect filter.deadline() == 30ms
  expect filter.advance(30ms) == [:typed(presses[0]), :typed(presses[1])]
  expect filter.deadline() is none
  for stroke in [Stroke.release(s, 80ms), Stroke.release(a, 90ms)] {
    expect filter.feed(stroke) == [:typed(stroke)]
  }
}

test "a repeating Shift is passed on in time, without spoiling a scan" {
  shift = List.filled_by(41, i => Stroke.press(right_shift, 25ms * i))
    + [Stroke.release(right_shift, 1010ms)]
  strokes = merged(scanner("SKI-73513537\n", 481ms), shift)
  out = run(strokes)
  expect scans(out) == [(73513537, :us)] and typed(out) == shift
  var filter = Filter.new()
  expect timed_events_of(edit filter, strokes)
    .all(each => each.at - each.event.stroke().at <= 500ms)
}

test "a person's press doesn't join a scan to the taps before it" {
  key = keypress(a, 80ms, 200ms)
  out = run(merged(scanner("x", 60ms) + the_scan(), key))
  expect scans(out) == [(73513537, :us)] and typed(out) == scanner("x", 60ms) + key
}

test "a person's press doesn't bridge a pause in a tag" {
  strokes = merged(scanner("SKI-") + scanner("73513537\n", 154ms), keypress(a, 140ms, 300ms))
  expect typed(run(strokes)) == strokes
}

test "a person's strokes count toward the buffer inside a scan, and not before it" {
  // The tag takes 31 strokes up to its Enter. A Shift's repeats are held, since they type nothing.
  count = each(97, 98)
  before = List.filled(120, Stroke.press(right_shift, 99ms))
  inside = List.filled(count, Stroke.press(a, 131ms))
  out = run(merged(the_scan(), before + inside))
  expect scans(out) == if count == 97 { [(73513537, :us)] } else { [] }
}

test "a flush spoils only a scan that has begun" {
  flushed_after = each(1, 3)
  var filter = Filter.new(), events = List<Event>()
  for i, stroke in merged(the_scan(), keypress(right_shift, 90ms, 200ms)) {
    if i == flushed_after { events.extend(filter.flush()) }
    events.extend(filter.feed(stroke))
  }

  expect events.any(event => event is :scan(_)) == (flushed_after == 1)
}

test "a person's keys may come during a scan, and before its extra Enter" {
  // The Tab goes down at 192ms, and the Enter at 196ms.
  persons = merged(keypress(j, 121ms, 201ms), keypress(keys.space, 195ms, 275ms))
  out = run(merged(scanner("SKI-12345670\t\n", layout: :french), persons))
  expect scans(out) == [(12345670, :french)] and typed(out) == persons
}

test "a tap before the extra Enter keeps it from being swallowed, and a person's press doesn't" {
  // A is passed on at once, and S and Shift are held.
  key: Key = each(a, s, right_shift)
  up_at = each(175ms, 300ms)
  allow_typing = each(false, true)
  (between, enter) = (keypress(key, 170ms, up_at), keypress(keys.enter, 180ms, 185ms))
  out = run(merged(the_scan() + enter, between), Settings { allow_typing })
  expect scans(out) == [(73513537, :us)]
  expect typed(out)
    == if allow_typing and up_at == 300ms { between } else { merged(between, enter) }
}

test "an Enter that ends a scan of its own isn't the extra one, even if no key was tapped" {
  settings = Settings { format: Format { prefix: "", digits: 2 } }
  presses = scanner("24\n", 112ms).filter(stroke => stroke.is_press())
  out = run(scanner("17\n") + presses, settings)
  expect scans(out) == [(17, :us), (24, :us)] and typed(out).is_empty()
}

test "a Shift that comes up before the ending key is a tap, whoever pressed it" {
  // The scan's hyphen goes down at 124ms, and can't have a Shift.
  capital = merged(keypress(right_shift, 90ms, each(110ms, 150ms)), keypress(a, 95ms, 200ms))
  strokes = merged(the_scan(), capital)
  expected = if capital[2].at == 110ms { keypress(a, 95ms, 200ms) } else { strokes }
  expect typed(run(strokes)) == expected
}

test "a scanner's key that stays down is taken for a person's" {
  stuck = keypress(0x09, 159ms, 161ms)
  out = run(merged(the_scan(), stuck))
  expect scans(out) == [(73513537, :us)] and typed(out) == stuck
}
