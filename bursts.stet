// What a burst is: where it ends, and whether a key that's held down repeats in it.

import ./keys { Stroke, enter, tab }

pub fn ends_burst(stroke: Stroke) -> Bool { stroke.byte == enter or stroke.byte == tab }

// A scanner releases a key before it presses the same one again, so a burst that has a repeat isn't
// a scan as a whole.
pub fn ends_with_repeat(burst: [Stroke]) -> Bool {
  claim result == (burst.last() is some(last) and is_repeat(last, burst[..burst.size - 1]))

  press = burst.last() else return false
  if not press.is_press() or press.is_shift() { return false }
  before = burst[..burst.size - 1]
  for stroke in reverse before {
    if stroke.is_press() or stroke.key() == press.key() { return stroke.byte == press.byte }
  }

  false
}

pub fn contains_repeat(burst: [Stroke]) -> Bool {
  claim result == has_repeat(burst)

  for i in reverse 0..burst.size {
    if ends_with_repeat(burst[..i + 1]) { return true }
  }

  false
}

// The claims are written in terms of these definitions, which are never compiled.

// Returns the burst that's under way after one more stroke. A release can't start one.
pub spec fn burst_with(burst: [Stroke], stroke: Stroke, max_gap: Duration) -> [Stroke] {
  if goes_on(burst, stroke.at, max_gap) { return burst + [stroke] }
  if stroke.is_press() { [stroke] } else { [] }
}

// Whether a stroke at this time would belong to the burst.
pub spec fn goes_on(burst: [Stroke], at: Duration, max_gap: Duration) -> Bool {
  not has_ended(burst) and last_press_in(burst) is some(last) and last <= at < last + max_gap
}

pub spec fn has_ended(burst: [Stroke]) -> Bool { burst.last() is some(last) and is_ending(last) }

pub spec fn ends_only_once(burst: [Stroke]) -> Bool {
  every i in 0..burst.size - 1 { not is_ending(burst[i]) }
}

// Whether the stroke presses Enter or Tab.
pub spec fn is_ending(stroke: Stroke) -> Bool { stroke.byte is 0x41 | 0x44 }

pub spec fn last_press_in(strokes: [Stroke]) -> Duration? {
  last = try strokes.last()
  if last.is_press() { last.at } else { last_press_in(strokes[..strokes.size - 1]) }
}

pub spec fn has_repeat(burst: [Stroke]) -> Bool {
  last = burst.last() else return false
  has_repeat(burst[..burst.size - 1]) or is_repeat(last, burst[..burst.size - 1])
}

// Whether the stroke presses a key other than Shift, when the last press before it was of the same
// key, and that hasn't come up since.
pub spec fn is_repeat(stroke: Stroke, before: [Stroke]) -> Bool {
  last = before.last() else return false
  if not stroke.is_press() or stroke.is_shift() { return false }
  if last.is_press() { return last.key() == stroke.key() }
  last.key() != stroke.key() and is_repeat(stroke, before[..before.size - 1])
}
