// Finds the repeats of a key that's held down. A scanner releases a key before it presses the same
// one again, so a burst that has a repeat isn't a scan as a whole.

import ./bursts { has_repeat, is_repeat }
import ./keys { Stroke }

pub fn ends_with_repeat(burst: [Stroke]) -> Bool {
  claim result == (burst.last() is some(last) and is_repeat(last, burst[..burst.size - 1]))

  press = burst.last() else return false
  if not press.is_press() or press.is_shift() { return false }
  before = burst[..burst.size - 1]
  for stroke in reverse before {
    if stroke.is_press() or stroke.key() == press.key() { return stroke.byte == press.byte }
  }

  false
}

pub fn contains_repeat(burst: [Stroke]) -> Bool {
  claim result == has_repeat(burst)

  for i in reverse 0..burst.size {
    if ends_with_repeat(burst[..i + 1]) { return true }
  }

  false
}
