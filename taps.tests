import ./keys { enter, left_shift, right_shift, tab }

const a: Key = 0x20
const s: Key = 0x21

test "a press is a tap if its key comes up within a gap" {
  (up_at, expected) = each((30ms - 1us, Owner.scanner), (30ms, Owner.person))
  later = [Stroke.press(s, 1ms), Stroke.release(s, 2ms), Stroke.release(a, up_at)]
  expect owner(Stroke.press(a, 0s), later, 30ms) == expected
  expect owner(Stroke.press(a, 0s), later[..2], 30ms) == :undecided
}

test "a Shift may take any time to come up" {
  shift: Key = each(left_shift, right_shift)
  expect owner(Stroke.press(shift, 0s), [Stroke.release(shift, 1h)], 30ms) == :scanner
}

test "a press is a person's if it repeats, or is still down at an Enter or a Tab" {
  key: Key = each(a, left_shift)
  later = [Stroke.press(each(key, enter, tab), 1ms), Stroke.release(key, 2ms)]
  expect owner(Stroke.press(key, 0s), later, 30ms) == :person
}

test "a tap that was passed on is remembered for a gap, wherever its release is" {
  var passed = PassedOn.new(30ms)
  release = Stroke.release(a, 5ms)
  passed.add(Stroke.press(a, 0s))
  expect not passed.has_tap_near(10ms, [])
  expect passed.has_tap_near(29ms, [release]) and not passed.has_tap_near(30ms, [release])

  passed.add(release)
  expect passed.has_tap_near(29ms, []) and not passed.has_tap_near(30ms, [])
}

test "the latest tap is the last to go down, and not the last to come up" {
  var passed = PassedOn.new(30ms)
  passed.add(Stroke.press(left_shift, 0s))
  passed.add(Stroke.press(a, 10ms))
  passed.add(Stroke.release(a, 12ms))
  passed.add(Stroke.release(left_shift, 14ms))
  expect passed.last_tap == 10ms
}

test "a new burst forgets the taps and the keys that were down" {
  var passed = PassedOn.new(30ms)
  for stroke in [Stroke.press(a, 0s), Stroke.press(s, 1ms), Stroke.release(s, 2ms)] {
    passed.add(stroke)
  }

  passed.start_burst()
  expect not passed.has_tap_near(3ms, [Stroke.release(a, 4ms)])
}
