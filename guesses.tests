import ./layouts { Layout }
import ./tags { Format }
import ./tests/helpers { merged, scanner }

const a: Key = 0x20
const s: Key = 0x21
const k: Key = 0x27

// Returns the deadline as of the last stroke.
fn deadline(strokes: [Stroke], settings: Settings = Settings {}) -> Duration? {
  in_order = strokes.sorted_by(stroke => stroke.at)
  deadline_of_taps(in_order, in_order[in_order.size - 1].at, settings)
}

test "a wrong key is left out until it turns out to be a tap" {
  strokes = scanner("sk", 0s) + [Stroke.press(a, 10ms)]
  expect deadline(strokes) == 34ms
  expect deadline(strokes + [Stroke.release(a, 12ms)]) is none
}

test "the first stroke has to be the scan's own" {
  expect deadline([Stroke.press(a, 0s)] + scanner("sk", 2ms)) is none
  expect deadline([Stroke.press(s, 0s)] + scanner("sk", 2ms)) is none
  expect deadline([Stroke.release(a, 0s)] + scanner("sk", 2ms)) is none
}

test "a key that the prefix needs has to come up within its own gap" {
  // I is tapped after S and K have gone down, so both of those have to be taps.
  strokes = [Stroke.press(s, 0s), Stroke.press(k, 5ms)] + scanner("i", 10ms)
  expect deadline(strokes) == 30ms
  expect deadline(strokes + [Stroke.release(s, 20ms)]) == 35ms
}

test "a digit that's still down is left out if it would spoil the check digit" {
  // The 9 goes down before the tag's last digit, which goes down at 44ms.
  expect deadline(scanner("ski-12345670", 0s) + [Stroke.press(0x09, 43ms)]) == 74ms
}

test "a Shift that's still down may be either's" {
  // Only the French layout needs it for the digit, and the US one can't have it.
  (layout, hyphen) = each((Layout.us, "-"), (Layout.french, "6"))
  strokes = scanner("ski{hyphen}", 0s) + [Stroke.press(right_shift, 15ms)] + scanner("1", 16ms)
  expect deadline(strokes, Settings { layouts: [layout] }) == 46ms
}

test "a person's press doesn't join two bursts" {
  before = scanner("s", 0s) + [Stroke.press(a, 20ms)]
  expect deadline(before + scanner("k", 27ms)) == 57ms
  expect deadline(before + scanner("k", 30ms)) is none
}

test "at its Enter, a tag is read without the keys that are still down" {
  settings = Settings { format: Format { prefix: "", digits: 2 } }
  persons = [Stroke.press(0x09, 1ms), Stroke.press(left_shift, 3ms)]
  strokes = merged(scanner("17\n", 0s)[..5], persons)
  expect read_taps(strokes, settings) is some(reading)
    and reading.progress.is_complete
    and reading.progress.number == 17
}
