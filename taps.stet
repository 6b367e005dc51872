// Tells a scanner's presses from a person's. A scanner taps its keys, and a person's stay down
// longer.

import ./keys { Key, Stroke, enter, key_count, tab }

// A press is `undecided` while its key is still down, and no Enter or Tab has come since.
pub type Owner = scanner | person | undecided

// Returns whose press this is, given the strokes that have come after it. It's a tap, and so the
// scanner's, if its key's next stroke is a release that comes before the next Enter or Tab, and
// within `max_gap`. For a Shift, the time doesn't matter.
pub fn owner(press: Stroke, later: [Stroke], max_gap: Duration) -> Owner {
  for stroke in later {
    if ends_burst(stroke) { return :person }
    if stroke.key() != press.key() { continue }
    is_tap = not stroke.is_press() and (press.is_shift() or stroke.at < press.at + max_gap)
    return if is_tap { :scanner } else { :person }
  }

  :undecided
}

pub fn ends_burst(stroke: Stroke) -> Bool { stroke.byte == enter or stroke.byte == tab }

// Remembers the taps among the strokes of a burst that have been passed on, since a tag that comes
// straight after a tap is only the tail of something longer.
pub type PassedOn {
  pub readonly max_gap: Duration,
  // When the latest tap went down.
  pub readonly last_tap: Duration?,
  // The keys that are still down, and so may yet be taps.
  is_down: [Bool; key_count],
  pressed_at: [Duration; key_count],
}

pub fn PassedOn.new(max_gap: Duration) -> PassedOn {
  PassedOn { max_gap, last_tap: none, is_down: [false; key_count], pressed_at: [0s; key_count] }
}

pub fn PassedOn.start_burst(edit self) {
  @last_tap = none
  @is_down = [false; key_count]
}

pub fn PassedOn.add(edit self, stroke: Stroke) {
  if @tap_released_by(stroke.key(), [stroke]) is some(at) { @last_tap = max(at, @last_tap else at) }
  @is_down[stroke.key()] = stroke.is_press()
  @pressed_at[stroke.key()] = stroke.at
}

// Whether a tap was passed on less than `max_gap` before `at`. `held` is the rest of the burst,
// which may have its release.
pub fn PassedOn.has_tap_near(self, at: Duration, held: [Stroke]) -> Bool {
  (@last_tap is some(tap) and at < tap + @max_gap)
    or held.any(stroke => @tap_released_by(stroke.key(), held) is some(tap) and at < tap + @max_gap)
}

// If this key is down, and the later strokes make that a tap, returns when it went down.
fn PassedOn.tap_released_by(self, key: Key, later: [Stroke]) -> Duration? {
  if not @is_down[key] { return none }
  press = Stroke.press(key, @pressed_at[key])
  if owner(press, later, @max_gap) is :scanner { press.at } else { none }
}
