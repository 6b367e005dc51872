// What the filter says about each keystroke, and which releases belong to a scan.

import ./bursts { is_ending }
import ./keys { Key, Stroke, key_count, left_shift, right_shift }
import ./layouts { Layout }
import ./tags { Number }

// `layout` is the first of the filter's layouts on which the burst is a tag. `enter` is the press
// that ended it, which is of Enter or Tab.
pub data Scan { number: Number, layout: Layout, enter: Stroke }

// Each stroke comes out as exactly one event. The key that ends a tag is its `scan` event. The
// scan's other strokes are `swallowed`, which includes an extra Enter straight after it, but not a
// person's press or a Shift that's still down at its end. Only `typed` strokes are for the
// application.
pub type Event = typed(Stroke) | swallowed(Stroke) | scan(Scan)

pub fn Event.stroke(self) -> Stroke {
  match self {
    :typed(stroke) | :swallowed(stroke) => stroke
    :scan(scan) => scan.enter
  }
}

// A key is `typed` while the application believes that it's down, and `scanned` while it's down
// only because of a scan.
type KeyState = up | typed | scanned

// Remembers whose press each key is down for, so that its release can go the same way. A release
// needn't be near its press: a typist's can land inside a scan, and a scanner's comes after it.
pub type Keyboard { states: [KeyState; key_count], pub readonly sent: ProofOnly<List<Event>> }
  claim swallows_only_scanners_releases(@sent)
  claim swallows_all_scanners_releases(@sent)
  claim every key: Key {
    (@states[key] is :typed) == is_down_for_application(@sent, key)
      and (@states[key] is :scanned)
        == (is_down_for_scan(@sent, key) and not is_down_for_application(@sent, key))
      and (@states[key] is not :up) == is_down_on_keyboard(@sent, key)
  }

pub fn Keyboard.new() -> Keyboard { Keyboard { states: [:up; key_count], sent: proof_only([]) } }

// Returns the event for the next stroke in the stream. `is_in_scan` decides a press, and a release
// follows its press.
pub fn Keyboard.route(edit self, stroke: Stroke, is_in_scan: Bool) -> Event {
  claim result.is_for(stroke, is_in_scan)
  claim @sent == old @sent + [result]

  edit state = @states[stroke.key()]
  event: Event = if not stroke.is_press() {
    if replace(edit state, :up) is :scanned { :swallowed(stroke) } else { :typed(stroke) }
  } else if is_in_scan {
    state = state.after_scanned_press()
    :swallowed(stroke)
  } else {
    state = :typed
    :typed(stroke)
  }

  @sent = proof_only(@sent + [event])
  event
}

// Returns the event for a scan's ending key, which is the next stroke in the stream.
pub fn Keyboard.end_scan(edit self, scan: Scan) -> Event {
  proved require is_ending(scan.enter)

  claim result == :scan(scan) and @sent == old @sent + [result]

  edit state = @states[scan.enter.key()]
  state = state.after_scanned_press()
  @sent = proof_only(@sent + [:scan(scan)])
  :scan(scan)
}

// If a typist has this key down too, the application still needs to see it come up.
fn KeyState.after_scanned_press(self) -> KeyState {
  if self is :typed { :typed } else { :scanned }
}

// The claims are written in terms of these definitions, which are never compiled.

// Whether the events are for the first of the strokes, one each and in order, and the rest are
// held.
pub spec fn comes_out_in_order(strokes: [Stroke], out: [Event], held: [Stroke]) -> Bool {
  out.size + held.size == strokes.size
    and (every i, event in out { event.stroke() == strokes[i] })
    and every i, stroke in held { stroke == strokes[out.size + i] }
}

// A release may go either way, since it follows its press.
pub spec fn types_every_press(out: [Event]) -> Bool {
  every event in out {
    event is :typed(_) or (event is :swallowed(stroke) and not stroke.is_press())
  }
}

// A release is swallowed only if it follows a scan's press, and leaves no key stuck down.
pub spec fn swallows_only_scanners_releases(sent: [Event]) -> Bool {
  last = sent.last() else return true
  before = sent[..sent.size - 1]
  swallows_only_scanners_releases(before)
    and if last is :swallowed(stroke) and not stroke.is_press() {
      is_down_for_scan(before, stroke.key()) and not is_down_for_application(before, stroke.key())
    }
}

// The release of a scan's key is passed on only if the application has that key down too.
pub spec fn swallows_all_scanners_releases(sent: [Event]) -> Bool {
  last = sent.last() else return true
  before = sent[..sent.size - 1]
  swallows_all_scanners_releases(before)
    and if last is :typed(stroke)
        and not stroke.is_press()
        and is_down_for_scan(before, stroke.key()) {
          is_down_for_application(before, stroke.key())
        }
}

// Each key that's typed finds the application's Shifts as they were on the keyboard.
pub spec fn types_with_true_shifts(sent: [Event]) -> Bool {
  last = sent.last() else return true
  before = sent[..sent.size - 1]
  types_with_true_shifts(before)
    and if last is :typed(stroke) and stroke.is_press() and not stroke.is_shift() {
      has_true_shifts(before)
    }
}

// The same, except that a key which is typed during a scan doesn't find the scanner's Shift.
pub spec fn misses_only_scanners_shifts(sent: [Event]) -> Bool {
  last = sent.last() else return true
  before = sent[..sent.size - 1]
  misses_only_scanners_shifts(before)
    and if last is :typed(stroke) and stroke.is_press() and not stroke.is_shift() {
      (agrees_on(before, left_shift) or is_down_in_open_scan(before, left_shift))
        and (agrees_on(before, right_shift) or is_down_in_open_scan(before, right_shift))
    }
}

// No typed key has missed a Shift other than the scanner's, and the application now has just the
// Shifts that are down.
pub spec fn keeps_shifts_true(sent: [Event]) -> Bool {
  misses_only_scanners_shifts(sent) and has_true_shifts(sent)
}

// Whether the key's last stroke was a swallowed press, of a scan whose ending is still to come.
pub spec fn is_down_in_open_scan(sent: [Event], key: Key) -> Bool {
  last = sent.last() else return false
  if last is :scan(_) { return false }
  if last.stroke().key() != key { return is_down_in_open_scan(sent[..sent.size - 1], key) }
  last is :swallowed(stroke) and stroke.is_press()
}

spec fn has_true_shifts(sent: [Event]) -> Bool {
  agrees_on(sent, left_shift) and agrees_on(sent, right_shift)
}

// Whether the application has the key down just if the keyboard does.
pub spec fn agrees_on(sent: [Event], key: Key) -> Bool {
  is_down_for_application(sent, key) == is_down_on_keyboard(sent, key)
}

// Whether the key's last stroke was a press, whoever made it and wherever it went.
spec fn is_down_on_keyboard(sent: [Event], key: Key) -> Bool {
  last = sent.last() else return false
  if last.stroke().key() == key { return last.stroke().is_press() }
  is_down_on_keyboard(sent[..sent.size - 1], key)
}

// Whether the last that the application saw of the key was a press.
spec fn is_down_for_application(sent: [Event], key: Key) -> Bool {
  last = sent.last() else return false
  if last is :typed(stroke) and stroke.key() == key { return stroke.is_press() }
  is_down_for_application(sent[..sent.size - 1], key)
}

// Whether the key's last stroke was a press in a scan.
spec fn is_down_for_scan(sent: [Event], key: Key) -> Bool {
  last = sent.last() else return false
  if last.stroke().key() != key { return is_down_for_scan(sent[..sent.size - 1], key) }
  last is :scan(_) or (last is :swallowed(stroke) and stroke.is_press())
}

// If the last press ended a scan, returns when that was.
pub spec fn scan_end_in(sent: [Event]) -> Duration? {
  last = try sent.last()
  if last is :scan(scan) { return scan.enter.at }
  if last.stroke().is_press() { none } else { scan_end_in(sent[..sent.size - 1]) }
}

// Whether this is the stroke's event, and a press is swallowed just if it's in a scan.
internal spec fn Event.is_for(self, stroke: Stroke, is_in_scan: Bool) -> Bool {
  if stroke.is_press() {
    self == if is_in_scan { :swallowed(stroke) } else { :typed(stroke) }
  } else {
    self == :swallowed(stroke) or self == :typed(stroke)
  }
}
