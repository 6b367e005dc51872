// What the filter says about each keystroke, and which releases belong to a scan.

import ./keys { Stroke, key_count }
import ./layouts { Layout }
import ./tags { Number }

// `layout` is the first of the filter's layouts on which the burst is a tag.
pub data Scan { number: Number, layout: Layout, enter: Stroke }

// Each stroke comes out as exactly one event. A scan's Enter is its `scan` event, and its other
// strokes are `swallowed`. Only `typed` strokes are for the application.
pub type Event = typed(Stroke) | swallowed(Stroke) | scan(Scan)

pub fn Event.stroke(self) -> Stroke {
  match self {
    :typed(stroke) | :swallowed(stroke) => stroke
    :scan(scan) => scan.enter
  }
}

// A key is `typed` while the application believes that it's down, and `scanned` while it's down
// only because of a scan.
type KeyState = up | typed | scanned

// Remembers whose press each key is down for, so that its release can go the same way. A release
// needn't be near its press: a typist's can land inside a scan, and a scanner's comes after it.
pub type Keyboard { states: [KeyState; key_count] }

pub fn Keyboard.new() -> Keyboard { Keyboard { states: [:up; key_count] } }

// Returns the event for the next stroke in the stream. `is_in_scan` decides a press, and a release
// follows its press.
pub fn Keyboard.route(edit self, stroke: Stroke, is_in_scan: Bool) -> Event {
  claim result.is_for(stroke, is_in_scan)

  edit state = @states[stroke.key()]
  if not stroke.is_press() {
    if replace(edit state, :up) is :scanned { :swallowed(stroke) } else { :typed(stroke) }
  } else if is_in_scan {
    // If a typist has this key down too, the application still needs to see it come up.
    if state is :up { state = :scanned }
    :swallowed(stroke)
  } else {
    state = :typed
    :typed(stroke)
  }
}

// Whether this is the stroke's event, and a press is swallowed just if it's in a scan.
internal spec fn Event.is_for(self, stroke: Stroke, is_in_scan: Bool) -> Bool {
  if stroke.is_press() {
    self == if is_in_scan { :swallowed(stroke) } else { :typed(stroke) }
  } else {
    self == :swallowed(stroke) or self == :typed(stroke)
  }
}
