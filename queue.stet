// The filter's fixed buffers, which turn held strokes into events in their original order.

import ./events { Event, Keyboard, Scan }
import ./keys { Stroke }
import ./layouts { Layout }
import ./tags { Number }

// The longest tag takes 108 strokes if each character has a Shift of its own. The rest is room for
// a typist's keys to come up during it.
pub const capacity = 128

// The held strokes, and the events of the current call. A call can pass on a full buffer and then
// its own stroke, so there's room for one more event than that.
pub type Queue {
  strokes: [Stroke; capacity],
  stroke_count: Size,
  outbox: [Event; capacity + 1],
  event_count: Size,
  keyboard: Keyboard,
} where stroke_count <= capacity and event_count + stroke_count <= capacity + 1

pub fn Queue.new() -> Queue {
  unused = Stroke { byte: 0, at: 0s }
  Queue {
    strokes: [unused; capacity],
    stroke_count: 0,
    outbox: [:typed(unused); capacity + 1],
    event_count: 0,
    keyboard: Keyboard.new(),
  }
}

pub fn Queue.held(self) -> [Stroke] { @strokes[..@stroke_count] }

pub fn Queue.events(self) -> edit [Event] { @outbox[..@event_count] }

pub fn Queue.is_full(self) -> Bool { @stroke_count == capacity }

pub fn Queue.forget_events(edit self) { @event_count = 0 }

pub fn Queue.hold(edit self, stroke: Stroke) {
  require @stroke_count < capacity, @event_count + @stroke_count <= capacity

  @strokes[@stroke_count] = stroke
  @stroke_count += 1
}

pub fn Queue.pass_on(edit self) { @empty(is_scan: false) }

// Makes a scan of the held strokes, the last of which is its Enter.
pub fn Queue.swallow(edit self, number: Number, layout: Layout) {
  require @stroke_count > 0

  @stroke_count -= 1
  enter = @strokes[@stroke_count]
  @empty(is_scan: true)
  @outbox[@event_count] = @keyboard.end_scan(Scan { number, layout, enter })
  @event_count += 1
}

fn Queue.empty(edit self, is_scan: Bool) {
  spec start = old @event_count

  claim @stroke_count == 0 and @event_count == start + old @stroke_count
  claim every i in 0..start { @outbox[i] == (old @outbox)[i] }
  claim every i in start..@event_count { @outbox[i].is_for((old @strokes)[i - start], is_scan) }
  claim @keyboard.sent == old @keyboard.sent + @outbox[start..@event_count]

  count = replace(edit @stroke_count, 0)
  for i in 0..count {
    @outbox[@event_count + i] = @keyboard.route(@strokes[i], is_scan)
  }

  @event_count += count
}

// Every event so far, including those of earlier calls.
pub spec fn Queue.sent(self) -> [Event] { @keyboard.sent }
