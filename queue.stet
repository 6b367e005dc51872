// The filter's fixed buffers, which turn held strokes into events in their original order.

import ./bursts { is_ending }
import ./events {
  Event, Keyboard, Scan, agrees_on, is_down_in_open_scan, keeps_shifts_true,
  misses_only_scanners_shifts, scan_end_in, types_every_press, types_with_true_shifts,
}
import ./keys { Stroke, left_shift, right_shift }
import ./layouts { Layout }
import ./tags { Number }
import ./taps { owner }

// The longest tag takes 108 strokes if each character has a Shift of its own. The rest is room for
// a typist's strokes during it.
pub const capacity = 128

// The held strokes, and the events of the current call. A call can pass on a full buffer and then
// its own stroke, so there's room for one more event than that.
pub type Queue {
  strokes: [Stroke; capacity],
  stroke_count: Size,
  outbox: [Event; capacity + 1],
  event_count: Size,
  keyboard: Keyboard,
} where stroke_count <= capacity and event_count + stroke_count <= capacity + 1

// Which presses are a scan's: none, all but a Shift that's left down, or just the taps, whose keys
// come up within this gap.
pub type Share = nothing | burst | taps_within(Duration)

pub fn Queue.new() -> Queue {
  unused = Stroke { byte: 0, at: 0s }
  Queue {
    strokes: [unused; capacity],
    stroke_count: 0,
    outbox: [:typed(unused); capacity + 1],
    event_count: 0,
    keyboard: Keyboard.new(),
  }
}

pub fn Queue.held(self) -> [Stroke] { @strokes[..@stroke_count] }

pub fn Queue.events(self) -> edit [Event] { @outbox[..@event_count] }

pub fn Queue.is_full(self) -> Bool { @stroke_count == capacity }

pub fn Queue.forget_events(edit self) { @event_count = 0 }

pub fn Queue.hold(edit self, stroke: Stroke) {
  require @stroke_count < capacity, @event_count + @stroke_count <= capacity

  @strokes[@stroke_count] = stroke
  @stroke_count += 1
}

// Passes on the oldest `count` strokes.
pub fn Queue.pass_on(edit self, count: Size) {
  require count <= @stroke_count

  claim @has_passed_on(old self) and @held() == (old @held())[count..]

  @send(count, :nothing)
}

// Makes a scan of the held strokes, the last of which is its Enter or Tab.
pub fn Queue.swallow(edit self, number: Number, layout: Layout, share: Share) {
  require @stroke_count > 0
  proved require is_ending(@strokes[@stroke_count - 1])

  @stroke_count -= 1
  enter = @strokes[@stroke_count]
  @send(@stroke_count, share)
  @outbox[@event_count] = @keyboard.end_scan(Scan { number, layout, enter })
  @event_count += 1
}

// Passes on the held strokes apart from the last, which is an Enter. It's swallowed, as the tail of
// a scan that has been reported already.
pub fn Queue.swallow_extra_enter(edit self) {
  require @stroke_count > 0

  claim @continues(old self) and @held().is_empty()
  claim if (old @held()).last() is some(last) and last.byte == 0x41 {
    @events().last() == :swallowed(last) and scan_end_in(@sent()) is none
  }

  claim if types_every_press(old @events()) { types_every_press(@events()[..@events().size - 1]) }

  @send(@stroke_count - 1, :nothing)
  @send(1, :burst)
}

fn Queue.send(edit self, count: Size, share: Share) {
  require count <= @stroke_count

  spec start = old @event_count
  spec held = (old @held())[..count]
  spec had_true_shifts = keeps_shifts_true(old @sent())
  spec hides_no_shift =
    had_true_shifts and types_with_true_shifts(old @sent()) and share is not :taps_within(_)

  claim @held() == (old @held())[count..] and @event_count == start + count
  claim every i in 0..start { @outbox[i] == (old @outbox)[i] }
  claim every i in start..@event_count {
    @outbox[i].is_for(held[i - start], share.has(held, i - start))
  }

  claim @keyboard.sent == old @keyboard.sent + @outbox[start..@event_count]
  claim if had_true_shifts { keeps_shifts_true(@sent()) }

  claim if hides_no_shift { types_with_true_shifts(@sent()) }
  claim scan_end_in(@sent()) == scan_end_after(scan_end_in(old @sent()), held)

  for i in 0..count {
    // Only a scan hides a Shift, and only until a later stroke of that key.
    invariant if had_true_shifts { misses_only_scanners_shifts(@sent()) }
    invariant every shift in [left_shift, right_shift] {
      if had_true_shifts and not agrees_on(@sent(), shift) {
        share is not :nothing
          and is_down_in_open_scan(@sent(), shift)
          and any j in i..count { held[j].key() == shift }
      }
    }

    invariant scan_end_in(@sent()) == scan_end_after(scan_end_in(old @sent()), held[..i])

    @outbox[@event_count + i] = @keyboard.route(@strokes[i], share.has(@strokes[..count], i))
  }

  @stroke_count -= count
  @event_count += count
  if @stroke_count > 0 { @strokes.copy_items(from: count, to: 0, n: @stroke_count) }
}

// Whether a press at `at` is the scan's.
fn Share.has(self, strokes: [Stroke], at: Size) -> Bool {
  require at < strokes.size

  match self {
    :nothing => false
    :burst => not leaves_shift_down(strokes, at)
    :taps_within(max_gap) => owner(strokes[at], strokes[at + 1..], max_gap) is :scanner
  }
}

// Whether the stroke at `at` presses a Shift, and is that key's last. A typist may be holding it
// for the keys that they type next, so a scan doesn't take it.
fn leaves_shift_down(strokes: [Stroke], at: Size) -> Bool {
  require at < strokes.size

  stroke = strokes[at]
  stroke.is_shift()
    and stroke.is_press()
    and strokes[at + 1..].all(later => later.key() != stroke.key())
}

// Releases leave a scan open to one more Enter, and any press closes it.
spec fn scan_end_after(end: Duration?, strokes: [Stroke]) -> Duration? {
  if any stroke in strokes { stroke.is_press() } { none } else { end }
}

// Every event so far, including those of earlier calls.
pub spec fn Queue.sent(self) -> [Event] { @keyboard.sent }

// This is `held`, for a `proved require`. One that called `held` itself would stop a caller's
// release, as the top of wedge.stet says.
pub spec fn Queue.held_for_proofs(self) -> [Stroke] { @strokes[..@stroke_count] }

// Whether one more stroke can be held.
pub spec fn Queue.has_room(self) -> Bool {
  @stroke_count < capacity and @event_count + @stroke_count <= capacity
}

// Whether all that has happened since `before` is that its oldest held strokes became events.
pub spec fn Queue.continues(self, before: Queue) -> Bool {
  first = before.events().size
  count = @events().size - first
  0 <= count <= before.held().size
    and @events()[..first] == before.events()
    and (every i in first..@events().size { @events()[i].stroke() == before.held()[i - first] })
    and @held() == before.held()[count..]
    and @sent() == before.sent() + @events()[first..]
}

// The same, and no press was swallowed.
pub spec fn Queue.has_passed_on(self, before: Queue) -> Bool {
  count = @events().size - before.events().size
  @continues(before)
    and (if types_every_press(before.events()) { types_every_press(@events()) })
    and (if keeps_shifts_true(before.sent()) {
      keeps_shifts_true(@sent())
        and if types_with_true_shifts(before.sent()) { types_with_true_shifts(@sent()) }
    })
    and scan_end_in(@sent()) == scan_end_after(scan_end_in(before.sent()), before.held()[..count])
}
