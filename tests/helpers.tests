// What the tests share: ways to make a stream, to run a filter on it, and to read what came out.

import ../keys { Key }
import ../playback
import ../wedge { Event, Filter, Layout, Settings, Stroke }

// A scanner that sends a stroke every 2ms.
pub fn scanner(text: Str, start: Duration = 100ms, layout: Layout = :us) -> List<Stroke> {
  playback.strokes(text, layout, start, 2ms)
}

pub fn keypress(key: Key, down_at: Duration, up_at: Duration) -> List<Stroke> {
  [Stroke.press(key, down_at), Stroke.release(key, up_at)]
}

pub fn merged(one: [Stroke], other: [Stroke]) -> List<Stroke> {
  (one + other).sorted_by(stroke => stroke.at)
}

// An event, and the time of the call that returned it.
pub data Output { event: Event, at: Duration }

// Feeds the strokes as a driver would, with a timer for each deadline. No event may be late.
pub fn timed_events_of(edit filter: Filter, strokes: [Stroke]) -> List<Output> {
  var out = List<Output>()
  for i, stroke in strokes {
    for event in filter.feed(stroke) { out.push(Output { event, at: stroke.at }) }
    while filter.deadline() is some(deadline) {
      if strokes.get(i + 1) is some(next) and next.at < deadline { break }
      for event in filter.advance(deadline) { out.push(Output { event, at: deadline }) }
    }
  }

  for each in out {
    expect each.at - each.event.stroke().at <= filter.settings.max_hold
  }

  out
}

pub fn events_of(edit filter: Filter, strokes: [Stroke]) -> List<Event> {
  timed_events_of(edit filter, strokes).map(each => each.event)
}

// Returns a new filter's events for a whole stream. It checks that there's one for each stroke, and
// that a driver with no timer gets the same ones.
pub fn run(strokes: [Stroke], settings: Settings = Settings {}) -> List<Event> {
  var filter = Filter.new(settings)
  events = events_of(edit filter, strokes)
  expect events.map(event => event.stroke()) == strokes

  var untimed = Filter.new(settings), untimed_events = List<Event>()
  for stroke in strokes { untimed_events.extend(untimed.feed(stroke)) }
  untimed_events.extend(untimed.flush())
  expect untimed_events == events
  events
}

pub fn typed(events: [Event]) -> List<Stroke> {
  events.filter(event => event is :typed(_)).map(event => event.stroke())
}

pub fn scans(events: [Event]) -> List<(Int, Layout)> {
  events.filter_map(event => if event is :scan(scan) { (scan.number, scan.layout) } else { none })
}

// Inside a test, this runs the rest of it with `allow_typing` off, and then with it on.
pub fn either_settings() -> Settings { Settings { allow_typing: each(false, true) } }
