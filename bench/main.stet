// Times the filter on ten million strokes of each of several kinds.

import ../playback
import ../wedge { Filter, Layout, Stroke }

const stroke_count = 10_000_000

fn time(name: Str, text: Str, layout: Layout, step: Duration, typing: Str = "") {
  played = playback.strokes(text, layout, 0s, step) + playback.strokes(typing, :us, 11ms, 80ms)
  strokes = played.sorted_by(stroke => stroke.at)
  rounds = stroke_count / strokes.size
  var filter = Filter.new(), typed = 0, scans = 0
  start = Clock.monotonic()
  for round in 0..rounds {
    offset = 1m * round
    for stroke in strokes {
      for event in filter.feed(Stroke { byte: stroke.byte, at: stroke.at + offset }) {
        typed += Int(event is :typed(_))
        scans += Int(event is :scan(_))
      }
    }
  }

  each_ns = (Clock.monotonic() - start).float_seconds() * 1e9 / F64(rounds * strokes.size)
  Console.print("{name}: {each_ns.to_fixed(1)} ns a stroke, {typed} typed, {scans} scans")
}

fn main() {
  time("typing", "Astrid Lind rents two pairs of skis\n", :us, 70ms)
  time("scans on the first layout", "SKI-73513537\n", :us, 2ms)
  time("scans on a later layout", "SKI-73513537\n", :czech, 2ms)
  time("wrong check digits", "SKI-73513538\n", :us, 2ms)
  time("scans that are typed over", "SKI-73513537\n", :us, 2ms, typing: "a")
}
