// A rental counter whose computer expects a US keyboard, and whose scanner is set to French. It
// shows what reaches the customer's name field, without the filter and with it.

import ../keys { left_shift }
import ../playback
import ../wedge { Event, Filter, Layout, Stroke }

type NameField { text: Text = "", is_shifted: Bool = false }

fn NameField.take_stroke(edit self, stroke: Stroke) {
  if stroke.key() == left_shift {
    @is_shifted = stroke.is_press()
  } else if stroke.is_press() and Layout.us.char(stroke.key(), @is_shifted) is some(char) {
    @text.push_char(if char == '\n' { '⏎' } else { char })
  }
}

fn handle(event: Event, now: Duration, edit field: NameField) {
  match event {
    :typed(stroke) => {
      field.take_stroke(stroke)
      if now > stroke.at {
        Console.print("{now}: key 0x{stroke.key().hex(2)} waited {now - stroke.at}")
      }
    }
    :scan(scan) =>
      Console.print("{now}: scanned tag {scan.number} on the {scan.layout.name} layout")
    :swallowed(_) => {}
  }
}

fn main() {
  stream = playback.strokes("Astrid ", :us, start: 0s, step: 70ms)
    + playback.strokes("SKI-73513537\n", :french, start: 2s, step: 2ms)
    + playback.strokes("Lind", :us, start: 3s, step: 70ms)

  var filter = Filter.new(), filtered = NameField {}, unfiltered = NameField {}
  for stroke in stream {
    // A real driver waits for the next stroke or the deadline, whichever comes first.
    while filter.deadline() is some(deadline) and deadline < stroke.at {
      for event in filter.advance(deadline) { handle(event, deadline, edit filtered) }
    }

    for event in filter.feed(stroke) { handle(event, stroke.at, edit filtered) }
    unfiltered.take_stroke(stroke)
  }

  for event in filter.flush() { handle(event, stream[stream.size - 1].at, edit filtered) }
  Console.print("without the filter: {unfiltered.text}")
  Console.print("with the filter:    {filtered.text}")
}
