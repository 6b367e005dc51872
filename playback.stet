// Makes the keystrokes for a text, to try a filter without a scanner or a keyboard.

pub module

import ./keys { Key, Stroke, key_count, left_shift }
import ./layouts { Layout }

pub data NoKey { char: Char, layout: Layout }

NoKey is Shown {
  fn text(self) -> Text { "no key types '{@char}' on the {@layout.name} layout" }
}

// Returns the strokes of a device that's set to `layout`. The first is at `start`, and each of the
// rest is `step` later. Shift goes down and up again around each character that needs it.
pub fn strokes(text: Str, layout: Layout, start: Duration, step: Duration) -> List<Stroke>
    fails NoKey {
  var played = List<Stroke>()
  for char in text.chars {
    (key, is_shifted) = find_key(char, layout) else fail NoKey { char, layout }
    if is_shifted {
      played.push(Stroke.press(left_shift, start + step * played.size))
    }

    played.push(Stroke.press(key, start + step * played.size))
    played.push(Stroke.release(key, start + step * played.size))
    if is_shifted {
      played.push(Stroke.release(left_shift, start + step * played.size))
    }
  }

  played
}

fn find_key(char: Char, layout: Layout) -> (Key, Bool)? {
  for is_shifted in [false, true] {
    for key in 0..key_count {
      if layout.char(u8(key), is_shifted) == char { return (u8(key), is_shifted) }
    }
  }

  none
}
