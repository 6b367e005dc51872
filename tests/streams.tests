// Makes random settings, and random streams from a scanner and a typist.

import random
import ../playback
import ../tags { Prefix }
import ../wedge { Format, Layout, Settings, Stroke }
import ./plain { plain_number }

fn random_prefix(edit rng: random.Rng) -> Prefix {
  if rng.chance(0.6) { return ["SKI-", "SKI-", "", "Y", "7-"][rng.below(5)] }
  var prefix = ""
  for _ in 0..rng.between(1, 8) { prefix.push(u8(rng.between(0x20, 0x7e))) }
  prefix
}

pub fn random_settings(edit rng: random.Rng, allow_typing: Bool) -> Settings {
  var layouts: List<Layout> = Layout.all
  rng.shuffle(edit layouts)
  layouts.truncate(rng.between(1, 5))
  prefix = random_prefix(edit rng)
  Settings {
    format: Format { prefix, digits: [2, 3, 8, 18][rng.below(4)] },
    layouts,
    max_gap: 1ms * rng.between(5, 30),
    max_hold: 1ms * rng.between(20, 300),
    allow_typing,
  }
}

// The stream's own format, and others that agree with it for a long way, for a while or by chance.
pub fn random_format(edit rng: random.Rng, own: Format) -> Format {
  match rng.below(5) {
    0 => Format { ..own, digits: rng.between(2, 18) }
    1 => Format { ..own, prefix: own.prefix[..rng.below(own.prefix.size + 1)] }
    2 => Format { ..own, prefix: random_prefix(edit rng) }
    else => own
  }
}

// What a scanner may be set to send after each label.
pub const endings: List<Text> = ["\n", "\n\n", "\t", "\t\n"]

// Returns a label without its ending. Its check digit is right, or else it's any digit.
pub fn random_label(edit rng: random.Rng, format: Format, is_checked: Bool) -> Text {
  body = rng.below(10.pow(format.digits - 1)).zero_pad(format.digits - 1)
  labels = List.filled_by(10, digit => "{format.prefix}{body}{digit}")
  valid = labels.filter(label => plain_number("{label}\n", format) is not none)
  if is_checked { valid[0] } else { labels[rng.below(10)] }
}

// A scanner's burst, which may have a wrong check digit, or a stroke lost, repeated, changed or
// late.
fn random_scan(edit rng: random.Rng, format: Format, start: Duration) -> List<Stroke> {
  is_checked = rng.chance(0.8)
  var text = random_label(edit rng, format, is_checked) + endings[rng.below(endings.size)]
  if rng.chance(0.2) { text += endings[rng.below(endings.size)] }
  step = 1ms * rng.below(5)

  // Only the US layouts have a key for every character that a prefix may have.
  var strokes = playback.strokes(text, Layout.all[rng.below(5)], start, step) catch _ {
    playback.strokes(text, :us, start, step)
  }

  at = rng.below(strokes.size)
  match rng.below(10) {
    0 => _ = strokes.remove(at)
    1 => strokes.insert(at, strokes[at])
    2 => strokes[at].byte = u8(rng.below(256))
    3 => strokes[at].at += 1ms * rng.below(40)
    else => {}
  }

  strokes
}

// A scanner's strokes, each of which is a tap. Its keys may overlap, but come up before its ending.
pub fn random_taps(edit rng: random.Rng, text: Str) -> List<Stroke> {
  var strokes = playback.strokes(text, Layout.all[rng.below(5)], 1s, 1ms * rng.between(1, 7))
  end = strokes.first_where(stroke => stroke.byte is 0x41 | 0x44)?.at else panic("it has an ending")
  for i in 0..strokes.size {
    if strokes[i].byte < 0x80 or strokes[i].at > end or strokes[i].byte == 0xc2 { continue }
    next = strokes[i + 1..].first_where(later => later.byte == strokes[i].byte - 0x80)?.at else end
    strokes[i].at = min(strokes[i].at + 1ms * rng.below(22), next - 1us)
  }

  strokes.sorted_by(stroke => stroke.at)
}

fn random_keypress(edit rng: random.Rng, at: Duration) -> [Stroke; 2] {
  key = [u8(0x21), 0x27, 0x20, 0x01, 0x41, 0x42, 0x43, 0x44, 0x50][rng.below(9)]
  [Stroke { byte: key, at }, Stroke { byte: key + 0x80, at: at + 1ms * rng.below(200) }]
}

// A key that a typist presses over a scan. It may be one of the scan's own, and may be quick.
fn random_overlap(edit rng: random.Rng, scan: [Stroke]) -> [Stroke; 2] {
  at = scan[rng.below(scan.size)].at + 1ms * rng.between(-20, 5)
  key = match rng.below(3) {
    0 => scan[rng.below(scan.size)].byte % 0x80
    1 => u8(rng.between(0x01, 0x0a))
    else => [u8(0x20), 0x40, 0x42, 0x43][rng.below(4)]
  }

  [Stroke { byte: key, at }, Stroke { byte: key + 0x80, at: at + 1ms * rng.below(100) }]
}

// A key that's held for about as many presses as a tag has digits, and then Enter or Tab. The key
// may come up before that, and another may come up as it repeats.
pub fn random_held_key(edit rng: random.Rng, format: Format, start: Duration) -> List<Stroke> {
  key = if rng.chance(0.5) { u8(0x0a) } else { u8(rng.between(0x01, 0x0a)) }
  (count, step) = (format.digits + rng.between(-1, 1), 1ms * rng.below(8))
  end = start + step * count
  ending = [u8(0x41), 0x44][rng.below(2)]
  var strokes = List.filled_by(count, i => Stroke { byte: key, at: start + step * i })
  strokes.push(Stroke { byte: key + 0x80, at: end + 40ms * rng.below(2) })
  strokes.extend([Stroke { byte: ending, at: end }, Stroke { byte: ending + 0x80, at: end + 50ms }])
  if rng.chance(0.5) {
    strokes.push(Stroke { byte: 0xa0, at: start + step * rng.below(count) })
  }

  strokes.sorted_by(stroke => stroke.at)
}

// A scanner and a typist who share the stream, and sometimes overlap. The clock may be set back.
pub fn random_stream(edit rng: random.Rng, format: Format) -> List<Stroke> {
  var strokes = List<Stroke>(), now = 0s
  for _ in 0..12 {
    now += 1ms * rng.below(150)
    if rng.chance(0.5) {
      scan = random_scan(edit rng, format, now)
      strokes.extend(scan)
      now = scan[scan.size - 1].at

      // The typist presses a key in the middle of it.
      if rng.chance(0.3) {
        strokes.extend(random_keypress(edit rng, scan[rng.below(scan.size)].at))
      }

      while rng.chance(0.45) { strokes.extend(random_overlap(edit rng, scan)) }
    } else {
      strokes.extend(random_keypress(edit rng, now))
      if rng.chance(0.2) {
        strokes.extend(random_held_key(edit rng, format, now + 40ms))
      }
    }
  }

  strokes.sort_by(stroke => stroke.at)
  while rng.chance(0.5) {
    step_back = 1ms * rng.below(200)
    for edit stroke in strokes[rng.below(strokes.size)..] { stroke.at -= step_back }
  }

  strokes
}
