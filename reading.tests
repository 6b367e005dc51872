import ./playback

// Returns the number and the layout, if the bytes are a whole tag.
fn tag_in(bytes: [u8], layouts: [Layout] = Layout.all) -> (Int, Layout)? {
  burst = bytes.map(byte => Stroke { byte, at: 0s })
  var reading = Reading.new()
  for size in 1..=burst.size {
    reading = try reading.extended(burst[..size], Format {}, layouts)
  }

  if not reading.progress.is_complete { return none }
  (reading.progress.number, layouts[reading.choice])
}

fn played(text: Str, layout: Layout) -> List<u8> {
  playback.strokes(text, layout, 0s, 0s).map(stroke => stroke.byte)
}

// These are written by hand, so that a slip in a layout's table can't cancel itself out. The only
// release that they need is Shift's.
test "SKI-73513537 on each layout" {
  digits: List<u8> = [0x07, 0x03, 0x05, 0x01, 0x03, 0x05, 0x03, 0x07]
  ski: List<u8> = [0x42, 0x21, 0x27, 0x17, 0xc2]
  expect tag_in(ski + [0x0b] + digits + [0x41]) == (73513537, :us)
  expect tag_in(ski + [0x39] + digits + [0x41]) == (73513537, :german)
  expect tag_in(ski + [0x06, 0x42] + digits + [0x41]) == (73513537, :french)
  expect tag_in(ski + [0x39, 0x43] + digits + [0x41]) == (73513537, :czech)
  expect tag_in(concat([[0x29, 0x33, 0x24, 0x2a], digits, [0x41]])) == (73513537, :dvorak)
}

test "only the listed layouts are tried" {
  expect tag_in(played("SKI-12345670\n", :french), [:us, :french]) == (12345670, :french)
  expect tag_in(played("SKI-12345670\n", :french), [:us, :german]) is none
}

test "a tag has to be on one layout throughout" {
  expect tag_in(played("SKI-", :us) + played("12345670\n", :french)) is none
}

test "releasing one Shift leaves the other down" {
  digits = played("12345670\n", :us)
  expect tag_in(played("SKI-", :french) + [0x42, 0xc3] + digits) == (12345670, :french)
}

test "a key that types nothing isn't part of a tag" {
  expect tag_in(played("SKI-", :us) + [0x50] + played("12345670\n", :us)) is none
}
