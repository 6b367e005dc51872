test "the same text takes other keys on another layout" {
  expect strokes("a1", :us, 0s, 1ms).map(stroke => stroke.byte) == [0x20, 0xa0, 0x01, 0x81]
  french = strokes("a1", :french, 0s, 1ms)
  expect french.map(stroke => stroke.byte) == [0x10, 0x90, 0x42, 0x01, 0x81, 0xc2]
}

test "a tab character is the Tab key, on every layout" {
  expect strokes("\t", each(Layout.all), 0s, 1ms).map(stroke => stroke.byte) == [0x44, 0xc4]
}

test "strokes are evenly spaced" {
  expect strokes("A", :us, 1s, 4ms).map(stroke => stroke.at) == [1s, 1004ms, 1008ms, 1012ms]
}

test "a character that the layout lacks is refused" {
  expect strokes("é", :us, 0s, 1ms) fails NoKey { char: 'é', layout: :us }
  expect "{NoKey { char: 'é', layout: :us }}" == "no key types 'é' on the us layout"
}
