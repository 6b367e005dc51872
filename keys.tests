test "the top bit marks a release" {
  expect Stroke.press(enter, 1ms) == Stroke { byte: 0x41, at: 1ms }
  expect Stroke.release(enter, 1ms) == Stroke { byte: 0xc1, at: 1ms }
}

test "every byte is the press or the release of one key" {
  for byte in 0..256 {
    stroke = Stroke { byte: u8(byte), at: 0s }
    key = stroke.key()
    expect stroke == if stroke.is_press() { Stroke.press(key, 0s) } else { Stroke.release(key, 0s) }
  }
}
