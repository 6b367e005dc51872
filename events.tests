const press = Stroke { byte: 0x21, at: 0s }
const release = Stroke { byte: 0xa1, at: 0s }

test "a release goes the way of its press, wherever it lands" {
  is_press_in_scan = each(false, true)
  var keyboard = Keyboard.new()
  pressed = keyboard.route(press, is_press_in_scan)
  released = keyboard.route(release, each(false, true))
  if is_press_in_scan {
    expect pressed == :swallowed(press) and released == :swallowed(release)
  } else {
    expect pressed == :typed(press) and released == :typed(release)
  }
}

test "a key that both the typist and the scanner press is released for the application" {
  is_scanner_first = each(false, true)
  var keyboard = Keyboard.new()
  _ = keyboard.route(press, is_scanner_first)
  _ = keyboard.route(press, not is_scanner_first)
  expect keyboard.route(release, true) == :typed(release)
}

test "a release with no press is passed on" {
  var keyboard = Keyboard.new()
  expect keyboard.route(release, true) == :typed(release)
  _ = keyboard.route(press, true)
  _ = keyboard.route(release, true)
  expect keyboard.route(release, true) == :typed(release)
}
