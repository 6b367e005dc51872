test Layout.char {
  :us, 0x15, false     => 'y'
  :german, 0x15, false => 'z'
  :french, 0x10, true  => 'A'
  :us, 0x06, false     => '6'
  :french, 0x06, false => '-'
  :french, 0x06, true  => '6'
  :czech, 0x02, false  => 'ě'
  :czech, 0x39, false  => '-'
  :dvorak, 0x29, true  => 'S'
  :german, 0x00, false => none
  :us, 0x42, false     => none
  :us, 0x7f, true      => none
}

test "each layout has one way to type each letter, digit and hyphen" {
  layout = each(Layout.all)
  for char in "abcdefghijklmnopqrstuvwxyzABCDEFGHIJKLMNOPQRSTUVWXYZ0123456789-".chars {
    expect chars[Int(layout)].sum(typed => typed.count(other => other == char)) == 1
  }
}

// The filter takes the first layout on which a burst is a tag. A layout that broke this rule could
// make one burst into two different tags, and the filter would have to check for that.
test "layouts never disagree about which digit a key is" {
  first = each(Layout.all)
  second = each(Layout.all)
  for key in 0..key_count {
    for is_shifted in [false, true] {
      a = first.char(u8(key), is_shifted) else continue
      b = second.char(u8(key), is_shifted) else continue
      if a.is_digit() and b.is_digit() { expect a == b }
    }
  }
}
