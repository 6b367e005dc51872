// The invented key code. A keystroke is one byte, which names a place on the keyboard and not a
// character:
//
//   bit 7        0 when the key goes down, and 1 when it comes up
//   bits 6 to 4  the row
//   bits 3 to 0  the column
//
// Rows 0 to 3 are the character keys, from the digits down to the bottom letters. Row 4 has the
// keys that are named below. The rest are free for keys such as Ctrl, which are never in a tag.

pub module

pub const key_count = 128
pub const row_size = 16

pub type Key = u8 where it < key_count

pub const space: Key = 0x40
pub const enter: Key = 0x41
pub const left_shift: Key = 0x42
pub const right_shift: Key = 0x43
pub const tab: Key = 0x44

const release_bit: u8 = 0x80

// A byte from the keyboard, and when it came, counted from any fixed start.
pub data Stroke { byte: u8, at: Duration }

pub fn Stroke.press(key: Key, at: Duration) -> Stroke { Stroke { byte: key, at } }

pub fn Stroke.release(key: Key, at: Duration) -> Stroke { Stroke { byte: key + release_bit, at } }

pub fn Stroke.key(self) -> Key {
  claim result == (@byte & 0x7f)

  @byte % release_bit
}

pub fn Stroke.is_press(self) -> Bool {
  claim result == ((@byte & 0x80) == 0)

  @byte < release_bit
}

pub fn Stroke.is_shift(self) -> Bool {
  claim result == (@byte is 0x42 | 0x43 | 0xc2 | 0xc3)

  @key() == left_shift or @key() == right_shift
}
