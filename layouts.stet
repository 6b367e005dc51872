// Which character each key types on each keyboard layout.

pub module

import ./keys { Key, key_count, row_size }

pub type Layout = us | german | french | czech | dvorak

// Returns none for a key that doesn't type a character by itself, such as Shift or an accent.
// Enter types '\n', and Tab types '\t'.
pub fn Layout.char(self, key: Key, is_shifted: Bool) -> Char? {
  claim (result == '\n') == (key == 0x41)
  claim (result == '\t') == (key == 0x44)

  // Every layout has its digits on the same keys.
  claim if result is some(digit) and digit is '0'..='9' {
    1 <= key <= 10 and Int(digit) - Int('0') == key % 10
  }

  chars[Int(self)][Int(is_shifted)][key]
}

type Level = [Char?; key_count]

// Indexed by the layout, then by whether Shift is down, and then by the key.
const chars: [[Level; 2]; 5] = [
  levels(:us),
  levels(:german),
  levels(:french),
  levels(:czech),
  levels(:dvorak),
]

// A space stands for a key that types nothing. The extra key of a European keyboard is the last of
// the bottom row.
fn levels(layout: Layout) -> [Level; 2] {
  match layout {
    :us => [
      level(["`1234567890-=", `qwertyuiop[]\`, "asdfghjkl;'", "zxcvbnm,./"]),
      level(["~!@#$%^&*()_+", `QWERTYUIOP{}|`, `ASDFGHJKL:"`, "ZXCVBNM<>?"]),
    ]
    :german => [
      level([" 1234567890ß ", "qwertzuiopü+#", "asdfghjklöä", "yxcvbnm,.-<"]),
      level([`°!"§$%&/()=? `, "QWERTZUIOPÜ*'", "ASDFGHJKLÖÄ", "YXCVBNM;:_>"]),
    ]
    :french => [
      level([`²&é"'(-è_çà)=`, "azertyuiop $*", "qsdfghjklmù", "wxcvbn,;:!<"]),
      level([" 1234567890°+", "AZERTYUIOP £µ", "QSDFGHJKLM%", "WXCVBN?./§>"]),
    ]
    :czech => [
      level([";+ěščřžýáíé= ", "qwertzuiopú) ", "asdfghjklů§", `yxcvbnm,.-\`]),
      level([" 1234567890% ", "QWERTZUIOP/('", `ASDFGHJKL"!`, "YXCVBNM?:_|"]),
    ]
    :dvorak => [
      level(["`1234567890[]", `',.pyfgcrl/=\`, "aoeuidhtns-", ";qjkxbmwvz"]),
      level([`~!@#$%^&*(){}`, `"<>PYFGCRL?+|`, "AOEUIDHTNS_", ":QJKXBMWVZ"]),
    ]
  }
}

fn level(rows: [Str; 4]) -> Level {
  var typed: Level = [none; key_count]
  for key in 0..rows.size * row_size {
    char = rows[key / row_size].chars.get(key % row_size) else continue
    if char != ' ' { typed[key] = char }
  }

  typed[keys.space] = ' '
  typed[keys.enter] = '\n'
  typed[keys.tab] = '\t'
  typed
}

const ascii_count = 128

// No two keys of a layout type the same character, in either case.
internal proof fn a_char_has_one_key(layout: Layout, key: Key, is_shifted: Bool) {
  claim if layout.char(key, is_shifted) is some(char) and Int(char) < ascii_count {
    key_for(layout, char.lower_ascii()) == key
  }
}

internal spec fn key_for(layout: Layout, char: Char) -> Key? {
  if Int(char) < ascii_count { keys_by_char[Int(layout)][Int(char)] } else { none }
}

const keys_by_char: [[Key?; ascii_count]; 5] = [
  keys_of(:us),
  keys_of(:german),
  keys_of(:french),
  keys_of(:czech),
  keys_of(:dvorak),
]

fn keys_of(layout: Layout) -> [Key?; ascii_count] {
  var found: [Key?; ascii_count] = [none; ascii_count]
  for level in chars[Int(layout)] {
    for key, typed in level {
      char = typed else continue
      code = Int(char.lower_ascii())
      if code < ascii_count { found[code] = u8(key) }
    }
  }

  found
}
