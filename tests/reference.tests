// What each key types, according to X11's layouts. Nothing here comes from layouts.stet, so tests
// can use it to judge that file's tables.

import ../wedge { Layout }

const xkb_table: [u8] = embed "xkb/layouts.txt"
const columns: [Layout; 5] = [:us, :german, :french, :czech, :dvorak]

// Keyed by the layout, the key and whether Shift is down.
const chars: Map<(Layout, Int, Bool), Char> = read_table()

pub fn char_of(layout: Layout, key: u8, is_shifted: Bool) -> Char? {
  chars.get((layout, Int(key), is_shifted))
}

fn read_table() -> Map<(Layout, Int, Bool), Char> {
  var table = Map<(Layout, Int, Bool), Char>()
  lines = (xkb_table.utf8() else panic("the table is UTF-8")).lines()
  for column, layout in columns {
    for level, is_shifted in [false, true] {
      table[(layout, 0x40, is_shifted)] = ' '
      table[(layout, 0x41, is_shifted)] = '\n'
      for line in lines[1..] {
        cells = line.words().list()
        key = cells[0].parse_digits(16) else panic("a line starts with its key")
        char = cells[column + 1].char_list()[level]
        if char != '∅' and not is_x11_extra(layout, key, is_shifted) {
          table[(layout, key, is_shifted)] = char
        }
      }
    }
  }

  table
}

// X11 fills in two places that are blank on the keyboards themselves: the European extra key, which
// a US keyboard lacks, and Shift with the French ² key.
fn is_x11_extra(layout: Layout, key: Int, is_shifted: Bool) -> Bool {
  (layout is :us | :dvorak and key == 0x3a) or (layout is :french and key == 0x00 and is_shifted)
}

test "every key types what it does on X11, on every layout" {
  layout = each(Layout.all)
  for key in 0..128 {
    for is_shifted in [false, true] {
      typed = layout.char(u8(key), is_shifted)
      expect (key, is_shifted, typed) == (key, is_shifted, char_of(layout, u8(key), is_shifted))
    }
  }
}
