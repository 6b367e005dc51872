// What each key types, according to X11's layouts. Nothing here comes from layouts.stet, so tests
// can use it to judge that file's tables.

import ../playback
import ../wedge { Event, Filter, Format, Layout, Settings, Stroke }

const xkb_table: [u8] = embed "xkb/layouts.txt"
const columns: [Layout; 5] = [:us, :german, :french, :czech, :dvorak]

// Keyed by the layout, the key and whether Shift is down.
const chars: Map<(Layout, Int, Bool), Char> = read_table()

pub fn char_of(layout: Layout, key: u8, is_shifted: Bool) -> Char? {
  chars.get((layout, Int(key), is_shifted))
}

fn read_table() -> Map<(Layout, Int, Bool), Char> {
  var table = Map<(Layout, Int, Bool), Char>()
  lines = (xkb_table.utf8() else panic("the table is UTF-8")).lines()
  for column, layout in columns {
    for level, is_shifted in [false, true] {
      table[(layout, 0x40, is_shifted)] = ' '
      table[(layout, 0x41, is_shifted)] = '\n'
      table[(layout, 0x44, is_shifted)] = '\t'
      for line in lines[1..] {
        cells = line.words().list()
        key = cells[0].parse_digits(16) else panic("a line starts with its key")
        char = cells[column + 1].char_list()[level]
        if char != '∅' and not is_x11_extra(layout, key, is_shifted) {
          table[(layout, key, is_shifted)] = char
        }
      }
    }
  }

  table
}

// X11 fills in two places that are blank on the keyboards themselves: the European extra key, which
// a US keyboard lacks, and Shift with the French ² key.
fn is_x11_extra(layout: Layout, key: Int, is_shifted: Bool) -> Bool {
  (layout is :us | :dvorak and key == 0x3a) or (layout is :french and key == 0x00 and is_shifted)
}

test "every key types what it does on X11, on every layout" {
  layout = each(Layout.all)
  for key in 0..128 {
    for is_shifted in [false, true] {
      typed = layout.char(u8(key), is_shifted)
      expect (key, is_shifted, typed) == (key, is_shifted, char_of(layout, u8(key), is_shifted))
    }
  }
}

// Returns the bytes that type a character, or none if the layout has no key for it.
fn bytes_for(char: Char, layout: Layout) -> List<u8>? {
  for byte in 0..128 {
    key = u8(byte)
    if char_of(layout, key, false) == char { return [key, key + 0x80] }
    if char_of(layout, key, true) == char { return [0x42, key, key + 0x80, 0xc2] }
  }

  none
}

test "any printable character works as a prefix, on each layout that has a key for it" {
  layout = each(Layout.all)
  var lacking = ""
  for code in 0x20..=0x7e {
    char = Char(u8(code))
    if bytes_for(char, layout) is none {
      lacking.push_char(char)
      continue
    }

    bytes = "{char}17\n".char_list().flat_map(each => bytes_for(each, layout) else [])
    strokes = bytes.map(byte => Stroke { byte, at: 0s })
    expect playback.strokes("{char}17\n", layout, 0s, 0s) == strokes

    format = Format { prefix: "{char}", digits: 2 }
    var filter = Filter.new(Settings { format, layouts: [layout] }), events = List<Event>()
    for stroke in strokes { events.extend(filter.feed(stroke)) }
    expect events.any(event => event is :scan(scan) and scan.number == 17)
    expect not events.any(event => event is :typed(_))
  }

  // These take AltGr or an accent key, which are never part of a tag.
  expect lacking == match layout {
    :us | :dvorak => ""
    :german => "@[\\]^`\{|}~"
    :french => "#@[\\]^`\{|}~"
    :czech => "#$&*<>@[]^`\{}~"
  }
}
