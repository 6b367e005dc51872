"""Prints what each key types on X11's layouts, as the tests' reference for layouts.stet.

It needs libxkbcommon and xkeyboard-config. To renew the reference, run this in its own folder:

    python3 dump.py > layouts.txt
"""

import ctypes as c

LAYOUTS = [("us", ""), ("de", ""), ("fr", ""), ("cz", ""), ("us", "dvorak")]


def row(letter, count):
    return [f"A{letter}{n:02}" for n in range(1, count + 1)]


# X11's name for each place in the key code.
ROWS = [["TLDE"] + row("E", 12), row("D", 12) + ["BKSL"], row("C", 11), row("B", 10) + ["LSGT"]]
PLACES = {16 * r + column: name for r, names in enumerate(ROWS) for column, name in enumerate(names)}

xkb = c.CDLL("libxkbcommon.so.0")
xkb.xkb_context_new.restype = xkb.xkb_keymap_new_from_names.restype = c.c_void_p
context = c.c_void_p(xkb.xkb_context_new(0))


def load(layout, variant):
    names = (c.c_char_p * 5)(b"evdev", b"pc105", layout.encode(), variant.encode(), b"")
    return c.c_void_p(xkb.xkb_keymap_new_from_names(context, names, 0))


def typed(keymap, name, level):
    symbols = c.POINTER(c.c_uint32)()
    key = xkb.xkb_keymap_key_by_name(keymap, name.encode())
    count = xkb.xkb_keymap_key_get_syms_by_level(keymap, key, 0, level, c.byref(symbols))
    code = xkb.xkb_keysym_to_utf32(symbols[0]) if count else 0
    return chr(code) if code else "∅"


keymaps = [load(*layout) for layout in LAYOUTS]
print("key us de fr cz dvorak (without and with Shift, and ∅ for no character)")
for place, name in PLACES.items():
    print(f"{place:02x} ", *(typed(keymap, name, 0) + typed(keymap, name, 1) for keymap in keymaps))
