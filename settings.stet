// What a caller can choose about a filter.

import ./layouts { Layout }
import ./tags { Format }

pub type Delay = Duration where it > 0s
pub type Layouts = List<Layout> where it.size > 0

pub data Settings {
  format: Format = Format {},
  // The layouts that the scanner may be set to, in the order to try them.
  layouts: Layouts = Layout.all,
  // A pause this long between two presses ends a burst.
  max_gap: Delay = 30ms,
  // No stroke is held longer than this, so a scan has to take less.
  max_hold: Delay = 500ms,
  // Whether a scan is read even if a person presses keys during it, or just before it.
  allow_typing: Bool = true,
}
