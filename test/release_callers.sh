#!/bin/sh
# Checks that a program which says `must not panic` can be released with this package, whichever of
# the filter's public calls it makes. The package's own proof doesn't show that.
set -eu

package=$PWD
project=$(mktemp -d)
trap 'rm -rf "$project"' EXIT
cd "$project"
stet new . tool empty
stet add "$package" shop/wedge

# Releases a program that imports the names in $1 and makes the call in $2.
release_call() {
  cat > src/main.stet <<END
must not panic

import shop/wedge { $1 }

fn main() -> u8 {
  var filter = Filter.new()
  if filter.$2.is_empty() { 1 } else { 0 }
}
END
  echo "Releasing a caller of $2"
  stet release
}

release_call 'Filter, Stroke' 'feed(Stroke { byte: 0x20, at: 0s })'
release_call 'Filter' 'advance(1s)'
release_call 'Filter' 'flush()'
release_call 'Filter, Format' 'set_format(Format { prefix: "BOOT-", digits: 6 })'

# This one makes every call, with any settings and arguments.
cat > src/main.stet <<'END'
must not panic

import shop/wedge { Filter, Format, Settings, Stroke }

fn drive(settings: Settings, strokes: [Stroke], format: Format) -> Bool {
  var filter = Filter.new(settings)
  for stroke in strokes {
    if filter.deadline() is some(deadline) { _ = filter.advance(deadline) }
    for event in copy filter.feed(stroke) {
      if event is :scan(scan) and filter.settings.format.label(scan.number) != "" {
        _ = filter.set_format(format)
      }
    }
  }

  filter.held().is_empty() or filter.flush().any(event => event.stroke().is_press())
}

fn main() -> u8 {
  strokes: List<Stroke> = [Stroke.press(0x21, 0s), Stroke.release(0x21, 2ms)]
  if drive(Settings {}, strokes, Format { prefix: "BOOT-", digits: 6 }) { 0 } else { 1 }
}
END

for call in $(sed -n 's/^pub fn Filter\.\([a-z_]*\).*/\1/p' "$package"/*.stet); do
  if ! grep -q "[Ff]ilter\.$call(" src/main.stet; then
    echo "Filter.$call is public, so this script's last program has to call it."
    exit 1
  fi
done

echo "Releasing a caller of all of them"
stet release
