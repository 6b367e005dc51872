#!/bin/sh
# Checks that a program which says `must not panic` can be released with this package.
set -eu

package=$PWD
project=$(mktemp -d)
trap 'rm -rf "$project"' EXIT
cd "$project"
stet new . tool empty
stet add "$package" shop/wedge

# Releases a program that imports the names in $1 and makes the call in $2.
release_call() {
  cat > src/main.stet <<END
must not panic

import shop/wedge { $1 }

fn main() -> u8 {
  var filter = Filter.new()
  if filter.$2.is_empty() { 1 } else { 0 }
}
END
  echo "Releasing a caller of $2"
  stet release
}

release_call 'Filter, Stroke' 'feed(Stroke { byte: 0x20, at: 0s })'
