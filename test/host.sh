#!/bin/sh
# Adds the package to a new program, as a user would, and proves that the program never panics.
# A program proves that for itself, and can't take the package's word for it.
set -eu
package=$(pwd)
folder=$(mktemp -d)
trap 'rm -rf "$folder"' EXIT

cd "$folder"
mkdir src
cp "$package/package.stet" .
cat > src/main.stet <<'END'
must only panic explicitly

import center/repainter { Extent, Field, Screen }

fn main() {
  claim never panics

  rows = Extent.of(Env.args().size) else return
  if rows > 1000 { return }
  blank = Screen.new(rows, 80)
  var wanted = copy blank
  wanted.put(0, 0, "READY")
  wanted.move_cursor(0, 6)
  typing = [Field { row: 0, column: 6, length: 60 }]
  shown = repainter.apply(blank, repainter.repaint(blank, typing))
  stream = repainter.encode(shown, wanted, typing, leave_cursor: true, allow_blocks: true)
  Console.print("{repainter.apply(shown, stream) == wanted}")
  mending = repainter.encode(wanted, wanted, unknown: typing)
  Console.print("{mending.size}")
}
END

stet add "$package" center/repainter
stet prove --thorough
