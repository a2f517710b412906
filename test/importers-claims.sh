#!/bin/sh
# Releases programs whose own claims name calls that they don't make.
. test/importer/release.sh

# Prints a program that uses own_claim.stet, and then prints what the call $1 returns.
own_claim_with() {
  cat <<END
import hull { Hull, Point }
import ./own_claim { put }

fn main() {
  var points = Hull<Int>.new()
  put(edit points, 1, Point { x: 1, y: 2 })
  Console.print("{points.$1}")
}
END
}

# The same for every_claim.stet, on an empty hull.
every_claim_with() {
  cat <<END
import hull { Hull, Point }
import ./every_claim { is_at }

fn main() {
  var points = Hull<Int>.new()
  up = Point { x: 0, y: 1 }
  Console.print("{is_at(points, 1, up)} {points.$1}")
}
END
}

# Releases that program again in the current project, and checks that the call $1 gave $2.
release_calling() {
  echo "Calling only $1"
  every_claim_with "$1" | as_importer > src/main.stet
  stet release
  out/main > printed
  echo "false $2" | diff - printed
}

own_claim_with 'size()' | release size 1 own_claim
own_claim_with 'corners()' | release corners '[(1, 2)]' own_claim

# Which of the package's functions are built decides whether such a claim is refused. These releases
# share a project, so that they can share its proofs.
every_claim_with 'size()' | enter every-claim every_claim
cd "$work/every-claim"
release_calling 'size()' 0
release_calling 'insert(1, up).exposed' '[(0, 1)]'
release_calling 'corners()' '[]'
release_calling 'locate(up)' outside
release_calling 'farthest(up) is none' true
release_calling 'crossing(up, Point { x: 0, y: 0 }) is none' true
