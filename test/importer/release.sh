# What the scripts test/importers*.sh share. They release programs that import the package, each in a
# new project, as its users would. Those releases check the generic code again, and don't get this
# folder's proofs/found/, so they can fail where the package's own passes.
set -eu

package=$PWD
work=$(mktemp -d)
trap 'rm -rf "$work"' EXIT

# Makes the project $1 of the program on standard input, and goes into it.
enter() {
  sed 's|^import hull|import local/hull|' > "$work/main.stet"
  stet new "$work/$1" tool empty > /dev/null
  cd "$work/$1"
  mv ../main.stet src/main.stet
  stet add "$package" local/hull
}

# Releases the program on standard input in the project $1, and checks that it prints $2.
release() (
  enter "$1"
  stet release --fresh  # A user doesn't have this machine's cache of proofs.
  out/main > printed
  printf '%s\n' "$2" | diff - printed

  # A proof that only passes after a long search here may not pass in another user's program.
  if [ -e proofs/found ]; then
    echo "these proofs need a step:" proofs/found/* >&2
    exit 1
  fi
)

# Prints what test/importer/main.stet does if it's given $1 kinds of key.
answers() {
  for _ in $(seq "$1"); do
    echo '[(0, 0), (4, 2)] (4, 2) (0, 0) (6/7, 3/7) 0.86 true true true true 1 boundary' \
      '[(4, 2)] (4, 2) outside true true true true true true'
  done
}

# Prints a program that begins with the line $1, inserts a key at (0, 0) and prints the corners.
one_corner() {
  cat <<END
$1

import hull { Hull, Point }

fn main() {
  var points = Hull<Int>.new()
  points.insert(1, Point { x: 0, y: 0 })
  Console.print("{points.corners()}")
}
END
}
