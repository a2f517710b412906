# What the scripts test/importers-*.sh share. They release programs that import the package, each in
# a new project, as its users would. Those releases check the generic code again, and don't get
# this folder's proofs/found/, so they can fail where the package's own passes.
# IMPORTERS.md says what each script catches.
set -eu

package=$PWD
work=$(mktemp -d)
trap 'rm -rf "$work"' EXIT

# Copies a program to standard output, with the import that it would have in a user's project.
as_importer() { sed 's|^import hull|import local/hull|'; }

# Makes the project $1, and goes into it. Its main.stet is the program on standard input, and the
# other arguments name the modules in test/importer/ that it imports.
enter() {
  stet new "$work/$1" tool empty > /dev/null
  cd "$work/$1"
  as_importer > src/main.stet
  shift
  for module; do as_importer < "$package/test/importer/$module.stet" > "src/$module.stet"; done
  stet add "$package" local/hull
}

# Releases the program on standard input in the project $1, and checks that it prints $2. The other
# arguments name its modules.
release() (
  project=$1 expected=$2
  shift 2
  enter "$project" "$@"
  stet release --fresh  # A user doesn't have this machine's cache of proofs.
  out/main > printed
  printf '%s\n' "$expected" | diff - printed

  # A proof that only passes after a long search here may not pass in another user's program.
  if [ -e proofs/found ]; then
    echo "these proofs need a step:" proofs/found/* >&2
    exit 1
  fi
)

# Prints what every_call.stet should, for each kind of key that's named.
answers_for() {
  for kind; do
    while read -r answer; do echo "$kind: $answer"; done < "$package/test/importer/answers.txt"
  done
}

# Prints a program that begins with the line $1, inserts a key at (0, 0) and prints the corners.
one_corner() {
  cat <<END
$1

import hull { Hull, Point }

fn main() {
  var points = Hull<Int>.new()
  points.insert(1, Point { x: 0, y: 0 })
  Console.print("{points.corners()}")
}
END
}
