#!/bin/sh
# Releases the program that makes every call, with keys that are hard on the prover.
. test/importer/release.sh

{
  sed '/^fn main/,$d' test/importer/main.stet
  cat <<END
fn main() {
  Console.print(describe<[u8; 6]>([0; 6], [1; 6]))
  Console.print(describe<[u8; 16]>([0; 16], [1; 16]))
  Console.print(describe<[u8; 32]>([0; 32], [1; 32]))
}
END
} | release keys "$(answers 3)"
