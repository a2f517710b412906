#!/bin/sh
# Releases the program that makes every call, with keys that are hard on the prover.
. test/importer/release.sh

{
  sed '/^fn main/,$d' test/importer/main.stet
  cat <<END
data Port { address: [u8; 6], number: u16 }
type Device = wired([u8; 6]) | named(Text)

fn main() {
  Console.print(describe<[u8; 6]>([0; 6], [1; 6]))
  Console.print(describe<[u8; 16]>([0; 16], [1; 16]))
  Console.print(describe<[u8; 32]>([0; 32], [1; 32]))
  Console.print(describe<[[Int; 2]; 2]>([[0; 2]; 2], [[1; 2]; 2]))
  Console.print(describe<([u8; 4], Sensor?)>(([0; 4], none), ([1; 4], none)))
  Console.print(describe<List<[u8; 6]>>([], [[0; 6]]))
  Console.print(describe(Port { address: [0; 6], number: 1 }, Port { address: [0; 6], number: 2 }))
  Console.print(describe<Device>(:wired([0; 6]), :named("")))
}
END
} | release keys "$(answers 8)"
