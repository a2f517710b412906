#!/bin/sh
# Releases a program that makes every call, with keys that are hard on the prover.
. test/importer/release.sh

answers=$(answers_for 6-bytes 16-bytes 32-bytes nested tuple list record case)
release array-keys "$answers" every_call <<'END'
must only panic explicitly

import ./every_call { Sensor, print_answers }

data Port { address: [u8; 6], number: u16 }
type Device = wired([u8; 6]) | named(Text)

fn main() {
  print_answers<[u8; 6]>("6-bytes", [0; 6], [1; 6])
  print_answers<[u8; 16]>("16-bytes", [0; 16], [1; 16])
  print_answers<[u8; 32]>("32-bytes", [0; 32], [1; 32])
  print_answers<[[Int; 2]; 2]>("nested", [[0; 2]; 2], [[1; 2]; 2])
  print_answers<([u8; 4], Sensor?)>("tuple", ([0; 4], none), ([1; 4], none))
  print_answers<List<[u8; 6]>>("list", [], [[0; 6]])
  print_answers("record", Port { address: [0; 6], number: 1 }, Port { address: [0; 6], number: 2 })
  print_answers<Device>("case", :wired([0; 6]), :named(""))
}
END
