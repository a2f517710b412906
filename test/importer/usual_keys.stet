// A user's program that makes every call, with four usual kinds of key.

must only panic explicitly

import ./every_call { Sensor, print_answers }

fn main() {
  print_answers<Int>("Int", 1, 2)
  print_answers<Text>("Text", "a", "b")
  print_answers<List<u8>>("bytes", [], [0])
  print_answers(
    "record",
    Sensor { site: "mast", channel: none },
    Sensor { site: "mast", channel: 0 },
  )
}
