// From a shell that catches TERM and blocks USR1, and whose name looks like more fields.
const stat = "71 (a) S 1 2 (b) S 70 69 68 0 -1 4194304 92 0 0 0 0 0 0 0 20 0 1 0 5 2654208 428 "
  + "18446744073709551615 1 2 3 0 0 0 512 6 16384 1 0 0 17 3 0 0 0 0 0 4 5 6 7 8 8 9 0\n"

test "a process's group and signals are read, whatever its name" {
  expect parse_standing(stat) == Standing { group: 69, handled: 16384 + 512 }
  expect parse_standing(each("", "71 (sh) S 70 69")) is none
}

test "a signal from during the start is in reach only of a command that could survive it" {
  standing = parse_standing(stat) else panic("it's a whole line")
  signal = each(witness.watched)
  expect standing.is_in_reach(signal, 69, came_during_start: false)
  expect standing.is_in_reach(signal, 69, came_during_start: true) == (signal is :term | :usr1)
  expect not standing.is_in_reach(signal, 70, each(false, true))
}
