test doubled {
  100, 1s, forever             => 200
  100, 1s, 2s                  => 200
  100, 1s, 1.5s                => none
  Int.max_value(), 1s, forever => none
}
