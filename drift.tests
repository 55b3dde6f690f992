test baseline {
  []                          => none
  [none, none]                => none
  [7]                         => some(7)
  [9, 1, 5]                   => some(5)
  [4, 1, 3, 2]                => some(2)
  [none, 8, none, none, 6, 7] => some(7)
  [100, 90_000, 101, 99, 100] => some(100)
}

test "the whole range of readings can be in one row" {
  cells: List<Reading?> = [Reading.min_value(), none, Reading.max_value()]
  expect subtract(cells, baseline(cells)) == [0, none, 4_294_967_295]
}
