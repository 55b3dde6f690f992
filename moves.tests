test shifted {
  [1, 2, 3], 0           => [1, 2, 3]
  [1, 2, 3], 1           => [none, 1, 2]
  [1, 2, 3], -2          => [3, none, none]
  [1, 2, 3], 3           => [none, none, none]
  [1, 2, none, 4, 5], 1  => [none, 1, none, none, 4]
  [1, 2, none, 4, 5], -1 => [2, none, none, 5, none]
}
