test seat_in_order {
  [], 3           => []
  [0, 2, 5], 6    => [0, 2, 5]
  [1, 1, 1, 5], 6 => [1, 2, 3, 5]
  [0, 5, 5, 5], 6 => [0, 3, 4, 5]
  [2, 2, 2], 3    => [0, 1, 2]
}
