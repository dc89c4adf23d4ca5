// Returns the array of `entry(0)`, `entry(1)` and so on.
pub inline fn tabulate<T: Copy + Owned, n>(entry: fn(Int) -> T) -> [T; n] {
  var entries = [entry(0); n]
  for at in 1..n { entries[at] = entry(at) }
  entries
}

test "each entry is made from its index" {
  squares: [Int; 3] = tabulate(at => at * at)
  expect squares == [0, 1, 4]
}
