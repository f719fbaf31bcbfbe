expect split(100, [1]) == [100]
expect split(101, [1, 1]) == [51, 50]
expect split(100, [1, 1, 1]) == [34, 33, 33]
expect split(101, [1, 1, 1]) == [35, 33, 33]
expect split(1, [1, 1, 1]) == [1, 0, 0]
expect split(0, [2, 3]) == [0, 0]
expect split(-101, [1, 1]) == [-51, -50]

// The first gets the leftover cent even if its share is the smallest, and was nearly whole.
expect split(1001, [1, 9]) == [101, 900]

// Shares that are given as weights come back as they were.
expect split(max_cents, [1, max_cents - 8, 7]) == [1, max_cents - 8, 7]

test "the largest amount splits by the most and the largest weights" {
  weights: List<Weight> = List.filled(max_shares, max_cents)
  expect split(-max_cents, weights).all(share => share == -20_000_000_000)
}

test "a reversal cancels every share" (amount: Cents, first: Weight, rest: List<Weight>) {
  weights: List<Weight> = [first] + rest.first_items(max_shares - 1)
  expect split(-amount, weights) == split(amount, weights).map(share => -share)
}
