fn judge(criterion: Criterion, answer: List<Int>) -> (Bool, Int) {
  (criterion.accepts(answer), criterion.credit(answer))
}

test judge {
  :any_of([1, 2]), [2, 5]       => (true, 10_000)
  :any_of([1, 2]), [5]          => (false, 0)
  :any_of([1, 2]), []           => (false, 0)
  :all_of([1, 2, 3]), [3, 2, 1] => (true, 10_000)
  :all_of([1, 2, 3]), [3, 1, 7] => (false, 6666)
  :all_of([1, 2, 3]), []        => (false, 0)
  :none_of([1, 2]), [2, 5]      => (false, 0)
  :none_of([1, 2]), [5]         => (true, 10_000)
  :none_of([1, 2]), []          => (true, 10_000)
  :between(3, 5), [2]           => (false, 0)
  :between(3, 5), [3]           => (true, 10_000)
  :between(3, 5), [5]           => (true, 10_000)
  :between(3, 5), [6]           => (false, 0)
  :near(10, 3), [10]            => (true, 10_000)
  :near(10, 3), [9]             => (true, 7500)
  :near(10, 3), [13]            => (true, 2500)
  :near(10, 3), [14]            => (false, 0)
  :near(10, 0), [10]            => (true, 10_000)
  :near(10, 0), [11]            => (false, 0)
}

test "numbers at opposite ends of Int are just far apart" {
  expect judge(:near(Int.max_value(), 1 << 56), [Int.min_value()]) == (false, 0)
  expect judge(:near(Int.min_value(), 1 << 56), [Int.min_value()]) == (true, perfect)
}
