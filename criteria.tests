import ./tests/support/values { chose }

fn judge(criterion: Criterion, answer: Value) -> (Bool, Int) {
  (criterion.accepts(answer), criterion.credit(answer))
}

test judge {
  :any_of([1, 2]), chose([2, 5])       => (true, 10_000)
  :any_of([1, 2]), chose([5])          => (false, 0)
  :any_of([1, 2]), chose([])           => (false, 0)
  :all_of([1, 2, 3]), chose([3, 2, 1]) => (true, 10_000)
  :all_of([1, 2, 3]), chose([3, 1, 7]) => (false, 6666)
  :all_of([1, 2, 3]), chose([])        => (false, 0)
  :none_of([1, 2]), chose([2, 5])      => (false, 0)
  :none_of([1, 2]), chose([5])         => (true, 10_000)
  :none_of([1, 2]), chose([])          => (true, 10_000)
  :between(3, 5), :number(2)           => (false, 0)
  :between(3, 5), :number(3)           => (true, 10_000)
  :between(3, 5), :number(5)           => (true, 10_000)
  :between(3, 5), :number(6)           => (false, 0)
  :near(10, 3), :number(10)            => (true, 10_000)
  :near(10, 3), :number(9)             => (true, 7500)
  :near(10, 3), :number(13)            => (true, 2500)
  :near(10, 3), :number(14)            => (false, 0)
  :near(10, 0), :number(10)            => (true, 10_000)
  :near(10, 0), :number(11)            => (false, 0)
}

test "numbers at opposite ends of Int are just far apart" {
  expect judge(:near(Int.max_value(), 1 << 56), :number(Int.min_value())) == (false, 0)
  expect judge(:near(Int.min_value(), 1 << 56), :number(Int.min_value())) == (true, perfect)
}
