// Runs a large pool through every call that looks at all pairs, and prints how long each took. The
// argument, if there is one, is the number of people on each side.
import mutualfit { Pool }
import ./support/large_pools { crowded_pool, varied_pool }

fn timed<T>(name: Str, work: fn() -> T) -> T {
  start = Clock.monotonic()
  answer = work()
  Console.print("{name}: {Clock.monotonic() - start}")
  answer
}

fn check_lists(name: Str, pool: Pool, size: Size, limit: Int) {
  lists = timed("{name} lists", () => pool.shortlists())
  if lists.size != 2 * size or lists.any(list => list.suggestions.is_empty()) {
    panic("someone has no list")
  }

  var appearances = Map<Text, Int>()
  for list in lists {
    for suggestion in list.suggestions { appearances.increment(suggestion.id) }
  }

  if appearances.any((_, count) => count > limit) { panic("someone is over their limit") }
}

fn main() {
  size = if Env.args() is [arg] {
    Size.of(arg.to_int() else -1) else panic("not a size")
  } else {
    1000
  }

  pool = varied_pool(size)
  check_lists("varied", pool, size, 5)
  if timed("next question", () => pool.next_question()) is none { panic("no question was found") }
  check_lists("crowded", crowded_pool(size), size, 1)
}
