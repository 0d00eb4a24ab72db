// Runs a large pool through every call that looks at all pairs, and prints how long each took. The
// argument, if there is one, is the number of people on each side.
import mutualfit { Pool }
import ./support/large_pools { crowded_pool, varied_pool }

fn timed<T>(name: Str, work: fn() -> T) -> T {
  start = Clock.monotonic()
  answer = work()
  Console.print("{name}: {Clock.monotonic() - start}")
  answer
}

fn main() {
  size = if Env.args() is [arg] {
    Size.of(arg.to_int() else -1) else panic("not a size")
  } else {
    1000
  }

  pool = varied_pool(size)
  if timed("next question", () => pool.next_question()) is none { panic("no question was found") }
}
