// Prints how long each call that looks at all pairs takes, for README.md's figures. The argument,
// if there is one, is the number of people on each side.
import ../test/next_question { measure_next_question }
import ../test/proposals { measure_proposals }
import ../test/short_lists { measure_lists }
import ../test/support/large_pools { crowded_pool, varied_pool }

fn main() {
  size = if Env.args() is [arg] {
    Size.of(arg.to_int() else -1) else panic("not a size")
  } else {
    5000
  }

  (varied, crowded) = (varied_pool(size), crowded_pool(size))
  measure_lists("varied", varied, size, 5)
  measure_next_question(varied)
  measure_proposals("varied", varied)
  measure_lists("crowded", crowded, size, 1)
  measure_proposals("crowded", crowded)
}
